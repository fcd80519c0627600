// How to play, which is also what a new player sees first.
import widgets/dialog
import widgets/shortcuts
import ../drawing/colors { scheme_for }
import ../rules/pegs { Pegs }
import ../rules/pieces { count_pieces }
import ./controls { commands }
import ./miniature { Miniature }

const doubling: List<List<Int>> = [
  [0],
  [0, 15],
  [0, 10, 20],
  [4, 11, 19, 26],
  [0, 6, 12, 18, 24],
  [2, 8, 12, 18, 22, 28],
]

const regular_hexagon: List<Int> = [0, 5, 10, 15, 20, 25]

pub view Help(on.close) {
  <dialog.Dialog class="help" aria-labelledby="help-title" on.close={on.close()}>
    <h2 id="help-title" tabindex="-1" autofocus>"Thirty-One Slices"</h2>
    <p class="lede">
      "Join every pair of pegs on a circle. Each new peg doubles the pieces, until it doesn't."
    </p>
    <div class="examples">
      for i, notches in doubling key i { <Example notches={notches} number={i + 1}/> }
    </div>
    <div class="twist">
      <Example notches={regular_hexagon} number={0}/>
      <p>
        "Where " <strong>"three lines meet"</strong>
        " at one point, a piece is lost. Four lose three, and five lose six. Close doesn't count, so symmetry is your best tool."
      </p>
    </div>
    <p>
      "A marker races round the rim. " <strong>"Tap the circle or press Space"</strong>
      " to plant a peg where it is, and make exactly the pieces that are wanted. For three stars, lift no pegs and take no hints. To think without the race, choose “By hand”."
    </p>
    <p>
      "With six pegs or more, the Studio can " <strong>"Make a puzzle"</strong>
      ". Hide up to three, add a title and a clue, and copy the link for a friend. To make it harder, type another total in “Pieces wanted”. Puzzles that you open or copy stay in the Gallery, under Shared, until you remove them."
    </p>
    <shortcuts.Sheet class="keys" commands={commands}/>
    <button class="primary" on.click={on.close()}>"Let's play"</button>
  </dialog.Dialog>
}

view Example(notches: [Int], number: Int) {
  pegs = Pegs.at(:thirty, notches) else panic("an example repeats a notch")

  <figure>
    <Miniature pegs={pegs} scheme={scheme_for(number)}/>
    <figcaption>{count_pieces(pegs)}</figcaption>
  </figure>
}
