// Every level, with the player's own window for each one that's finished.
import ../drawing/colors { scheme_for }
import ../drawing/panes { cut_panes }
import ../rules/half_done { level_puzzle }
import ../rules/levels { Chapter, Level, levels }
import ../rules/pegs { Pegs }
import ../rules/progress { Finished }
import ../saved
import ./glass { StainedPanes }
import ./miniature { Frame, Miniature }
import ./stars { StarRow }

pub view Gallery(on.choose: Int) {
  live windows = levels.map(level => saved.progress.finished(level))

  <main class="gallery">
    <Summary windows={@windows}/>
    for chapter in Chapter.all {
      <section class="chapter-{chapter.name}">
        <h3>{chapter.title} <small>" {chapter.rim.notches} notches"</small></h3>
        <div class="tiles">
          for i, level in levels {
            if level.chapter != chapter { continue }
            <Tile level={level} index={i} window={@windows[i]} on.choose={on.choose(i)}/>
          }
        </div>
      </section>
    }
  </main>
}

view Summary(windows: [Finished?]) {
  finished = windows.count(window => window is not none)
  stars = windows.sum(window => Int(window?.stars else 0))

  <header class="summary">
    <div class="emblem"><Emblem windows={windows}/></div>
    <div>
      <h2>"{finished} of {levels.size} windows"</h2>
      <p id="star-total">"{stars} of {3 * levels.size} stars"</p>
      <p class="muted">
        if finished == levels.size {
          "Every slice is lit, down to the thirty-first. The glaziers salute you."
        } else {
          "Each window that you finish lights one of these thirty-one slices. Play them in any order."
        }
      </p>
    </div>
  </header>
}

// Six pegs make a slice for each level, and the last level has the one in the middle.
view Emblem(windows: [Finished?]) {
  pegs = Pegs.at(:eighteen, [1, 5, 7, 11, 13, 17]) else panic("the emblem repeats a notch")
  slices = cut_panes(pegs).sorted_by(pane => -pane.depth)
  lit = List.filled_by(slices.size, i => i).filter(i => windows[i] is not none).map(i => slices[i])

  <Frame pegs={pegs} is_lit={lit.size == slices.size}>
    <StainedPanes panes={lit} scheme={scheme_for(0)} blooms={true}/>
  </Frame>
}

view Tile(level: Level, index: Int, window: Finished?, on.choose) {
  live puzzle = level_puzzle(level)
  live request = @puzzle.request

  <button class="plain tile" on.click={on.choose()}>
    if window is some(finished) {
      <Miniature pegs={finished.pegs} scheme={scheme_for(index)}/>
    } else {
      <Miniature pegs={@request.answer.first(@request.given)} scheme={none}/>
    }
    <span class="name">{level.name}</span>
    <span class="muted">"{@request.pieces} pieces"</span>
    <StarRow earned={window?.stars else 0}/>
    if saved.half_done.has(@puzzle) { <span class="badge">"Half done"</span> }
  </button>
}
