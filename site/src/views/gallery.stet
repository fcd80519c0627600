// Every level and shared puzzle, with the player's own window for each one that's finished.
import icons { Icon }
import widgets/dialog
import ../drawing/colors { Scheme, scheme_for, shared_scheme }
import ../drawing/panes { cut_panes }
import ../guards { RestingButton }
import ../rounds
import ../rules/half_done { named_level }
import ../rules/kept { Finished }
import ../rules/levels { Chapter, Level, levels }
import ../rules/pegs { Pegs }
import ../rules/request { Request }
import ../rules/shared { SharedPuzzle }
import ../rules/shelf { Entry }
import ../saved
import ./glass { StainedPanes }
import ./miniature { Frame, Miniature }
import ./stars { StarRow }

pub view Gallery() {
  live windows = levels.map(level => saved.progress.finished(level))
  live has_shared = not saved.shelf.entries.is_empty()

  <main class="gallery">
    <Summary windows={@windows}/>
    // A shared puzzle's win leads here, so its window should be in sight. An empty shelf goes last.
    if @has_shared { <SharedSection/> }
    for chapter in Chapter.all {
      <section class="chapter-{chapter.name}">
        <h3>{chapter.title} <small>" {chapter.rim.notches} notches"</small></h3>
        <div class="tiles">
          for i, level in levels {
            if level.chapter != chapter { continue }
            <LevelTile level={level} index={i} window={@windows[i]}/>
          }
        </div>
      </section>
    }
    if not @has_shared { <SharedSection/> }
  </main>
}

view Summary(windows: [Finished?]) {
  finished = windows.count(window => window is not none)
  stars = windows.sum(window => Int(window?.stars else 0))

  <header class="summary">
    <div class="emblem"><Emblem windows={windows}/></div>
    <div>
      <h2>"{finished} of {levels.size} windows"</h2>
      <p id="star-total">"{stars} of {3 * levels.size} stars"</p>
      <p class="muted">
        if finished == levels.size {
          "Every slice is lit, down to the thirty-first. The glaziers salute you."
        } else {
          "Each window that you finish lights one of these thirty-one slices. Play them in any order."
        }
      </p>
    </div>
  </header>
}

// Six pegs make a slice for each level, and the last level has the one in the middle.
view Emblem(windows: [Finished?]) {
  pegs = Pegs.at(:eighteen, [1, 5, 7, 11, 13, 17]) else panic("the emblem repeats a notch")
  slices = cut_panes(pegs).sorted_by(pane => -pane.depth)
  lit = List.filled_by(slices.size, i => i).filter(i => windows[i] is not none).map(i => slices[i])

  <Frame pegs={pegs} is_lit={lit.size == slices.size}>
    <StainedPanes panes={lit} scheme={scheme_for(0)} blooms={true}/>
  </Frame>
}

view LevelTile(level: Level, index: Int, window: Finished?) {
  live named = named_level(level)

  <Tile
    name={level.name}
    request={@named.request}
    window={window}
    scheme={scheme_for(index)}
    is_half_done={saved.half_done.round(@named).is_begun()}
    on.choose={rounds.open_level(index)}
  />
}

view SharedSection() {
  <section class="shelf" tabindex="-1">
    <h3>"Shared" <small>" {saved.shelf.entries.size.with_noun("puzzle", "puzzles")}"</small></h3>
    if saved.shelf.entries.is_empty() {
      <p class="muted">
        "Make a puzzle in the Studio, or open a friend's link, and it's kept here."
      </p>
    }
    <div class="tiles">
      for entry in saved.shelf.entries key entry.puzzle.layout {
        <SharedTile entry={entry}/>
      }
    </div>
  </section>
}

view SharedTile(entry: Entry) {
  <div class="shelved">
    <Tile
      name={entry.puzzle.title}
      request={entry.puzzle.layout.request()}
      window={entry.finished()}
      scheme={shared_scheme(entry.puzzle.layout)}
      is_half_done={entry.round().is_begun()}
      on.choose={rounds.open_shared(entry.puzzle)}
    />
    <RestingButton
      class="ghost small remove"
      aria-label="Remove {entry.puzzle.title}"
      on.press={offer_to_remove(entry.puzzle)}
    >
      <Icon name={icons.trash_2}/>"Remove"
    </RestingButton>
  </div>
}

action offer_to_remove(puzzle: SharedPuzzle) {
  skip if running

  is_sure = await dialog.confirm(
    "Remove “{puzzle.title}”?",
    detail: "Its round, window and stars will be forgotten, and its link will start it afresh.",
    accept: "Remove it",
    decline: "Keep it",
    is_destructive: true,
  )

  if is_sure { saved.unshelve(puzzle.layout) }
}

view Tile(
  name: Str,
  request: Request,
  window: Finished?,
  scheme: Scheme,
  is_half_done: Bool,
  on.choose,
) {
  <RestingButton class="plain tile" on.press={on.choose()}>
    if window is some(finished) {
      <Miniature pegs={finished.pegs} scheme={scheme}/>
    } else {
      <Miniature pegs={request.answer.first(request.given)} scheme={none}/>
    }
    <span class="name words" dir="auto">{name}</span>
    <span class="muted">"{request.pieces} pieces"</span>
    <StarRow earned={window?.stars else 0}/>
    if is_half_done { <span class="badge">"Half done"</span> }
  </RestingButton>
}
