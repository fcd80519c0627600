// The address is a shared puzzle's link just while that's showing, so a reload stays on it.
import router
import widgets/toasts
import ./rounds
import ./rules/link
import ./rules/shared { SharedPuzzle }
import ./screens

pub fn set_to(puzzle: SharedPuzzle) { router.replace("/#{link.code_for(puzzle)}") }

pub fn clear() { router.replace("/") }

live code_in_address = link.code_in(router.url)

// A link that's pasted over the game's own address doesn't load the page again, and nor does Back.
task follow_address {
  restart on @code_in_address

  puzzle = if @code_in_address is some(code) { link.puzzle_in(code) } else { none }
  is_refused = @code_in_address is not none and puzzle is none
  if puzzle != rounds.shared_puzzle {
    if puzzle is some(linked) { rounds.open_shared(linked) } else { screens.go_to(:levels) }
  }

  if is_refused { refuse_link() }
}

// The warning waits for a newcomer to read the help, and goes when they move on.
action refuse_link() {
  restart if running

  clear()
  _ = await toasts.show_with_button("That link isn't a puzzle.", "OK", kind: :warning, duration: 0s)
}

pub fn dismiss_warning() { refuse_link.stop() }
