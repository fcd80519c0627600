// Which screen is showing, and what has to be put right on the way to another.
import ./address
import ./game
import ./guards
import ./rounds
import ./saved

// Those that have a title are in the masthead. A bench has the marker, and takes the game's keys.
pub table Screen | title: Str? | is_bench: Bool {
  levels         | "Play"      | true
  endless        | "Endless"   | true
  studio         | "Studio"    | true
  gallery        | "Gallery"   | false
  shared         | none        | true
  maker          | none        | false
}

pub var current = Screen.levels
pub var is_help_open = not saved.settings.has_read_help

// The screen's circle is as it was left, and so is the marker if the rim is the same.
pub fn go_to(screen: Screen) {
  @current = screen
  address.dismiss_refusal()
  if screen != :shared { rounds.leave_shared() }
  if screen == :endless { rounds.catch_up_with_commissions() }
  game.take_up_circle()
  guards.end_rest()
}

// The screen has a new circle, so the marker starts from its top.
pub fn go_to_new_circle(screen: Screen) {
  go_to(screen)
  game.reset_marker()
}

pub fn open_help() { @is_help_open = true }

pub fn close_help() {
  @is_help_open = false
  saved.mark_help_read()
  guards.rest_after_press()
}
