// Which screen is showing, and what has to be put right on the way to another.
import ./address
import ./game
import ./guards
import ./rounds
import ./saved

// Those that have a title are in the masthead. A bench has the marker, and takes the game's keys.
pub table Screen | title: Str? | is_bench: Bool {
  levels         | "Play"      | true
  endless        | "Endless"   | true
  studio         | "Studio"    | true
  gallery        | "Gallery"   | false
  shared         | none        | true
  maker          | none        | false
}

pub var current = Screen.levels
pub var is_help_open = not saved.settings.has_read_help

// Goes up each time that a screen is opened, even the one that's showing.
pub var openings = 0

// Opens a screen with its circle as it was left, and the marker too if the rim is the same.
pub fn go_to(screen: Screen) {
  @openings += 1
  switch_to(screen)
}

// Puts a new circle on a screen, with the marker at its top. If that screen is showing, as it is
// for "Next window", it isn't opened again.
pub fn go_to_new_circle(screen: Screen) {
  if screen != @current { @openings += 1 }
  switch_to(screen)
  game.reset_marker()
}

fn switch_to(screen: Screen) {
  @current = screen
  address.dismiss_warning()
  if screen != :shared { rounds.leave_shared() }
  if screen == :endless { rounds.catch_up_with_commissions() }
  game.take_up_circle()
  guards.end_rest()
}

pub fn open_help() { @is_help_open = true }

pub fn close_help() {
  @is_help_open = false
  saved.mark_help_read()
  guards.rest_after_press()
}
