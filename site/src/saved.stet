// What the browser keeps between visits.
import json { Json }
import storage
import ./rules/levels { Level }
import ./rules/marker { Pace }
import ./rules/progress { Progress, Win }

pub data Settings { pace: Pace = :brisk, has_read_help: Bool = false, is_muted: Bool = false }
Settings is Json

live saved_settings = storage.slot("thirty-one-slices.settings", Settings {})
live saved_progress = storage.slot("thirty-one-slices.progress", Progress())

pub live settings = @saved_settings.value
pub live progress = @saved_progress.value

pub fn record_win(level: Level, win: Win) { @saved_progress.change(it => it.record(level, win)) }

pub fn mark_help_read() { @saved_settings.change(it => it.has_read_help = true) }

pub fn toggle_sound() { @saved_settings.change(it => it.is_muted = not it.is_muted) }

pub fn set_pace(pace: Pace) { @saved_settings.change(it => it.pace = pace) }

pub fn record_commission(number: Int) {
  finished = u32.of(number) else return
  @saved_progress.change(it => it.record_commission(finished))
}
