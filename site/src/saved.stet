// What the browser keeps between visits.
import storage
import ./rules/progress { Progress, Win }

live saved_progress = storage.slot("thirty-one-slices.progress", Progress {})

pub live progress = @saved_progress.value

pub fn record_win(name: Text, win: Win) { @saved_progress.change(it => it.record(name, win)) }
