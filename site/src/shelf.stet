// The lessons that are saved in this browser, and the one that's open.
import storage
import extra/undo
import ./example
import ./rules/lesson { Lesson }

// The example is always there, and is saved only once it's been changed.
const example_key = "example"

// After another tab has saved, Undo would erase its work.
live saved = storage.records<Lesson>("lessons", on.outside_change: @history.clear())
var history = undo.History<Lesson>.new(max_steps: 100)

pub live can_undo = @history.can_undo()
pub live can_redo = @history.can_redo()
pub live is_loading = @saved.is_loading
pub live open: Lesson = @saved.all.get(example_key) else example.matchsticks()

// Makes a change that Undo can take back.
pub fn change(make_change: fn(edit Lesson)) {
  var changed = @open
  @history.change(edit changed, it => make_change(edit it))
  save(changed)
}

// Undo and Redo leave the clock as it is, since the time has passed all the same.
pub fn undo_change() {
  var earlier = copy @open
  if @history.undo(edit earlier) { save(Lesson { ..earlier, stopwatch: @open.stopwatch }) }
}

pub fn redo_change() {
  var later = copy @open
  if @history.redo(edit later) { save(Lesson { ..later, stopwatch: @open.stopwatch }) }
}

pub fn set_clock_running(is_running: Bool) {
  var changed = @open
  if is_running { changed.stopwatch.run(Clock.now()) } else { changed.stopwatch.pause(Clock.now()) }
  save(changed)
}

fn save(take changed: Lesson) { @saved.set(example_key, changed) }
