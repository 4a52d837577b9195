// The lessons that are saved in this browser, and the one that's open.
import storage
import extra/undo
import ./example
import ./rules/lesson { Lesson }

// The example is always there, and is saved only once it's been changed.
const example_key = "example"

// After another tab has saved, Undo would erase its work.
live saved = storage.records<Lesson>("lessons", on.outside_change: @history.clear())
var history = undo.History<Lesson>.new(max_steps: 100)

pub live can_undo = @history.can_undo()
pub live can_redo = @history.can_redo()
pub live is_loading = @saved.is_loading
pub live open: Lesson = @saved.all.get(example_key) else example.matchsticks()

// Makes a change that Undo can take back.
pub fn change(make_change: fn(edit Lesson)) {
  var changed = @open
  @history.change(edit changed, it => make_change(edit it))
  save(changed)
}

// For the clock and the plan's text fields, which Undo leaves alone.
pub fn change_without_undo(make_change: fn(edit Lesson)) {
  var changed = @open
  make_change(edit changed)
  save(changed)
}

pub fn undo_change() {
  var earlier = copy @open
  if @history.undo(edit earlier) { save(@open.restored_to(earlier)) }
}

pub fn redo_change() {
  var later = copy @open
  if @history.redo(edit later) { save(@open.restored_to(later)) }
}

fn save(take changed: Lesson) { @saved.set(example_key, changed) }
