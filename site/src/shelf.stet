// The lessons that are saved in this browser, and the one that's open.
import page
import storage
import extra/undo
import ./example
import ./rules/lesson { Lesson }

// The example is always there, and is saved only once it's been changed.
const example_key = "example"

// After another tab has saved, Undo would erase its work.
live saved = storage.records<Lesson>("lessons", on.outside_change: @history.clear())
live last_opened = storage.slot<Text>("last-opened", example_key)

// Each tab keeps its own, even through a reload, so that no tap lands in a lesson that another tab
// has just opened.
live opened_here = storage.slot<Text>("opened-here", example_key, area: :tab, shows_notice: false)
var opened_key = @opened_here.found else @last_opened.value
var history = undo.History<Lesson>.new(max_steps: 100)

task remember_opened {
  restart on @opened_key

  @opened_here.set(@opened_key)
}

pub live can_undo = @history.can_undo()
pub live can_redo = @history.can_redo()
pub live is_loading = @saved.is_loading
pub live unreadable_count = @saved.unreadable.size

pub live open_key: Text = if @saved.all.has(@opened_key) { @opened_key } else { example_key }
pub live open: Lesson = @saved.all.get(@open_key) else example.matchsticks()
pub live is_example_open = @open_key == example_key

// Each lesson's key and title, with the newest first and the example last.
pub live titles: List<(Text, Text)> = @own_titles.sorted().reversed()
  + [(example_key, @saved.all.get(example_key)?.title else example.title)]

live own_titles: List<(Text, Text)> =
  @saved.all.filter_map((key, it) => if key == example_key { none } else { some((key, it.title)) })

pub fn get(key: Str) -> Lesson? {
  if @saved.all.get(key) is some(found) { return found }
  if key == example_key { example.matchsticks() } else { none }
}

pub fn switch_to(key: Str) {
  @opened_key = key
  @last_opened.set(key)
  @history.clear()
}

pub fn add(new_lesson: Lesson) {
  // A key begins with the time, so keys sort by age.
  key = "{Clock.now().ms()}-{page.uuid()}"
  @saved.set(key, new_lesson)
  switch_to(key)
}

pub fn delete(key: Str) {
  @saved.remove(key)

  // Deleting the example only resets it.
  switch_to(if key == example_key { example_key } else { @titles[0].0 })
}

// Makes a change that Undo can take back. If it fails, nothing is changed.
pub fn change<E>(make_change: fn(edit Lesson) fails E) fails E {
  var changed = @open
  @history.change(edit changed, it => make_change(edit it))
  save(changed)
}

// For the clock and the plan's text fields, which Undo leaves alone.
pub fn change_without_undo(make_change: fn(edit Lesson)) {
  var changed = @open
  make_change(edit changed)
  save(changed)
}

pub fn undo_change() {
  var earlier = copy @open
  if @history.undo(edit earlier) { save(@open.restored_to(earlier)) }
}

pub fn redo_change() {
  var later = copy @open
  if @history.redo(edit later) { save(@open.restored_to(later)) }
}

fn save(take changed: Lesson) { @saved.set(@open_key, changed) }
