// Colleagues' files, which have the example's class and plan, and the steps that add them.
import json
import test_tabs { BrowserTab }
import ./example
import ./lesson_files { at, drop_file, see }
import ./rules/lesson { Lesson }
import ./steps { choose }

pub fn satos_file() -> Lesson {
  var taught = example.matchsticks().cleared()
  see(edit taught, 1, 0, "Mio", "Build it with sticks")
  see(edit taught, 3, 0, "Takumi", "Stuck")
  now = at(edit taught, 10, 10)
  taught.hint(now, [], "Asked about 100")
  see(edit taught, 11, 0, "Takumi", "A rule for any row")
  see(edit taught, 11, 30, "Itsuki", "Pairs of squares")
  see(edit taught, 12, 0, "Leo", "Draw and count")
  later = at(edit taught, 13, 30)
  taught.present(later, taught.proposal()[0])
  taught
}

pub fn abes_file() -> Lesson {
  var taught = example.matchsticks().cleared()
  see(edit taught, 2, 0, "Mio", "Make a table")
  see(edit taught, 15, 30, "Aoi", "Draw and count")
  taught
}

// Fills in the form, and stops short of confirming.
pub fn offer(tab: BrowserTab, file: Lesson, name: Str, shift: Str? = none) {
  choose(tab, "Observers…")
  drop_file(tab, "theirs.json", json.encode(file))
  tab.type("Their name", name)
  if shift is some(typed) { tab.type("Shift their times by", typed) }
}

pub fn confirm(tab: BrowserTab) {
  tab.click("Add the observer")
  tab.click("Close")
}

pub fn add_observer(tab: BrowserTab, file: Lesson, name: Str, shift: Str? = none) {
  offer(tab, file, name, shift: shift)
  confirm(tab)
}

pub fn remove_observer(tab: BrowserTab, name: Str) {
  choose(tab, "Observers…")
  tab.click("Remove {name}")
  tab.click("Close")
}
