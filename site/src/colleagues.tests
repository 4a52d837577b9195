// Colleagues' files, which have the example's class and plan, and the steps that add them.
import json
import test_tabs { BrowserTab, css, open_tab }
import ./example
import ./rules/journal
import ./rules/lesson { Lesson }
import ./rules/room { PupilId }
import ./rules/stopwatch { Stopwatch }
import ./steps { choose }

pub fn id_of(name: Str) -> PupilId {
  example.matchsticks().room.only_named(name)?.id else panic("the example has no such pupil")
}

// Sets the clock, and gives the moment at which to record.
pub fn at(edit taught: Lesson, minute: u32, second: u32) -> Moment {
  taught.stopwatch = Stopwatch { reading: minute * 60 + second }
  Clock.now()
}

pub fn see(edit taught: Lesson, minute: u32, second: u32, name: Str, method: Str, note: Str = "") {
  now = at(edit taught, minute, second)
  work = if method == "Stuck" {
    journal.Work.stuck
  } else {
    :using(taught.add_surprise(method, :pictorial))
  }

  taught.observe(now, id_of(name), work, note)
}

pub fn satos_file() -> Lesson {
  var taught = example.matchsticks().cleared()
  see(edit taught, 1, 0, "Mio", "Build it with sticks")
  see(edit taught, 3, 0, "Takumi", "Stuck")
  now = at(edit taught, 10, 10)
  taught.hint(now, [], "Asked about 100")
  see(edit taught, 11, 0, "Takumi", "A rule for any row")
  see(edit taught, 11, 30, "Itsuki", "Pairs of squares")
  see(edit taught, 12, 0, "Leo", "Draw and count")
  later = at(edit taught, 13, 30)
  taught.present(later, taught.proposal()[0])
  taught
}

pub fn abes_file() -> Lesson {
  var taught = example.matchsticks().cleared()
  see(edit taught, 2, 0, "Mio", "Make a table")
  see(edit taught, 15, 30, "Aoi", "Draw and count")
  taught
}

pub fn drop_text(tab: BrowserTab, text: Str) {
  tab.add_file("theirs.json", "application/json", text.bytes)
  tab.drop_files(css(".drop-zone"), ["theirs.json"])
}

// A new tab, on a file that it has opened as a lesson of its own.
pub fn open_lesson(file: Lesson) -> BrowserTab {
  tab = open_tab("/")
  choose(tab, "Open a file…")
  drop_text(tab, json.encode(file))
  tab
}

// Fills in the form, and stops short of confirming.
pub fn offer(tab: BrowserTab, file: Lesson, name: Str, shift: Str? = none) {
  choose(tab, "Observers…")
  drop_text(tab, json.encode(file))
  tab.type("Their name", name)
  if shift is some(typed) { tab.type("Shift their times by", typed) }
}

pub fn confirm(tab: BrowserTab) {
  tab.click("Add the observer")
  tab.click("Close")
}

pub fn add_observer(tab: BrowserTab, file: Lesson, name: Str, shift: Str? = none) {
  offer(tab, file, name, shift: shift)
  confirm(tab)
}

pub fn remove_observer(tab: BrowserTab, name: Str) {
  choose(tab, "Observers…")
  tab.click("Remove {name}")
  tab.click("Close")
}
