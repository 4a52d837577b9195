// Lessons as files: making one from the example, giving one to the page, and downloading one.
import json
import test_tabs { BrowserTab, TestFile, css, open_tab }
import ./example
import ./rules/journal
import ./rules/lesson { Lesson }
import ./rules/room { PupilId }
import ./rules/stopwatch { Stopwatch }
import ./steps { choose }

pub fn id_of(name: Str) -> PupilId {
  example.matchsticks().room.only_named(name)?.id else panic("the example has no such pupil")
}

// Sets the clock, and gives the moment at which to record.
pub fn at(edit taught: Lesson, minute: u32, second: u32) -> Moment {
  taught.stopwatch = Stopwatch { reading: minute * 60 + second }
  Clock.now()
}

pub fn see(edit taught: Lesson, minute: u32, second: u32, name: Str, method: Str, note: Str = "") {
  now = at(edit taught, minute, second)
  work = if method == "Stuck" {
    journal.Work.stuck
  } else {
    :using(taught.add_surprise(method, :pictorial))
  }

  taught.observe(now, id_of(name), work, note)
}

// Drops it on the dialog that's open.
pub fn drop_file(tab: BrowserTab, name: Str, text: Str) {
  tab.add_file(name, "application/json", text.bytes)
  tab.drop_files(css(".drop-zone"), [name])
}

pub fn open_file(tab: BrowserTab, name: Str, text: Str) {
  choose(tab, "Open a file…")
  drop_file(tab, name, text)
}

// A new tab, on a lesson that it has opened from a file.
pub fn open_lesson(file: Lesson) -> BrowserTab {
  tab = open_tab("/")
  open_file(tab, "lesson.json", json.encode(file))
  tab
}

pub fn download_lesson(tab: BrowserTab) -> TestFile {
  count = tab.downloads().size
  choose(tab, "Download this lesson")
  tab.downloads().get(count) else panic("nothing was downloaded")
}
