import test_tabs { BrowserTab, TestFile, css, open_tab, role, wait }
import ../steps { choose, counts, newest_entry, observe, start_lesson }

with test_tabs

test "a lesson from scratch says what each screen needs, and is still open after a reload" {
  tab = open_tab("/")
  start_lesson(tab, "Fractions", [])
  expect tab.value("Title") == "Fractions"
  tab.reload()
  expect tab.is_visible("Nobody is seated yet. Add your class under Plan.") and counts(tab) == "0 0"
  tab.click("Discuss")
  expect tab.is_visible("The children's ideas will go up here, from concrete to general.")
  tab.click("Replay")
  expect tab.is_visible("Nothing to replay yet")
}

test "the next lesson favors a child who didn't present in this one" {
  tab = open_tab("/")
  observe(tab, "Mio", "Stuck")
  start_lesson(tab, "Again", [
    "Keep this class, and count today's turns",
    "Keep this problem and its methods",
  ])
  expect tab.is_disabled("Undo")
  tab.click("Walk")
  expect counts(tab) == "0 0 0 0 0 0 0 24" and tab.texts(css(".clock")) == ["0:00"]
  for name in ["Hina", "Mio"] { observe(tab, name, "Build it with sticks") }
  tab.click("Discuss")
  expect tab.texts(css(".staircase strong")) == ["Mio"]
}

test "a class goes on to a new plan with its turns, which are counted once" {
  tab = open_tab("/")
  start_lesson(tab, "Second", ["Keep this class, and count today's turns"])

  // A class of the teacher's own is kept unless they say otherwise.
  start_lesson(tab, "Third", [])
  expect tab.texts(css(".desk :is(strong, small)"))[10..16]
    == ["Ren", "Called on 7 times", "Hina", "Called on once", "Kaito", "Never called on"]
  expect not tab.is_visible("Edit Draw and count")
}

test "deleting asks first, and leaves the other lessons" {
  tab = open_tab("/")
  for title in ["One", "Two"] { start_lesson(tab, title, []) }
  for answer in ["Cancel", "Delete"] {
    choose(tab, "Delete this lesson…")
    tab.click(answer)
  }

  tab.click("Lessons")
  expect tab.texts(role(:menuitemradio)) == ["One", "Matchstick squares (example)"]
}

fn open_title(tab: BrowserTab) -> Text { tab.texts(css(".lessons")).join("") }

test "resetting the example stays on the example" {
  tab = open_tab("/")
  observe(tab, "Mio", "Stuck")
  start_lesson(tab, "Mine", [])
  choose(tab, "Matchstick squares (example)")
  choose(tab, "Reset the example…")
  tab.click("Delete")
  tab.click("Walk")
  expect open_title(tab) == "Matchstick squares (example)" and counts(tab) == "2 5 4 3 2 2 1 4"
}

test "a reload doesn't move a tab to the lesson that another tab opened" {
  (walker, planner) = (open_tab("/"), open_tab("/"))
  start_lesson(walker, "Today", [])
  start_lesson(planner, "Tomorrow", [])
  walker.reload()
  expect open_title(walker) == "Today"
}

type Errand = start | switch | clear | throw_away

test "whatever is done from the menu, a tab changes lessons only when that's what it asked for" {
  set_time_limit(120s)
  example = "Matchstick squares (example)"
  for errand in Errand.all {
    for first in [example, "Two"] {
      device = "{errand.name} {first}"
      busy = open_tab("/", browser: device)
      start_lesson(busy, "One", [])
      idle = open_tab("/", browser: device)
      start_lesson(busy, "Two", [])
      choose(busy, first)

      asked_for = match errand {
        :start => {
          start_lesson(busy, "Three", [])
          "Three"
        }
        :switch => {
          choose(busy, "One")
          "One"
        }
        :clear => {
          choose(busy, "Clear the journal and clock…")
          busy.click("Clear")
          first
        }
        :throw_away => {
          choose(busy, if first == example { "Reset the example…" } else { "Delete this lesson…" })
          busy.click("Delete")
          if first == example { example } else { "One" }
        }
      }

      // Each stays put through a reload, and a new tab starts at the lesson that was opened last.
      for tab in [idle, busy] { tab.reload() }
      tabs = [idle, busy, open_tab("/", browser: device)]
      expect tabs.map(open_title) == ["One", asked_for, asked_for]
      for tab in tabs { tab.close() }
    }
  }
}

test "undoing a cleared journal brings its clock back too" {
  tab = open_tab("/")
  choose(tab, "Clear the journal and clock…")
  tab.click("Clear")
  expect counts(tab) == "0 0 0 0 0 0 0 23" and tab.texts(css(".clock")) == ["0:00"]
  tab.click("Undo")
  expect counts(tab) == "2 5 4 3 2 2 1 4" and tab.texts(css(".clock")) == ["15:30"]
}

test "undoing a clear loses none of the time since the last entry, and redoing it zeroes the clock" {
  tab = open_tab("/")
  observe(tab, "Mio", "Stuck")
  wait(8m)
  choose(tab, "Clear the journal and clock…")
  tab.click("Clear")
  wait(20s)
  tab.click("Undo")
  observe(tab, "Leo", "Make a table")
  expect newest_entry(tab).starts_with("23:50 | Leo")

  choose(tab, "Clear the journal and clock…")
  for button in ["Clear", "Undo", "Redo"] { tab.click(button) }
  expect counts(tab) == "0 0 0 0 0 0 0 23" and tab.texts(css(".clock")) == ["0:00"]
}

fn give_file(tab: BrowserTab, name: Str, text: Str) {
  tab.add_file(name, "application/json", text.bytes)
  tab.drop_files(css(".drop-zone"), [name])
}

test "a downloaded lesson opens on another device, unless it's damaged" {
  tab = open_tab("/")
  observe(tab, "Mio", "Stuck")
  choose(tab, "Download this lesson")
  text = tab.downloads()[0].text()

  other = open_tab("/", browser: "laptop")
  choose(other, "Open a file…")
  give_file(other, "circular.json", text.replace(`"needs":[]`, `"needs":[4]`))
  expect other.is_visible("“circular.json” isn't a lesson, or it's damaged.")
  give_file(other, "whole.json", text)
  expect counts(other) == "2 5 4 3 2 2 2 3"
}

test "a file is refused if its journal names a stranger, or has a method presented twice" {
  tab = open_tab("/")
  tab.click("Discuss")
  tab.click("Call Nana to the board")
  choose(tab, "Download this lesson")
  text = tab.downloads()[0].text()
  nanas_turn = `"presentation":[1,12]`
  expect text.contains(nanas_turn)

  for at, forged in [`"presentation":[1,99]`, `"presentation":[0,12]`] {
    choose(tab, "Open a file…")
    give_file(tab, "{at}.json", text.replace(nanas_turn, forged))
    expect tab.is_visible("“{at}.json” isn't a lesson, or it's damaged.")
    tab.click("Close")
  }
}

fn example_file(tab: BrowserTab) -> Text {
  choose(tab, "Download this lesson")
  tab.downloads()[0].text()
}

test "every file that's dropped is opened, or else named as damaged" {
  tab = open_tab("/")
  text = example_file(tab)
  for title in ["One", "Two"] {
    lesson = text.replace("Matchstick squares (example)", title)
    tab.add_file("{title}.json", "application/json", lesson.bytes)
  }

  tab.add_file("Cut.json", "application/json", text.bytes[..500])
  choose(tab, "Open a file…")
  tab.drop_files(css(".drop-zone"), ["One.json", "Cut.json", "Two.json"])
  expect tab.texts(role(:alert)) == ["“Cut.json” isn't a lesson, or it's damaged."]
  tab.click("Close")
  tab.click("Lessons")
  expect tab.texts(role(:menuitemradio)).sorted() == ["Matchstick squares (example)", "One", "Two"]
}

fn open_edited_example(from: Str, to: Str) -> BrowserTab {
  tab = open_tab("/")
  text = example_file(tab)
  expect text.contains(from)
  choose(tab, "Open a file…")
  give_file(tab, "edited.json", text.replace(from, to))
  tab
}

test "a file whose last entry has the largest id still takes a sighting" {
  tab = open_edited_example(`"id":36,`, `"id":4294967295,`)
  observe(tab, "Mio", "Stuck")
  expect newest_entry(tab).starts_with("15:30 | Mio: Stuck")
}

test "a file whose clock is behind its journal carries on from its last entry" {
  tab = open_edited_example(`"reading":930`, `"reading":0`)
  observe(tab, "Mio", "Stuck")
  wait(1m)
  observe(tab, "Mio", "Make a table")
  expect newest_entry(tab).starts_with("16:30 | Mio: Make a table")
}

fn download_as(tab: BrowserTab, title: Str) -> TestFile {
  tab.click("Plan")
  tab.type("Title", title)
  choose(tab, "Download this lesson")
  tab.downloads().last() else panic("nothing was downloaded")
}

// A test's browser takes any name, so this asks what a disk would. Chromium adds ".crdownload"
// while it writes, and the whole name can have 255 bytes.
test "a lesson with a long title gives a file that a disk can hold, with the whole title inside" {
  set_time_limit(120s)
  (character, count) = each(("算", 80), ("a", 300), ("🍎", 100))
  tab = open_tab("/")
  file = download_as(tab, character.repeat(count))
  expect "{file.name}.crdownload".size <= 255
  expect file.name.starts_with(character.repeat(50))
  expect file.name.replace(character, "") == ".json"

  other = open_tab("/", browser: "laptop")
  choose(other, "Open a file…")
  give_file(other, file.name, file.text())
  expect open_title(other) == character.repeat(count)
}

test "a short title is the file's name" {
  tab = open_tab("/")
  choose(tab, "Download this lesson")
  expect tab.downloads()[0].name == "Matchstick squares (example).json"
  expect download_as(tab, "").name == "Untitled lesson.json"
}
