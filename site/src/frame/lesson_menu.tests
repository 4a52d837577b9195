import test_tabs { BrowserTab, css, open_tab, role, wait }
import ../lesson_files { download_lesson, drop_file, open_file }
import ../steps {
  choose, clear_the_journal, clock_reading, counts, example_title, keep_class, keep_plan,
  newest_entry, observe, open_at, start_lesson,
}

with test_tabs

test "a lesson from scratch says what each screen needs, and is still open after a reload" {
  tab = open_tab("/")
  start_lesson(tab, "Fractions", [])
  expect tab.value("Title") == "Fractions"
  tab.reload()
  expect tab.is_visible("Nobody is seated yet. Add your class under Plan.") and counts(tab) == "0 0"
  tab.click("Discuss")
  expect tab.is_visible("The children's ideas will go up here, from concrete to general.")
  tab.click("Replay")
  expect tab.is_visible("Nothing to replay yet")
}

test "the next lesson favors a child who didn't present in this one" {
  tab = open_tab("/")
  observe(tab, "Mio", "Stuck")
  start_lesson(tab, "Again", [keep_class, keep_plan])
  expect tab.is_disabled("Undo")
  tab.click("Walk")
  expect counts(tab) == "0 0 0 0 0 0 0 24" and clock_reading(tab) == "0:00"
  for name in ["Hina", "Mio"] { observe(tab, name, "Build it with sticks") }
  tab.click("Discuss")
  expect tab.texts(css(".staircase strong")) == ["Mio"]
}

test "a class goes on to a new plan with its turns, which are counted once" {
  tab = open_tab("/")
  start_lesson(tab, "Second", [keep_class])

  // A class of the teacher's own is kept unless they say otherwise.
  start_lesson(tab, "Third", [])
  expect tab.texts(css(".desk :is(strong, small)"))[10..16]
    == ["Ren", "Called on 7 times", "Hina", "Called on once", "Kaito", "Never called on"]
  expect not tab.is_visible("Edit Draw and count")
}

test "deleting asks first, and leaves the other lessons" {
  tab = open_tab("/")
  for title in ["One", "Two"] { start_lesson(tab, title, []) }
  for answer in ["Cancel", "Delete"] {
    choose(tab, "Delete this lesson…")
    tab.click(answer)
  }

  tab.click("Lessons")
  expect tab.texts(role(:menuitemradio)) == ["One", example_title]
}

fn open_title(tab: BrowserTab) -> Text { tab.texts(css(".lessons")).join("") }

test "resetting the example stays on the example" {
  tab = open_tab("/")
  observe(tab, "Mio", "Stuck")
  start_lesson(tab, "Mine", [])
  choose(tab, example_title)
  choose(tab, "Reset the example…")
  tab.click("Delete")
  tab.click("Walk")
  expect open_title(tab) == example_title and counts(tab) == "2 5 4 3 2 2 1 4"
}

test "a reload doesn't move a tab to the lesson that another tab opened" {
  (walker, planner) = (open_tab("/"), open_tab("/"))
  start_lesson(walker, "Today", [])
  start_lesson(planner, "Tomorrow", [])
  walker.reload()
  expect open_title(walker) == "Today"
}

type Errand = start | switch | clear | throw_away

test "whatever is done from the menu, a tab changes lessons only when that's what it asked for" {
  set_time_limit(120s)
  for errand in Errand.all {
    for first in [example_title, "Two"] {
      device = "{errand.name} {first}"
      busy = open_tab("/", browser: device)
      start_lesson(busy, "One", [])
      idle = open_tab("/", browser: device)
      start_lesson(busy, "Two", [])
      choose(busy, first)

      asked_for = match errand {
        :start => {
          start_lesson(busy, "Three", [])
          "Three"
        }
        :switch => {
          choose(busy, "One")
          "One"
        }
        :clear => {
          clear_the_journal(busy)
          first
        }
        :throw_away => {
          choose(
            busy,
            if first == example_title { "Reset the example…" } else { "Delete this lesson…" },
          )
          busy.click("Delete")
          if first == example_title { example_title } else { "One" }
        }
      }

      // Each stays put through a reload, and a new tab starts at the lesson that was opened last.
      for tab in [idle, busy] { tab.reload() }
      tabs = [idle, busy, open_tab("/", browser: device)]
      expect tabs.map(open_title) == ["One", asked_for, asked_for]
      for tab in tabs { tab.close() }
    }
  }
}

test "undoing a cleared journal brings its clock back too" {
  tab = open_tab("/")
  clear_the_journal(tab)
  expect counts(tab) == "0 0 0 0 0 0 0 23" and clock_reading(tab) == "0:00"
  tab.click("Undo")
  expect counts(tab) == "2 5 4 3 2 2 1 4" and clock_reading(tab) == "15:30"
}

test "undoing a clear loses none of the time since the last entry, and redoing it zeroes the clock" {
  tab = open_tab("/")
  observe(tab, "Mio", "Stuck")
  wait(8m)
  clear_the_journal(tab)
  wait(20s)
  tab.click("Undo")
  observe(tab, "Leo", "Make a table")
  expect newest_entry(tab).starts_with("23:50 | Leo")

  clear_the_journal(tab)
  for button in ["Undo", "Redo"] { tab.click(button) }
  expect counts(tab) == "0 0 0 0 0 0 0 23" and clock_reading(tab) == "0:00"
}

test "a downloaded lesson opens on another device, unless it's damaged" {
  tab = open_tab("/")
  observe(tab, "Mio", "Stuck")
  text = download_lesson(tab).text()

  other = open_tab("/", browser: "laptop")
  open_file(other, "circular.json", text.replace(`"needs":[]`, `"needs":[4]`))
  expect other.is_visible("“circular.json” isn't a lesson, or it's damaged.")
  drop_file(other, "whole.json", text)
  expect counts(other) == "2 5 4 3 2 2 2 3"
}

test "a file is refused if its journal names a stranger, or has a method presented twice" {
  tab = open_at("Discuss")
  tab.click("Call Nana to the board")
  text = download_lesson(tab).text()
  nanas_turn = `"presentation":[1,12]`
  expect text.contains(nanas_turn)

  for at, forged in [`"presentation":[1,99]`, `"presentation":[0,12]`] {
    open_file(tab, "{at}.json", text.replace(nanas_turn, forged))
    expect tab.is_visible("“{at}.json” isn't a lesson, or it's damaged.")
    tab.click("Close")
  }
}

test "every file that's dropped is opened, or else named as damaged" {
  tab = open_tab("/")
  text = download_lesson(tab).text()
  for title in ["One", "Two"] {
    lesson = text.replace(example_title, title)
    tab.add_file("{title}.json", "application/json", lesson.bytes)
  }

  tab.add_file("Cut.json", "application/json", text.bytes[..500])
  choose(tab, "Open a file…")
  tab.drop_files(css(".drop-zone"), ["One.json", "Cut.json", "Two.json"])
  expect tab.texts(role(:alert)) == ["“Cut.json” isn't a lesson, or it's damaged."]
  tab.click("Close")
  tab.click("Lessons")
  expect tab.texts(role(:menuitemradio)).sorted() == [example_title, "One", "Two"]
}

fn open_edited_example(from: Str, to: Str) -> BrowserTab {
  tab = open_tab("/")
  text = download_lesson(tab).text()
  expect text.contains(from)
  open_file(tab, "edited.json", text.replace(from, to))
  tab
}

test "a file whose last entry has the largest id still takes a sighting" {
  tab = open_edited_example(`"id":36,`, `"id":4294967295,`)
  observe(tab, "Mio", "Stuck")
  expect newest_entry(tab).starts_with("15:30 | Mio: Stuck")
}

test "a file whose clock is behind its journal carries on from its last entry" {
  tab = open_edited_example(`"reading":930`, `"reading":0`)
  observe(tab, "Mio", "Stuck")
  wait(1m)
  observe(tab, "Mio", "Make a table")
  expect newest_entry(tab).starts_with("16:30 | Mio: Make a table")
}

// A test's browser takes any name, so this asks what a disk would. Chromium adds ".crdownload"
// while it writes, and the whole name can have 255 bytes.
test "a lesson with a long title gives a file that a disk can hold, with the whole title inside" {
  set_time_limit(120s)
  (character, count) = each(("算", 80), ("a", 300), ("🍎", 100))
  tab = open_at("Plan")
  tab.type("Title", character.repeat(count))
  file = download_lesson(tab)
  expect "{file.name}.crdownload".size <= 255
  expect file.name.starts_with(character.repeat(50))
  expect file.name.replace(character, "") == ".json"

  other = open_tab("/", browser: "laptop")
  open_file(other, file.name, file.text())
  expect open_title(other) == character.repeat(count)
}

test "a short title is the file's name" {
  tab = open_at("Plan")
  expect download_lesson(tab).name == "{example_title}.json"
  tab.type("Title", "")
  expect download_lesson(tab).name == "Untitled lesson.json"
}
