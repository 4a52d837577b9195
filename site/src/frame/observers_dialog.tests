import json
import test_tabs { BrowserTab, css, open_tab, role, wait }
import ../colleagues { abes_file, add_observer, confirm, offer, remove_observer, satos_file }
import ../lesson_files { at, download_lesson, drop_file, id_of, open_file }
import ../steps {
  call_up, choose, clear_the_journal, clock_reading, counts, entry_count, keep_class, keep_plan,
  observe, start_lesson, still_to_come,
}

with test_tabs

const untouched_counts = "2 5 4 3 2 2 1 4"

fn preview(tab: BrowserTab) -> List<Text> { tab.texts(css(".preview li")) }

fn team(tab: BrowserTab) -> List<Text> {
  choose(tab, "Observers…")
  listed = tab.texts(css(".team li > div"))
  tab.click("Close")
  listed
}

test "Sato's file is described, and then added in one step for Undo" {
  tab = open_tab("/")
  offer(tab, satos_file(), "Sato")
  expect tab.value("Shift their times by") == "1:00" and entry_count(tab) == 37
  expect preview(tab) == [
    "6 entries will come.",
    "1 entry won't: 1 presentation.",
    "New to this lesson: “Pairs of squares”.",
    "Your clock won't move.",
  ]

  confirm(tab)
  expect entry_count(tab) == 43 and counts(tab) == "3 6 1 4 3 2 3 0 1"
  expect tab.is_visible("Akari: Not yet observed") and clock_reading(tab) == "15:30"
  tab.click("Discuss")
  expect still_to_come(tab) == "Nana Itsuki Kaito Riku Koharu Takumi"
  for button in ["Walk", "Undo"] { tab.click(button) }
  expect entry_count(tab) == 37 and counts(tab) == untouched_counts and tab.is_disabled("Undo")
}

test "adding under the same name replaces, and the same again isn't even a step for Undo" {
  set_time_limit(120s)
  tab = open_tab("/")
  for name in ["Sato", "Sato", " sato "] { add_observer(tab, satos_file(), name, shift: "1:00") }
  offer(tab, satos_file(), "sato", shift: "-2:00")
  expect preview(tab)[2] == "They'll replace Sato's 6 entries."
  confirm(tab)
  expect team(tab) == ["Sato 6 entries"] and entry_count(tab) == 43
  expect tab.texts(css(".journal li:last-child :is(time, p)"))
    == ["0:00", "Mio: Build it with sticks"]
  expect tab.is_visible("Leo: Stuck")

  tab.click("Undo")
  expect tab.is_visible("Leo: Draw and count")
  tab.click("Undo")
  expect entry_count(tab) == 37 and tab.is_disabled("Undo")
}

test "the page warns that the clock will move, and Undo leaves it there" {
  tab = open_tab("/")
  offer(tab, satos_file(), "Sato", shift: "3:30")
  expect preview(tab).last() == "Your clock won't move."
  tab.type("Shift their times by", "5:00")
  expect preview(tab).last() == "Your clock will move up to 17:00, and Undo leaves that."
  confirm(tab)
  wait(5s)
  expect clock_reading(tab) == "17:00"
  tab.click("Undo")
  expect clock_reading(tab) == "17:00" and entry_count(tab) == 37
}

test "the warning goes once a running clock has passed their last entry" {
  tab = open_tab("/")
  tab.click("Start the clock")
  offer(tab, satos_file(), "Sato", shift: "3:40")
  expect preview(tab).last() == "Your clock will move up to 15:40, and Undo leaves that."
  wait(15s)
  expect preview(tab).last() == "Your clock won't move."
}

test "an entry that names anyone unmatched is left out whole" {
  var file = satos_file()
  file.room.update(id_of("Leo"), "Leon", 0, false)
  now = at(edit file, 14, 0)
  file.hint(now, [id_of("Leo")], "")
  file.converse(now, [id_of("Leo"), id_of("Mio")], "")

  tab = open_tab("/")
  offer(tab, file, "Sato", shift: "1:00")
  expect preview(tab)[..2] == [
    "5 entries will come.",
    "4 entries won't: 1 presentation and 3 naming a pupil who wasn't matched.",
  ]
  expect preview(tab)[2].starts_with("Not matched: Leon. ")
  confirm(tab)
  expect entry_count(tab) == 42 and tab.is_visible("Leo: Stuck")
  tab.click("Replay")
  expect tab.count(css(".flags button")) == 5
}

test "two observers give the same journal in either order, and one can be removed" {
  set_time_limit(120s)
  (tab, other) = (open_tab("/"), open_tab("/", browser: "other"))
  add_observer(tab, satos_file(), "Sato")
  offer(tab, abes_file(), "Abe")
  expect tab.value("Shift their times by") == "0:00"
  confirm(tab)
  add_observer(other, abes_file(), "Abe")
  add_observer(other, satos_file(), "Sato")
  expect entry_count(tab) == 45 and tab.texts(css(".journal li")) == other.texts(css(".journal li"))
  expect tab.is_visible("Mio: Build it with sticks") and tab.is_visible("Aoi: Make a table")
  expect team(tab) == ["Abe 2 entries", "Sato 6 entries"]

  remove_observer(tab, "Sato")
  expect entry_count(tab) == 39 and tab.is_visible("Mio: Make a table")
  expect tab.texts(css(".tally li:nth-child(3) :is(.name, b)")) == ["Pairs of squares", "0"]
  tab.click("Discuss")
  expect still_to_come(tab) == "Nana Kaito Riku Koharu Emma"
  for button in ["Walk", "Undo"] { tab.click(button) }
  expect entry_count(tab) == 45
}

test "Observer 2 comes before Observer 10, and replacing one brings back what was erased" {
  set_time_limit(120s)
  tab = open_tab("/")
  for name in ["Observer 10", "Observer 2"] { add_observer(tab, abes_file(), name, shift: "0:00") }
  expect tab.texts(css(".journal li:nth-child(-n + 3) :is(time, p, .observer)")) == [
    "15:30", "Aoi: Make a table",
    "15:30", "Aoi: Draw and count", "Observer 10",
    "15:30", "Aoi: Draw and count", "Observer 2",
  ]

  tab.click("Erase 2:00 Mio: Make a table, noted by Observer 2")
  expect team(tab) == ["Observer 2 1 entry", "Observer 10 2 entries"]
  offer(tab, abes_file(), "observer 2")
  expect preview(tab).has("They'll replace Observer 2's 1 entry.")
  confirm(tab)
  expect entry_count(tab) == 41
}

fn reopen_download(tab: BrowserTab) {
  open_file(tab, "again.json", download_lesson(tab).text())
  expect tab.count(css("dialog")) == 0
}

test "a presentation stays when the observer who saw its pupil is removed" {
  set_time_limit(120s)
  tab = open_tab("/")
  add_observer(tab, satos_file(), "Sato")
  tab.click("Discuss")
  for name in ["Nana", "Itsuki"] { call_up(tab, name) }
  remove_observer(tab, "Sato")
  reopen_download(tab)
  expect tab.texts(css(".staircase .done strong")) == ["Hina", "Nana", "Itsuki"]
  add_observer(tab, satos_file(), "Sato")
  expect still_to_come(tab) == "Kaito Riku Koharu Takumi"
}

test "observers survive a reload and a download, but not a clear" {
  set_time_limit(120s)
  tab = open_tab("/")
  add_observer(tab, satos_file(), "Sato")
  tab.reload()
  reopen_download(tab)
  expect team(tab) == ["Sato 6 entries"]
  clear_the_journal(tab)
  expect team(tab) == []
}

test "the next lesson has no observers, takes only a file's own entries, and refuses mistakes" {
  set_time_limit(120s)
  tab = open_tab("/")
  add_observer(tab, satos_file(), "Sato")
  text = download_lesson(tab).text()
  start_lesson(tab, "Next", [keep_class, keep_plan])
  expect team(tab) == []
  file = json.decode<Lesson>(text)
  offer(tab, file, "Ito", shift: "0:00")
  expect preview(tab)[..2] == [
    "36 entries will come.",
    "7 entries won't: 1 presentation and 6 that the file took from other observers.",
  ]
  confirm(tab)

  bad_shift = "Give the shift as minutes and seconds, from -59:59 to 59:59."
  for (offered, name, shift, why) in [
    (abes_file(), " ", "0:00", "Give the observer's name."),
    (abes_file(), "Ito", "soon", bad_shift),
    (abes_file(), "Ito", "60:00", bad_shift),
    (file.cleared(), "Ito", "0:00", "This file has nothing to add."),
  ] {
    offer(tab, offered, name, shift: shift)
    tab.press_in("Their name", "enter")
    expect tab.texts(role(:alert)) == [why] and tab.is_disabled("Add the observer")
    expect tab.texts(css(".team li > div")) == ["Ito 36 entries"]
    tab.click("Close")
  }
}

test "a damaged file takes the place of the one before it, and an older file can be added" {
  tab = open_tab("/")
  offer(tab, satos_file(), "Sato")
  text = json.encode(abes_file())
  drop_file(tab, "theirs.json", text.first_bytes(500))
  expect tab.texts(role(:alert)) == ["“theirs.json” isn't a lesson, or it's damaged."]
  expect not tab.is_visible("Add the observer") and entry_count(tab) == 37

  older = text.replace(`,"observer":null`, "")
  expect not older.contains("observer")
  drop_file(tab, "theirs.json", older)
  expect tab.value("Shift their times by") == "0:00"
  confirm(tab)
  expect team(tab) == ["Sato 2 entries"]
}

test "what another tab records while the form is open is kept" {
  (tab, walker) = (open_tab("/"), open_tab("/"))
  offer(tab, satos_file(), "Sato")
  observe(walker, "Akari", "Stuck")
  confirm(tab)
  expect entry_count(walker) == 44 and walker.is_visible("Akari: Stuck")
}
