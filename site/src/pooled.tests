// How the screens show the entries that came from other observers.
import test_tabs { BrowserTab, css, open_tab, role }
import ./colleagues { add_observer, remove_observer, satos_file }
import ./example
import ./lesson_files { see }
import ./steps { observe, tap_desk }

with test_tabs

fn with_sato() -> BrowserTab {
  tab = open_tab("/")
  add_observer(tab, satos_file(), "Sato")
  tab
}

test "an observer's entry has their name wherever it's listed, and can be erased" {
  set_time_limit(120s)
  tab = with_sato()
  expect tab.texts(css(".journal li:has(.observer) time"))
    == ["13:00", "12:30", "12:00", "11:10", "4:00", "2:00"]
  expect tab.texts(css(".journal .observer")) == List.filled(6, "Sato")
  tap_desk(tab, "Leo")
  expect tab.texts(css(".seen-before li")) == ["Stuck at 10:40", "Draw and count at 13:00 Sato"]
  tab.click("Close")

  tab.click("Replay")
  expect tab.count(role(:img, "Build it with sticks at 2:00, noted by Sato")) == 1
  tap_desk(tab, "Mio")
  expect tab.texts(css(".story li:first-child :is(time, .observer)")) == ["2:00", "Sato"]
  for button in ["Close", "Walk", "Erase 2:00 Mio: Build it with sticks, noted by Sato"] {
    tab.click(button)
  }

  expect tab.is_visible("Mio: Not yet observed") and tab.count(css(".journal .observer")) == 5
}

test "Discuss says who saw a proposed pupil use the method, unless I did" {
  set_time_limit(120s)
  tab = with_sato()
  tab.click("Discuss")
  expect tab.texts(css(".reason p")).filter(it => it.contains("Sato"))
    == ["Seen by Sato at 12:30. Called on once.", "Seen by Sato at 12:00. Never called on."]

  // Seeing Takumi stuck isn't seeing him use the rule.
  var abes = example.matchsticks().cleared()
  see(edit abes, 14, 0, "Takumi", "A rule for any row", note: "Tried it on 100")
  add_observer(tab, abes, "Abe")
  tab.click("Walk")
  observe(tab, "Itsuki", "Pairs of squares")
  observe(tab, "Takumi", "Stuck")
  tab.click("Discuss")
  reasons = tab.texts(css(".reason p"))
  expect reasons[1] == "Seen at 15:30. Called on once."
  expect reasons[5]
    == "Seen by Sato and Abe, last at 14:00, and has since changed. Never called on."
  expect tab.texts(css(".reason .signed:has(.observer) span")) == ["Abe", "Tried it on 100"]
}

test "a hint that two of us noted is one moment with both notes, and counts what we both saw" {
  set_time_limit(120s)
  tab = with_sato()
  expect tab.texts(css(".journal p")).count(it => it == "Hint to the whole class") == 2
  tab.click("Replay")
  tab.click("11:10 Hint to the whole class, noted by Sato and you")
  both_notes: List<Text> = ["Sato", "Asked about 100", "You", "What if there were 100 squares?"]
  expect tab.is_visible("Moment 4 of 5, at 11:10")
  expect tab.texts(css(".moment .signed span")) == both_notes
  expect tab.texts(css(".moment h3")) == [
    "Changed: 7",
    "Same as before: 1",
    "Seen for the first time: 1",
    "Not observed in that time: 14",
  ]
  expect tab.texts(css(".moment li strong"))
    == ["Haruto", "Mei", "Ren", "Emma", "Daiki", "Takumi", "Leo", "Sakura", "Itsuki"]

  tap_desk(tab, "Akari")
  expect tab.texts(css(".story time")) == ["11:10"]
  expect tab.texts(css(".story .signed span")) == both_notes
}

test "two hints are one moment, at the first of them, up to thirty seconds apart" {
  set_time_limit(120s)
  tab = with_sato()
  tab.click("Replay")
  for (shift, count, label) in [
    ("1:30", 5, "11:10 Hint to the whole class, noted by you and Sato"),
    ("1:31", 6, "11:41 Hint to the whole class, noted by Sato"),
    ("0:40", 5, "10:50 Hint to the whole class, noted by Sato and you"),
  ] {
    add_observer(tab, satos_file(), "sato", shift: shift)
    expect tab.count(css(".flags button")) == count and tab.is_visible(label)
  }
}

test "the replay stays on the moment that was picked as observers come and go" {
  set_time_limit(120s)
  tab = open_tab("/")
  for button in ["Replay", "9:20 Yui and Ren talked"] { tab.click(button) }
  add_observer(tab, satos_file(), "Sato")
  expect tab.is_visible("Moment 3 of 5, at 9:20") and tab.count(css(".spotlight")) == 2
  tab.click("Next moment")
  remove_observer(tab, "Sato")
  expect tab.is_visible("Moment 4 of 5, at 11:10")
}
