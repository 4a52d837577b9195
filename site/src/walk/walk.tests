import test_tabs { css, open_tab }
import ../steps { counts, observe, tap_desk }

with test_tabs

test "two taps record a sighting, which outlasts a reload" {
  tab = open_tab("/")
  expect tab.texts(css(".overdue button")) == ["Takumi", "Itsuki", "Mio", "Akari"]
  observe(tab, "Mio", "Stuck")
  observe(tab, "Aoi", "Draw and count")
  tab.reload()
  expect counts(tab) == "2 6 3 3 2 2 2 3"
  expect tab.texts(css(".overdue button")) == ["Takumi", "Itsuki", "Akari", "Hina"]
  tap_desk(tab, "Aoi")
  expect tab.texts(css(".seen-before li"))
    == ["Build it with sticks at 0:40", "Make a table at 15:30", "Draw and count at 15:30"]
}

test "a surprise joins the ladder at its level, once, however it's spelled" {
  tab = open_tab("/")
  for (pupil, name) in [("Mio", "C shapes"), ("Akari", " c SHAPES")] {
    tab.click("Visit {pupil}")
    tab.click("A surprise")
    expect tab.is_disabled("Add the surprise")
    tab.type("What will you call it?", name)
    tab.click("Pictorial")
    tab.click("Add the surprise")
  }

  expect counts(tab) == "2 5 2 4 3 2 2 1 2" and tab.is_visible("Akari: C shapes")
}

test "a visit that's abandoned records nothing, and leaves no note for the next" {
  tab = open_tab("/")
  tap_desk(tab, "Mio")
  tab.type("Note", "Hmm")
  tab.press("escape")
  expect counts(tab) == "2 5 4 3 2 2 1 4"
  tap_desk(tab, "Leo")
  expect tab.value("Note") == ""
}

test "two tabs add to the same lesson" {
  (first, second) = (open_tab("/"), open_tab("/"))
  tap_desk(first, "Mio")
  observe(second, "Akari", "Stuck")
  first.click("Make a table")
  expect counts(first) == "2 5 5 3 2 2 2 2" and counts(second) == counts(first)
}
