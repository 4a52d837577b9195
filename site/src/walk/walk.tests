import test_tabs { css, open_tab, wait }
import ../steps { counts, newest_entry, observe, open_at, seat, tap_desk }

with test_tabs

test "two taps record a sighting, which outlasts a reload" {
  tab = open_tab("/")
  expect tab.texts(css(".overdue button")) == ["Takumi", "Itsuki", "Mio", "Akari"]
  observe(tab, "Mio", "Stuck")
  observe(tab, "Aoi", "Draw and count")
  tab.reload()
  expect counts(tab) == "2 6 3 3 2 2 2 3"
  expect tab.texts(css(".overdue button")) == ["Takumi", "Itsuki", "Akari", "Hina"]
  tap_desk(tab, "Aoi")
  expect tab.texts(css(".seen-before li"))
    == ["Build it with sticks at 0:40", "Make a table at 15:30", "Draw and count at 15:30"]
}

test "a surprise joins the ladder at its level, once, however it's spelled" {
  tab = open_tab("/")
  for (pupil, name) in [("Mio", "C shapes"), ("Akari", " c SHAPES")] {
    tab.click("Visit {pupil}")
    tab.click("A surprise")
    expect tab.is_disabled("Add the surprise")
    tab.type("What will you call it?", name)
    tab.click("Pictorial")
    tab.click("Add the surprise")
  }

  expect counts(tab) == "2 5 2 4 3 2 2 1 2" and tab.is_visible("Akari: C shapes")
}

test "a visit that's abandoned records nothing, and leaves no note for the next" {
  tab = open_tab("/")
  tap_desk(tab, "Mio")
  tab.type("Note", "Hmm")
  tab.press("escape")
  tab.click("Discard")
  expect counts(tab) == "2 5 4 3 2 2 1 4"
  tap_desk(tab, "Leo")
  expect tab.value("Note") == ""
}

test "two tabs add to the same lesson" {
  (first, second) = (open_tab("/"), open_tab("/"))
  tap_desk(first, "Mio")
  observe(second, "Akari", "Stuck")
  first.click("Make a table")
  expect counts(first) == "2 5 5 3 2 2 2 2" and counts(second) == counts(first)
}

test "a hint goes to the pupils who were tapped, or else to the whole class" {
  tab = open_tab("/")
  tab.click("Hint")
  for name in ["Leo", "Aoi", "Mio", "Aoi"] { tap_desk(tab, name) }
  tab.click(css("button", text: "What if there were 100 squares?"))
  tab.click("Record the hint")
  expect newest_entry(tab) == "15:30 | Hint to Leo and Mio | What if there were 100 squares?"
  wait(45s)
  tab.click("Hint")
  tab.type("What was said", "Look again")
  tab.press("enter")
  expect newest_entry(tab) == "16:15 | Hint to the whole class | Look again"
  expect counts(tab) == "2 5 4 3 2 2 1 4"
}

test "a conversation takes two, and one that's canceled is forgotten" {
  tab = open_tab("/")
  tab.click("Conversation")
  tap_desk(tab, "Aoi")
  tab.click("Cancel")
  tab.click("Conversation")
  tap_desk(tab, "Mio")
  expect tab.is_disabled("Record the conversation")
  tap_desk(tab, "Leo")
  tab.type("What was said", "Try two")
  tab.click("Record the conversation")
  expect newest_entry(tab) == "15:30 | Mio and Leo talked | Try two"
}

test "erasing a sighting goes back to what was seen before it" {
  tab = open_tab("/")
  tab.click("Erase 10:40 Leo: Stuck")
  tab.click("Erase 15:30 Aoi: Make a table")
  expect tab.is_visible("Leo: Not yet observed") and tab.is_visible("Aoi: Build it with sticks")
  expect counts(tab) == "3 5 3 3 2 2 0 5"
}

test "a double tap neither records the method that opens under it, nor erases two entries" {
  tab = open_tab("/")
  tab.double_click("Koharu: Tops, bottoms, uprights")
  expect tab.is_visible("What is Koharu trying?")
  tab.click("Close")
  tab.double_click("Erase 15:30 Aoi: Make a table")
  expect newest_entry(tab).starts_with("15:05 | Riku")
}

test "a pupil whom Undo takes out of the room drops out of the hint that's being noted" {
  tab = open_at("Plan")
  seat(tab, "Jo")
  tab.click("Walk")
  tab.click("Hint")
  for name in ["Jo", "Leo"] { tap_desk(tab, name) }
  tab.click("Undo")
  tab.click("Record the hint")
  expect tab.is_visible("Hint to Leo")
}

test "a note is kept with its sighting" {
  tab = open_tab("/")
  tap_desk(tab, "Mio")
  tab.type("Note", "Counts in threes")
  tab.click("Make a table")
  expect newest_entry(tab) == "15:30 | Mio: Make a table | Counts in threes"
}
