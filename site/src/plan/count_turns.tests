import test_tabs { BrowserTab, css, open_tab }
import ../steps { call_up, choose, example_title, keep_class, rename_pupil, seat, start_lesson }

with test_tabs

const count_button = "Count turns from another lesson…"

fn call_nana_and_kaito(tab: BrowserTab) {
  choose(tab, example_title)
  tab.click("Discuss")
  for name in ["Nana", "Kaito"] { call_up(tab, name) }
}

fn planned_ahead() -> BrowserTab {
  tab = open_tab("/")
  start_lesson(tab, "Tomorrow", [keep_class])
  call_nana_and_kaito(tab)
  choose(tab, "Tomorrow")
  tab.click("Plan")
  tab
}

fn count_from(tab: BrowserTab, title: Str) {
  tab.click(count_button)
  tab.click(css("dialog button", text: title))
}

fn turns(tab: BrowserTab, names: [Str]) -> List<Text> {
  names.flat_map(name => tab.texts(css(".desk[aria-label=\"{name}'s desk\"] small")))
}

test "a lesson that was planned ahead catches up on turns, and counting again changes nothing" {
  tab = planned_ahead()
  expect turns(tab, ["Nana", "Kaito"]) == ["Never called on", "Never called on"]
  count_from(tab, example_title)
  expect turns(tab, ["Hina", "Nana", "Kaito", "Riku"]) == List.filled(4, "Called on once")
  expect turns(tab, ["Ren", "Mio"]) == ["Called on 7 times", "Never called on"]
  expect tab.is_visible("Turns were counted from “{example_title}”.")
  expect tab.count(css(".alert")) == 0

  desks = tab.texts(css(".desk"))
  count_from(tab, example_title)
  expect tab.texts(css(".desk")) == desks
  choose(tab, example_title)
  expect turns(tab, ["Nana", "Kenta"]) == ["Never called on", "Absent"]
}

test "a pupil who can't be matched keeps their count and is named, and one Undo takes it all back" {
  tab = planned_ahead()
  for (name, renamed) in [("Kaito", "Kai"), ("Mio", "Riku")] { rename_pupil(tab, name, renamed) }
  desks = tab.texts(css(".desk"))
  count_from(tab, example_title)
  expect turns(tab, ["Nana", "Kai", "Riku"])
    == ["Called on once", "Never called on", "Called on once", "Never called on"]
  expect tab.has_text(css(".alert"), "Not matched: Kai and Riku. ")
  tab.click("Undo")
  expect turns(tab, ["Nana"]) == ["Never called on"] and tab.texts(css(".desk")) == desks
}

test "just the other lessons are offered, and the example can be counted before it's been saved" {
  tab = open_tab("/")
  for button in ["Plan", count_button] { tab.click(button) }
  expect tab.is_visible("There's no other lesson in this browser yet.")
  tab.click("Close")
  for title in ["One", "Two"] { start_lesson(tab, title, []) }
  seat(tab, "Ren\nHina")
  tab.click(count_button)
  expect tab.texts(css(".source")) == ["One", example_title]
  tab.click(css(".source", text: "One"))
  expect tab.has_text(css(".alert"), "Not matched: Ren and Hina. ")
  count_from(tab, example_title)
  expect turns(tab, ["Ren", "Hina"]) == ["Called on 7 times", "Called on once"]
  expect tab.count(css(".alert")) == 0
}

test "turns that another tab records while the list is open are counted" {
  (planner, teacher) = (open_tab("/"), open_tab("/"))
  start_lesson(planner, "Tomorrow", [keep_class])
  planner.click(count_button)
  call_nana_and_kaito(teacher)
  planner.click(css(".source"))
  expect turns(planner, ["Nana", "Kaito"]) == ["Called on once", "Called on once"]
}
