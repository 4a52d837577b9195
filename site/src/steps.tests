// Steps and questions that the page tests share. A step may change the screen, and a question never
// does. lesson_files.tests has those for files, and colleagues.tests those for observers.
import test_tabs { BoundingBox, BrowserTab, css, open_tab, wait }

pub const example_title = "Matchstick squares (example)"

// A new tab, on one of the four screens.
pub fn open_at(stage: Str) -> BrowserTab {
  tab = open_tab("/")
  tab.click(stage)
  tab
}

// The top bar

pub const keep_class = "Keep this class, and count today's turns"
pub const keep_plan = "Keep this problem and its methods"

pub fn choose(tab: BrowserTab, item: Str) {
  tab.click("Lessons")
  tab.click(item)
}

pub fn start_lesson(tab: BrowserTab, title: Str, ticks: [Str]) {
  choose(tab, "New lesson…")
  tab.type("What is it called?", title)
  for tick in ticks { tab.click(tick) }
  tab.click("Start planning")
}

pub fn clear_the_journal(tab: BrowserTab) {
  choose(tab, "Clear the journal and clock…")
  tab.click("Clear")
}

pub fn clock_reading(tab: BrowserTab) -> Text { tab.texts(css(".clock")).join("") }

// Plan

pub const names_field = "Names to add, one to a line"

pub fn seat(tab: BrowserTab, names: Str) {
  tab.type(names_field, names)
  tab.click("Seat them")
}

pub fn rename_pupil(tab: BrowserTab, name: Str, new_name: Str) {
  tab.click("{name}'s desk")
  tab.type("Name", new_name)
  tab.click("Save")
}

pub fn rename_method(tab: BrowserTab, name: Str, new_name: Str) {
  tab.click("Edit {name}")
  tab.type("Name", new_name)
  tab.click("Save")
}

pub fn mark_absent(tab: BrowserTab, name: Str) {
  for button in ["{name}'s desk", "Absent today", "Save"] { tab.click(button) }
}

pub fn remove_pupil(tab: BrowserTab, name: Str) {
  for button in ["{name}'s desk", "Remove"] { tab.click(button) }
}

// Walk

pub fn tap_desk(tab: BrowserTab, name: Str) { tab.click(css(".desk[aria-label^=\"{name}:\"]")) }

pub fn observe(tab: BrowserTab, name: Str, method: Str) {
  tap_desk(tab, name)
  tab.click(method)
}

// With no names, it's for the whole class.
pub fn give_hint(tab: BrowserTab, names: [Str]) {
  tab.click("Hint")
  for name in names { tap_desk(tab, name) }
  tab.click("Record the hint")
}

// The methods' head counts in the ladder's order, then the stuck, and then the unobserved.
pub fn counts(tab: BrowserTab) -> Text { tab.texts(css(".tally b")).join(" ") }

pub fn entry_count(tab: BrowserTab) -> Int { tab.count(css(".journal li")) }

pub fn newest_entry(tab: BrowserTab) -> Text {
  tab.texts(css(".journal li:first-child :is(time, p, .note)")).join(" | ")
}

// Discuss

pub const go_back = "Go back to the page's proposal"

pub fn call_up(tab: BrowserTab, name: Str) {
  tab.click("Call {name} to the board")
  wait(1s)
}

pub fn after_calling(names: [Str]) -> BrowserTab {
  tab = open_at("Discuss")
  for name in names { call_up(tab, name) }

  tab
}

// Kaito and Nana could each show either of two methods, and Hina could show one of those too.
pub fn after_six_sightings() -> BrowserTab {
  tab = open_tab("/")
  clear_the_journal(tab)
  for (name, first, second) in [
    ("Hina", "Build it with sticks", "Draw and count"),
    ("Kaito", "Draw and count", "Make a table"),
    ("Nana", "Draw and count", "Make a table"),
  ] {
    for method in [first, second] { observe(tab, name, method) }
  }

  tab.click("Discuss")
  tab
}

pub fn excuse(tab: BrowserTab, name: Str, method: Str) {
  tab.click("Presenter of {method}: {name}")
  tab.click("Excuse {name} today")
}

pub fn erase_turn(tab: BrowserTab, name: Str) {
  tab.click("Walk")
  tab.click(css("button[aria-label^=Erase][aria-label*=\"{name} presented\"]"))
  tab.click("Discuss")
}

// Everyone on the blackboard, whether or not they've presented.
pub fn presenters(tab: BrowserTab) -> Text { tab.texts(css(".staircase strong")).join(" ") }

pub fn still_to_come(tab: BrowserTab) -> Text { tab.texts(css(".turn .presenter")).join(" ") }

// Replay

pub fn played(tab: BrowserTab) -> Text { tab.texts(css(".played")).join("") }

// Lists and drawings

// Moves a row of a sortable list by one place, with the keys.
pub fn move_row(tab: BrowserTab, name: Str, arrow: Str) {
  tab.press_in("Move {name}", "space")
  tab.press(arrow)
  tab.press("space")
}

// The number in a style such as "--share: 0.4", by which the CSS sizes or places a drawing.
pub fn drawn_at(tab: BrowserTab, target: Str) -> Text {
  style = tab.attribute(target, "style") else ""
  (style.cut(':').1 else "").replace(";", "").trim()
}

pub fn is_within(inner: BoundingBox, outer: BoundingBox) -> Bool {
  outer.x <= inner.x
    and inner.x + inner.width <= outer.x + outer.width
    and outer.y <= inner.y
    and inner.y + inner.height <= outer.y + outer.height
}

pub fn are_apart(boxes: [BoundingBox]) -> Bool {
  boxes.all(box => boxes.count(other => other.overlaps(box)) == 1)
}
