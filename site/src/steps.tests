// Steps and questions that the page tests share.
import test_tabs { BoundingBox, BrowserTab, css, open_tab, wait }

pub fn tap_desk(tab: BrowserTab, name: Str) { tab.click(css(".desk[aria-label^=\"{name}:\"]")) }

pub fn observe(tab: BrowserTab, name: Str, method: Str) {
  tap_desk(tab, name)
  tab.click(method)
}

pub fn choose(tab: BrowserTab, item: Str) {
  tab.click("Lessons")
  tab.click(item)
}

pub fn start_lesson(tab: BrowserTab, title: Str, ticks: [Str]) {
  choose(tab, "New lesson…")
  tab.type("What is it called?", title)
  for tick in ticks { tab.click(tick) }
  tab.click("Start planning")
}

// The methods' head counts in the ladder's order, then the stuck, and then the unobserved.
pub fn counts(tab: BrowserTab) -> Text { tab.texts(css(".tally b")).join(" ") }

pub fn newest_entry(tab: BrowserTab) -> Text {
  tab.texts(css(".journal li:first-child :is(time, p, .note)")).join(" | ")
}

// Moves a row of a sortable list by one place, with the keys.
pub fn move_row(tab: BrowserTab, name: Str, arrow: Str) {
  tab.press_in("Move {name}", "space")
  tab.press(arrow)
  tab.press("space")
}

// The number in a style such as "--share: 0.4", by which the CSS sizes or places a drawing.
pub fn drawn_at(tab: BrowserTab, target: Str) -> Text {
  style = tab.attribute(target, "style") else ""
  (style.cut(':').1 else "").replace(";", "").trim()
}

pub fn is_within(inner: BoundingBox, outer: BoundingBox) -> Bool {
  outer.x <= inner.x
    and inner.x + inner.width <= outer.x + outer.width
    and outer.y <= inner.y
    and inner.y + inner.height <= outer.y + outer.height
}

pub fn presenters(tab: BrowserTab) -> Text { tab.texts(css(".staircase strong")).join(" ") }

pub fn call_up(tab: BrowserTab, name: Str) {
  tab.click("Call {name} to the board")
  wait(1s)
}

pub fn after_calling(names: [Str]) -> BrowserTab {
  tab = open_tab("/")
  tab.click("Discuss")
  for name in names { call_up(tab, name) }

  tab
}

pub fn still_to_come(tab: BrowserTab) -> Text { tab.texts(css(".turn .presenter")).join(" ") }

pub fn erase_turn(tab: BrowserTab, name: Str) {
  tab.click("Walk")
  tab.click(css("button[aria-label^=Erase][aria-label*=\"{name} presented\"]"))
  tab.click("Discuss")
}
