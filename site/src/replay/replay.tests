// Playing the lesson, and the room as it was at each time.
import test_tabs { BrowserTab, css, open_tab, role, wait }
import ../steps { counts, give_hint, is_within, mark_absent, open_at, played }

with test_tabs

test "the chart and the counts show only what had been seen by then" {
  tab = open_at("Replay")
  tab.type("Time in the lesson", "0")
  expect counts(tab) == "0 0 0 0 0 0 0 23"
  tab.type("Time in the lesson", "170")
  expect played(tab) == "2:50" and counts(tab) == "2 2 0 1 0 0 2 16"
  expect tab.is_visible("Daiki: Stuck") and tab.is_visible("Emma: Not yet observed")
}

test "it plays to the end, starts over from there, and stays put while paused" {
  tab = open_at("Replay")
  tab.type("Time in the lesson", "940")
  tab.click("Play")
  wait(2s)
  expect played(tab) == "16:00" and counts(tab) == "2 5 4 3 2 2 1 4"
  tab.click("Play")
  wait(1s)
  tab.click("Pause")
  wait(5s)
  expect played(tab) == "0:25"
}

test "a pupil's badge is within their desk, and a hint to the whole class is on the blackboard" {
  set_time_limit(120s)
  tab = open_at("Replay")
  for width in [1280, 360] {
    tab.resize(width, 800)
    tab.click("5:00 Hint to Sota, Kaito and Daiki")
    wait(1s)
    for name in ["Sota", "Kaito", "Daiki"] {
      badge = tab.bounding_box(role(:img, "{name} is in this moment"))
      expect badge.width > 10.0 and is_within(badge, tab.bounding_box("{name}: Stuck"))
    }

    tab.click("11:10 Hint to the whole class")
    wait(1s)
    expect tab.count(css(".spotlight")) == 1
    expect is_within(tab.bounding_box(css(".spotlight")), tab.bounding_box(css(".blackboard")))
  }
}

// Pupils who went home

test "a pupil who went home partway through is still in the replay" {
  tab = open_at("Plan")
  mark_absent(tab, "Sota")
  tab.click("Replay")
  expect tab.texts(css(".moment li"))
    == ["Sota went from Stuck to Draw and count", "Kaito went from Stuck to Make a table"]
  tab.click("Sota: Stuck")
  expect tab.is_visible("Wrote 4 × 10, then crossed it out")
}

// All that the replay draws at each of its moments.
fn whole_replay(tab: BrowserTab) -> List<Text> {
  tab.click("Replay")
  var drawn = [tab.attribute(css("path.tone-unobserved"), "d") else ""].list()
  loop {
    drawn.extend(tab.texts(css("main")) + ["{tab.count(css(".spotlight"))} lit"])
    if tab.is_disabled("Next moment") { return drawn }
    tab.click("Next moment")
  }
}

test "no part of the replay changes when pupils who are in the journal are marked absent" {
  set_time_limit(120s)
  tab = open_tab("/")
  give_hint(tab, ["Mio"])
  before = whole_replay(tab)

  // One was stuck, one talked, one presented, and one only got a hint.
  tab.click("Plan")
  for name in ["Leo", "Minh", "Hina", "Mio"] { mark_absent(tab, name) }
  expect whole_replay(tab) == before
}
