// What was seen before and after a moment.
import test_tabs { css, open_tab, role, wait }
import ../steps { give_hint, observe, open_at, played }

with test_tabs

test "a hint's pupils are compared before and after, for as long afterward as is asked" {
  tab = open_at("Replay")
  expect played(tab) == "5:00" and tab.is_visible("Hint to Sota, Kaito and Daiki")
  expect tab.count(css(".spotlight")) == 3 and tab.is_visible(role(:img, "Daiki is in this moment"))
  expect tab.texts(css(".moment li"))
    == ["Sota went from Stuck to Draw and count", "Kaito went from Stuck to Make a table"]
  expect tab.texts(css(".moment h3, .unseen"))
    == ["Changed: 2", "Not observed in that time: 1", "Daiki"]
  tab.type("How long afterward", "10")
  expect tab.texts(css(".moment h3")) == ["Changed: 3"]
}

test "a presentation's audience is the rest of the class" {
  tab = open_at("Replay")
  tab.click("14:00 Hina presented “Build it with sticks”")
  expect tab.texts(css(".moment h3")) == ["Changed: 3", "Not observed in that time: 19"]
  expect tab.is_disabled("Next moment")
}

test "a sighting in the same second as a hint still comes after it" {
  tab = open_tab("/")
  give_hint(tab, [])
  observe(tab, "Mio", "Stuck")
  observe(tab, "Leo", "Stuck")
  tab.click("Replay")
  tab.click("15:30 Hint to the whole class")
  expect tab.is_visible("Mio: Not yet observed")
  expect tab.texts(css(".moment h3"))
    == ["Same as before: 1", "Seen for the first time: 1", "Not observed in that time: 21"]
}

test "each window takes in a sighting in its last second, and not one in the next" {
  set_time_limit(120s)
  tab = open_tab("/")
  give_hint(tab, [])
  for (gap, in_time, too_late) in [
    (60s, "Aoi", "Mei"),
    (119s, "Yui", "Ren"),
    (119s, "Rin", "Mio"),
    (299s, "Leo", "Emma"),
  ] {
    wait(gap)
    observe(tab, in_time, "Stuck")
    wait(1s)
    observe(tab, too_late, "Stuck")
  }

  tab.click("Replay")
  tab.click("15:30 Hint to the whole class")
  for (minutes, seen) in [("1", 1), ("3", 3), ("5", 5), ("10", 7)] {
    tab.type("How long afterward", minutes)
    expect tab.count(css(".moment li")) == seen
  }
}

test "Watch plays just the time after a moment, and keeps to it while passing others" {
  tab = open_at("Replay")
  tab.click("Next moment")
  expect tab.is_visible("Minh: Draw and count")
  tab.click("Watch")
  wait(20s)
  expect played(tab) == "11:00" and tab.is_visible("Minh: Tops, bottoms, uprights")
  expect tab.is_visible("Koharu and Minh talked") and tab.is_visible("Moment 2 of 5, at 8:00")
  tab.type("Time in the lesson", "661")
  expect tab.is_visible("Yui and Ren talked") and tab.count(css(".spotlight")) == 0
}

test "Previous moment steps back by one, and is disabled at the first" {
  tab = open_at("Replay")
  expect tab.is_disabled("Previous moment")
  for button in ["11:10 Hint to the whole class", "Previous moment"] { tab.click(button) }
  expect tab.is_visible("Moment 3 of 5, at 9:20") and tab.texts(css(".moment h3")) == ["Changed: 2"]
  expect tab.texts(css(".moment li")) == [
    "Yui went from Build it with sticks to Four, then threes",
    "Ren went from Four, then threes to A rule for any row",
  ]
}
