import test_tabs { css, open_tab, wait }
import ./steps {
  call_up, clock_reading, counts, drawn_at, give_hint, newest_entry, observe, still_to_come,
}

with test_tabs

test "a first visit shows the example, with the unobserved apart from the stuck and the absent" {
  tab = open_tab("/")
  expect tab.texts(css(".tally .name")) == [
    "Build it with sticks",
    "Draw and count",
    "Make a table",
    "Four, then threes",
    "Tops, bottoms, uprights",
    "A rule for any row",
    "Stuck",
    "Not yet observed",
  ]
  expect tab.texts(css(".tally b")) == ["2", "5", "4", "3", "2", "2", "1", "4"]
  expect tab.texts(css(".coverage")) == ["19 of 23 observed"]
  for desk in ["Aoi: Make a table", "Leo: Stuck", "Mio: Not yet observed", "Kenta: Absent"] {
    expect tab.is_visible(desk)
  }
}

test "the lesson in README.md goes as it says" {
  tab = open_tab("/")
  expect tab.is_visible("19 of 23 observed")
  observe(tab, "Mio", "Four, then threes")
  expect tab.is_visible("20 of 23 observed")
  give_hint(tab, ["Leo"])
  wait(1m)
  observe(tab, "Leo", "Draw and count")

  tab.click("Discuss")
  expect still_to_come(tab) == "Nana Kaito Mio Koharu Emma"
  call_up(tab, "Nana")
  expect tab.is_visible("Call Kaito to the board")

  tab.click("Replay")
  for _ in 0..5 { tab.click("Next moment") }
  expect tab.texts(css(".moment :is(h2, h3, li)"))
    == ["Hint to Leo", "Changed: 1", "Leo went from Stuck to Draw and count"]
}

test "the clock starts with a sighting, runs through a reload, and can be paused" {
  tab = open_tab("/")
  observe(tab, "Mio", "Stuck")
  wait(20s)
  tab.reload()
  wait(20s)
  expect clock_reading(tab) == "16:10"
  tab.click("Pause the clock")
  wait(5m)
  observe(tab, "Mio", "Make a table")
  expect newest_entry(tab).starts_with("16:10 | Mio: Make a table")
}

test "a forgotten clock stops after half an hour, and the next sighting starts it from there" {
  tab = open_tab("/")
  observe(tab, "Mio", "Stuck")
  wait(31m)
  expect clock_reading(tab) == "45:30" and tab.is_visible("Start the clock")
  observe(tab, "Mio", "Make a table")
  expect newest_entry(tab) == "45:30 | Mio: Make a table | " and tab.is_visible("Pause the clock")
}

test "Undo and Redo take back a sighting, but not the time that has passed" {
  tab = open_tab("/")
  observe(tab, "Mio", "Stuck")
  wait(10s)
  tab.press("ctrl+z")
  expect counts(tab) == "2 5 4 3 2 2 1 4" and clock_reading(tab) == "15:40"
  tab.click("Redo")
  expect counts(tab) == "2 5 4 3 2 2 2 3"
}

test "Undo can't erase another tab's work" {
  (first, second) = (open_tab("/"), open_tab("/"))
  observe(first, "Mio", "Stuck")
  expect first.is_enabled("Undo")
  observe(second, "Akari", "Stuck")
  expect first.is_disabled("Undo")
}

test "every screen fits a phone" {
  tab = open_tab("/")
  tab.resize(360, 740)
  for stage in Stage.all {
    tab.click(stage.label)
    expect not tab.overflows_horizontally(css("html"))
  }
}

test "no run of taps, keys and reloads breaks a screen" {
  set_time_limit(120s)
  for stage in Stage.all {
    tab = open_tab("/", browser: stage.name)
    tab.click(stage.label)
    tab.run_random_steps(40)
    tab.close()
  }
}

test "each bar of the head count is in proportion to the longest" {
  tab = open_tab("/")
  shares = [1, 2, 7, 8].map(row => drawn_at(tab, css(".tally li:nth-child({row}) .bar")))
  expect shares == ["0.4", "1", "0.2", "0.8"]
}
