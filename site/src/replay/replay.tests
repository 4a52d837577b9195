import test_tabs { BrowserTab, css, open_tab, role, wait }
import ../example
import ../lesson_files { open_lesson, see }
import ../steps { are_apart, counts, drawn_at, give_hint, is_within, mark_absent, observe, open_at }

with test_tabs

fn played(tab: BrowserTab) -> Text { tab.texts(css(".played")).join("") }

test "the chart and the counts show only what had been seen by then" {
  tab = open_at("Replay")
  tab.type("Time in the lesson", "0")
  expect counts(tab) == "0 0 0 0 0 0 0 23"
  tab.type("Time in the lesson", "170")
  expect played(tab) == "2:50" and counts(tab) == "2 2 0 1 0 0 2 16"
  expect tab.is_visible("Daiki: Stuck") and tab.is_visible("Emma: Not yet observed")
}

test "the river's lowest band rises and falls with the number who are stuck" {
  tab = open_at("Replay")
  outline = tab.attribute(css("path.tone-stuck"), "d") else ""
  expect outline.starts_with(
    "M0 0H0V23H105V22H170V21H250V20H340V21H365V22H410V21H640V20H805V21H880V22H960"
  )
  expect tab.attribute(css(".river svg"), "viewBox") == "0 0 960 23"
  expect tab.texts(css(".axis small")) == ["0:00", "4:00", "8:00", "12:00", "16:00"]
}

test "it plays to the end, starts over from there, and stays put while paused" {
  tab = open_at("Replay")
  tab.type("Time in the lesson", "940")
  tab.click("Play")
  wait(2s)
  expect played(tab) == "16:00" and counts(tab) == "2 5 4 3 2 2 1 4"
  tab.click("Play")
  wait(1s)
  tab.click("Pause")
  wait(5s)
  expect played(tab) == "0:25"
}

test "a hint's pupils are compared before and after, for as long afterward as is asked" {
  tab = open_at("Replay")
  expect played(tab) == "5:00" and tab.is_visible("Hint to Sota, Kaito and Daiki")
  expect tab.count(css(".spotlight")) == 3 and tab.is_visible(role(:img, "Daiki is in this moment"))
  expect tab.texts(css(".moment li"))
    == ["Sota went from Stuck to Draw and count", "Kaito went from Stuck to Make a table"]
  expect tab.texts(css(".moment h3, .unseen"))
    == ["Changed: 2", "Not observed in that time: 1", "Daiki"]
  tab.type("How long afterward", "10")
  expect tab.texts(css(".moment h3")) == ["Changed: 3"]
}

test "Watch plays just the time after a moment, and keeps to it while passing others" {
  tab = open_at("Replay")
  tab.click("Next moment")
  expect tab.is_visible("Minh: Draw and count")
  tab.click("Watch")
  wait(20s)
  expect played(tab) == "11:00" and tab.is_visible("Minh: Tops, bottoms, uprights")
  expect tab.is_visible("Koharu and Minh talked") and tab.is_visible("Moment 2 of 5, at 8:00")
  tab.type("Time in the lesson", "661")
  expect tab.is_visible("Yui and Ren talked") and tab.count(css(".spotlight")) == 0
}

test "a presentation's audience is the rest of the class" {
  tab = open_at("Replay")
  tab.click("14:00 Hina presented “Build it with sticks”")
  expect tab.texts(css(".moment h3")) == ["Changed: 3", "Not observed in that time: 19"]
  expect tab.is_disabled("Next moment")
}

test "a sighting in the same second as a hint still comes after it" {
  tab = open_tab("/")
  give_hint(tab, [])
  observe(tab, "Mio", "Stuck")
  observe(tab, "Leo", "Stuck")
  tab.click("Replay")
  tab.click("15:30 Hint to the whole class")
  expect tab.is_visible("Mio: Not yet observed")
  expect tab.texts(css(".moment h3"))
    == ["Same as before: 1", "Seen for the first time: 1", "Not observed in that time: 21"]
}

test "a desk opens its pupil's story" {
  tab = open_at("Replay")
  tab.click("Sota: Stuck")
  expect tab.texts(css(".story time")) == ["1:45", "5:00", "5:40", "11:10"]
  expect tab.is_visible("Wrote 4 × 10, then crossed it out")
}

test "the table has each pupil's sightings, and counts today's turn" {
  tab = open_at("Replay")
  tab.type(css("input[type=search]"), "Hina")
  expect tab.texts(css("tbody :is(th, td)")).filter(it => it != "")
    == ["Hina", "Build it with sticks", "1", "1"]
  tab.type(css("input[type=search]"), "Aoi")
  expect tab.texts(css("tbody :is(th, td)")).filter(it => it != "")
    == ["Aoi", "Make a table", "2", "3"]
  expect drawn_at(tab, role(:img, "Make a table at 15:30")) == "0.96875"
}

test "the flags and the playhead stand at their times, and a change is drawn from old to new" {
  tab = open_at("Replay")
  expect drawn_at(tab, "8:00 Koharu and Minh talked") == "0.5"
  expect drawn_at(tab, css(".timeline")) == "0.3125"
  expect tab.attribute(css(".moment li:first-child strong + .mark"), "data-sign") == "?"
  expect tab.attribute(css(".moment li:first-child svg + .mark"), "data-sign") == "B"
}

test "each window takes in a sighting in its last second, and not one in the next" {
  set_time_limit(120s)
  tab = open_tab("/")
  give_hint(tab, [])
  for (gap, in_time, too_late) in [
    (60s, "Aoi", "Mei"),
    (119s, "Yui", "Ren"),
    (119s, "Rin", "Mio"),
    (299s, "Leo", "Emma"),
  ] {
    wait(gap)
    observe(tab, in_time, "Stuck")
    wait(1s)
    observe(tab, too_late, "Stuck")
  }

  tab.click("Replay")
  tab.click("15:30 Hint to the whole class")
  for (minutes, seen) in [("1", 1), ("3", 3), ("5", 5), ("10", 7)] {
    tab.type("How long afterward", minutes)
    expect tab.count(css(".moment li")) == seen
  }
}

test "the table doesn't list an absent pupil as unobserved" {
  tab = open_at("Replay")
  tab.type(css("input[type=search]"), "Not yet observed")
  names = tab.texts(css("tbody :is(th, td)")).filter(it => ["Mio", "Kenta"].has(it))
  expect names == ["Mio"]
}

test "a pupil who went home partway through is still in the replay" {
  tab = open_at("Plan")
  mark_absent(tab, "Sota")
  tab.click("Replay")
  expect tab.texts(css(".moment li"))
    == ["Sota went from Stuck to Draw and count", "Kaito went from Stuck to Make a table"]
  tab.click("Sota: Stuck")
  expect tab.is_visible("Wrote 4 × 10, then crossed it out")
}

// All that the replay draws at each of its moments.
fn whole_replay(tab: BrowserTab) -> List<Text> {
  tab.click("Replay")
  var drawn = [tab.attribute(css("path.tone-unobserved"), "d") else ""].list()
  loop {
    drawn.extend(tab.texts(css("main")) + ["{tab.count(css(".spotlight"))} lit"])
    if tab.is_disabled("Next moment") { return drawn }
    tab.click("Next moment")
  }
}

test "no part of the replay changes when pupils who are in the journal are marked absent" {
  set_time_limit(120s)
  tab = open_tab("/")
  give_hint(tab, ["Mio"])
  before = whole_replay(tab)

  // One was stuck, one talked, one presented, and one only got a hint.
  tab.click("Plan")
  for name in ["Leo", "Minh", "Hina", "Mio"] { mark_absent(tab, name) }
  expect whole_replay(tab) == before
}

test "markers that are close together can each be seen and tapped, on a laptop and on a phone" {
  set_time_limit(120s)
  tab = open_tab("/")
  give_hint(tab, ["Leo"])
  observe(tab, "Aoi", "Stuck")
  wait(5s)
  give_hint(tab, ["Mio"])
  tab.click("Replay")
  for width in [1280, 360] {
    tab.resize(width, 800)
    wait(1s)
    flags = tab.bounding_boxes(css(".flags button"))
    expect flags.size == 7 and are_apart(flags)
    expect are_apart(tab.bounding_boxes(css(".trail .mark")))
    for (label, place) in [("15:30 Hint to Leo", 6), ("15:35 Hint to Mio", 7)] {
      tab.click(label)
      expect tab.has_text(css(".moment .place"), "Moment {place} of 7")
    }
  }
}

test "the axis marks round minutes, each at its own time" {
  tab = open_tab("/")
  give_hint(tab, ["Leo"])
  wait(40s)
  give_hint(tab, ["Mio"])
  tab.click("Replay")
  expect tab.texts(css(".axis small")) == ["0:00", "5:00", "10:00", "15:00"]
  expect drawn_at(tab, css(".axis small", text: "15:00")) == "0.9"
}

test "a pupil's badge is within their desk, and a hint to the whole class is on the blackboard" {
  set_time_limit(120s)
  tab = open_at("Replay")
  for width in [1280, 360] {
    tab.resize(width, 800)
    tab.click("5:00 Hint to Sota, Kaito and Daiki")
    wait(1s)
    for name in ["Sota", "Kaito", "Daiki"] {
      badge = tab.bounding_box(role(:img, "{name} is in this moment"))
      expect badge.width > 10.0 and is_within(badge, tab.bounding_box("{name}: Stuck"))
    }

    tab.click("11:10 Hint to the whole class")
    wait(1s)
    expect tab.count(css(".spotlight")) == 1
    expect is_within(tab.bounding_box(css(".spotlight")), tab.bounding_box(css(".blackboard")))
  }
}

test "a marker's tooltip doesn't keep the pointer from the marker below it" {
  tab = open_tab("/")
  for name in ["Leo", "Mio"] { give_hint(tab, [name]) }
  tab.click("Replay")
  tab.hover("15:30 Hint to Mio")
  wait(1s)
  expect tab.is_visible(role(:tooltip))
  tab.click("15:30 Hint to Leo")
  expect tab.is_visible("Moment 6 of 7, at 15:30")
}

// Counts the marks that neither their cell nor the table's box cuts off. The window is tall, since
// only the rows in view are drawn.
fn whole_marks(tab: BrowserTab, width: Int) -> Int {
  tab.resize(width, 5000)
  wait(1s)
  cells = tab.bounding_boxes(css("td:has(.trail)"))
  frame = tab.bounding_box(css(".data-table"))
  tab.bounding_boxes(css(".trail .mark"))
    .count(mark => is_within(mark, frame) and cells.any(cell => is_within(mark, cell)))
}

test "the example's paths show all 32 sightings whole, on a phone, a tablet and a laptop" {
  set_time_limit(120s)
  tab = open_at("Replay")
  widths: List<Int> = [320, 390, 768, 769, 800, 820, 834, 1024, 1280]
  expect widths.map(width => (width, whole_marks(tab, width))) == widths.map(width => (width, 32))
  for (name, first, second) in [
    ("Daiki", "Stuck at 2:50", "Draw and count at 13:25"),
    ("Emma", "Make a table at 3:10", "A rule for any row at 11:45"),
  ] {
    tab.type(css("input[type=search]"), name)
    for width in widths {
      expect whole_marks(tab, width) == 2
      expect tab.bounding_box(role(:img, first)).x < tab.bounding_box(role(:img, second)).x
    }
  }
}

// The longer the lesson, the nearer its last sighting is to the end of the line.
test "at any width, marks at the very start and end of a long lesson, or crowded, show whole" {
  set_time_limit(120s)
  var long = example.matchsticks().cleared()
  for minute in [u32(0), 0, 1, 50, 98, 99, 99] { see(edit long, minute, 0, "Aoi", "Stuck") }
  tab = open_lesson(long)
  tab.click("Replay")
  tab.type(css("input[type=search]"), "Aoi")
  for width in 320..=1280 by 16 {
    expect (width, whole_marks(tab, width)) == (width, 7)
    expect are_apart(tab.bounding_boxes(css(".trail .mark")))
    expect not tab.overflows_horizontally(css("html, .data-table"))
  }
}
