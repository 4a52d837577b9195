// Each pupil's story, and the table of their paths.
import test_tabs { BrowserTab, css, role, wait }
import ../example
import ../lesson_files { open_lesson, see }
import ../steps { are_apart, drawn_at, is_within, open_at, tap_desk }

with test_tabs

test "a desk opens its pupil's story" {
  tab = open_at("Replay")
  tab.click("Sota: Stuck")
  expect tab.texts(css(".story time")) == ["1:45", "5:00", "5:40", "11:10"]
  expect tab.is_visible("Wrote 4 × 10, then crossed it out")
}

test "the story of a pupil whom nobody saw says so, and has just the hint to the whole class" {
  tab = open_at("Replay")
  for button in ["11:10 Hint to the whole class", "Previous moment"] { tab.click(button) }
  tap_desk(tab, "Akari")
  expect tab.is_visible("Nobody saw Akari's work.")
  expect tab.texts(css(".story :is(time, p)")) == ["11:10", "Hint to the whole class"]
}

test "the table has each pupil's sightings, and counts today's turn" {
  tab = open_at("Replay")
  tab.type(css("input[type=search]"), "Hina")
  expect tab.texts(css("tbody :is(th, td)")).filter(it => it != "")
    == ["Hina", "Build it with sticks", "1", "1"]
  tab.type(css("input[type=search]"), "Aoi")
  expect tab.texts(css("tbody :is(th, td)")).filter(it => it != "")
    == ["Aoi", "Make a table", "2", "3"]
  expect drawn_at(tab, role(:img, "Make a table at 15:30")) == "0.96875"
}

test "the table doesn't list an absent pupil as unobserved" {
  tab = open_at("Replay")
  tab.type(css("input[type=search]"), "Not yet observed")
  names = tab.texts(css("tbody :is(th, td)")).filter(it => ["Mio", "Kenta"].has(it))
  expect names == ["Mio"]
}

// Counts the marks that neither their cell nor the table's box cuts off. The window is tall, since
// only the rows in view are drawn.
fn whole_marks(tab: BrowserTab, width: Int) -> Int {
  tab.resize(width, 5000)
  wait(1s)
  cells = tab.bounding_boxes(css("td:has(.trail)"))
  frame = tab.bounding_box(css(".data-table"))
  tab.bounding_boxes(css(".trail .mark"))
    .count(mark => is_within(mark, frame) and cells.any(cell => is_within(mark, cell)))
}

test "the example's paths show all 32 sightings whole, on a phone, a tablet and a laptop" {
  set_time_limit(120s)
  tab = open_at("Replay")
  widths: List<Int> = [320, 390, 768, 769, 800, 820, 834, 1024, 1280]
  expect widths.map(width => (width, whole_marks(tab, width))) == widths.map(width => (width, 32))
  for (name, first, second) in [
    ("Daiki", "Stuck at 2:50", "Draw and count at 13:25"),
    ("Emma", "Make a table at 3:10", "A rule for any row at 11:45"),
  ] {
    tab.type(css("input[type=search]"), name)
    for width in widths {
      expect whole_marks(tab, width) == 2
      expect tab.bounding_box(role(:img, first)).x < tab.bounding_box(role(:img, second)).x
    }
  }
}

// The longer the lesson, the nearer its last sighting is to the end of the line.
test "at any width, marks at the very start and end of a long lesson, or crowded, show whole" {
  set_time_limit(120s)
  var long = example.matchsticks().cleared()
  for minute in [u32(0), 0, 1, 50, 98, 99, 99] { see(edit long, minute, 0, "Aoi", "Stuck") }
  tab = open_lesson(long)
  tab.click("Replay")
  tab.type(css("input[type=search]"), "Aoi")
  for width in 320..=1280 by 16 {
    expect (width, whole_marks(tab, width)) == (width, 7)
    expect are_apart(tab.bounding_boxes(css(".trail .mark")))
    expect not tab.overflows_horizontally(css("html, .data-table"))
  }
}
