// The river, its axis, and the markers above it.
import test_tabs { css, open_tab, role, wait }
import ../steps { are_apart, clear_the_journal, drawn_at, give_hint, observe, open_at }

with test_tabs

test "the river's lowest band rises and falls with the number who are stuck" {
  tab = open_at("Replay")
  outline = tab.attribute(css("path.tone-stuck"), "d") else ""
  expect outline.starts_with(
    "M0 0H0V23H105V22H170V21H250V20H340V21H365V22H410V21H640V20H805V21H880V22H960"
  )
  expect tab.attribute(css(".river svg"), "viewBox") == "0 0 960 23"
  expect tab.texts(css(".axis small")) == ["0:00", "4:00", "8:00", "12:00", "16:00"]
}

test "the axis marks round minutes, each at its own time" {
  tab = open_tab("/")
  give_hint(tab, ["Leo"])
  wait(40s)
  give_hint(tab, ["Mio"])
  tab.click("Replay")
  expect tab.texts(css(".axis small")) == ["0:00", "5:00", "10:00", "15:00"]
  expect drawn_at(tab, css(".axis small", text: "15:00")) == "0.9"
}

test "the flags and the playhead stand at their times, and a change is drawn from old to new" {
  tab = open_at("Replay")
  expect drawn_at(tab, "8:00 Koharu and Minh talked") == "0.5"
  expect drawn_at(tab, css(".timeline")) == "0.3125"
  expect tab.attribute(css(".moment li:first-child strong + .mark"), "data-sign") == "?"
  expect tab.attribute(css(".moment li:first-child svg + .mark"), "data-sign") == "B"
}

test "markers that are close together can each be seen and tapped, on a laptop and on a phone" {
  set_time_limit(120s)
  tab = open_tab("/")
  give_hint(tab, ["Leo"])
  observe(tab, "Aoi", "Stuck")
  wait(5s)
  give_hint(tab, ["Mio"])
  tab.click("Replay")
  for width in [1280, 360] {
    tab.resize(width, 800)
    wait(1s)
    flags = tab.bounding_boxes(css(".flags button"))
    expect flags.size == 7 and are_apart(flags)
    expect are_apart(tab.bounding_boxes(css(".trail .mark")))
    for (label, place) in [("15:30 Hint to Leo", 6), ("15:35 Hint to Mio", 7)] {
      tab.click(label)
      expect tab.has_text(css(".moment .place"), "Moment {place} of 7")
    }
  }
}

test "a marker's tooltip doesn't keep the pointer from the marker below it" {
  tab = open_tab("/")
  for name in ["Leo", "Mio"] { give_hint(tab, [name]) }
  tab.click("Replay")
  tab.hover("15:30 Hint to Mio")
  wait(1s)
  expect tab.is_visible(role(:tooltip))
  tab.click("15:30 Hint to Leo")
  expect tab.is_visible("Moment 6 of 7, at 15:30")
}

test "where there's no timeline, the pointer can rest on a tooltip" {
  tab = open_tab("/")
  clear_the_journal(tab)
  for stage in ["Walk", "Replay"] {
    tab.click(stage)
    tab.hover("Start the clock")
    wait(1s)
    tab.point_at(role(:tooltip), 10.0, 10.0)
    wait(1s)
    expect tab.is_visible(role(:tooltip))
  }
}
