// Names that don't fit on one line.
import test_tabs { BrowserTab, css, role }
import ../example
import ../lesson_files { open_lesson }
import ../rules/lesson { Lesson }
import ../rules/methods { Ladder, Method }
import ../steps { is_within, open_at, rename_method, rename_pupil }

with test_tabs

const long_method = "Makeatableofallthesticksforeverysquareintherowofsquares"

// Nothing in a row is cut short, runs into its neighbor, or leaves the row or the screen.
fn expect_whole_rows(tab: BrowserTab) {
  expect not tab.overflows_horizontally(css(".turn, .turn *"))
  expect not tab.overflows_horizontally(css("html"))
  buttons = tab.bounding_boxes(css(".presenter"))
  for at, name in tab.bounding_boxes(css(".presenter span")) { expect is_within(name, buttons[at]) }
}

test "Still to come shows full names whole, and so does the blackboard where it has room" {
  tab = open_at("Plan")
  for name in ["Nana", "Koharu"] { rename_pupil(tab, name, "Yamamoto {name}") }
  tab.click("Discuss")
  names: List<Text> = ["Yamamoto Nana", "Kaito", "Riku", "Yamamoto Koharu", "Emma"]
  for width in [320, 390, 800, 1280] {
    tab.resize(width, 1280)
    expect tab.texts(css(".presenter")) == names
      and tab.texts(css(".staircase strong"))[1..] == names
    expect_whole_rows(tab)
    if width >= 800 {
      expect not tab.overflows_horizontally(css(".staircase, .staircase strong"))
    }
  }
}

test "a method's long name stays in its own row, and in that of what builds on it" {
  tab = open_at("Plan")
  rename_method(tab, "Make a table", long_method)
  tab.click("Discuss")
  tab.resize(390, 800)
  expect tab.texts(css(".turn strong"))[1] == long_method
  expect tab.texts(css(".turn .method small")).last()
    == "Builds on “{long_method}” and “Four, then threes”"
  expect_whole_rows(tab)
}

// The example, with these words before each pupil's and each method's name.
fn lengthened(words: Str) -> Lesson {
  var taught = example.matchsticks()
  for pupil in copy taught.room.pupils {
    taught.room.update(pupil.id, "{words}{pupil.name}", pupil.earlier_turns, pupil.is_absent)
  }

  taught.ladder =
    Ladder.of(taught.ladder.methods.map(it => Method { ..it, name: "{words}{it.name}" }))
  taught
}

test "whatever the names and the width, Discuss shows them whole, and no screen scrolls sideways" {
  set_time_limit(120s)
  words = each(
    "Yamamoto ",
    "María de los Ángeles Fernández de la Torre ",
    long_method,
    "勅使河原さくらこ",
  )
  tab = open_lesson(lengthened(words))
  for stage in ["Plan", "Walk", "Replay", "Discuss"] {
    tab.click(stage)
    for width in [320, 390, 575, 576, 703, 704, 800, 991, 992, 1280] {
      tab.resize(width, 1280)
      expect not tab.overflows_horizontally(css("html"))
      if stage != "Discuss" { continue }
      expect_whole_rows(tab)
      if width >= 576 {
        expect not tab.overflows_horizontally(css(".staircase strong"))
      }
    }
  }

  tab.resize(320, 1280)
  tab.click("Presenter of {words}Draw and count: {words}Nana")
  expect not tab.overflows_horizontally(role(:menu))
}
