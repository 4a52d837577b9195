import test_tabs { BrowserTab, css, open_tab, wait }
import ../steps { newest_entry, open_at, remove_pupil, rename_pupil, seat, tap_desk }

with test_tabs

const question = "Discard what you typed?"
const name_field = "What will you call it?"

type Exit = button | escape | outside

fn leave_by(tab: BrowserTab, exit: Exit) {
  // Otherwise a second tap in one place would be taken for a double tap.
  wait(1s)
  match exit {
    :button => tab.click("Close")
    :escape => tab.press("escape")
    :outside => {
      tab.point_at(css("dialog"), -20.0, 20.0)
      tab.pointer_down()
      tab.pointer_up()
    }
  }
}

fn at_desk(name: Str) -> BrowserTab {
  tab = open_tab("/")
  tap_desk(tab, name)
  tab
}

test "a note survives a tap outside the form, unless the teacher agrees to discard it" {
  tab = at_desk("Mio")
  tab.type("Note", "Counts the corners")
  leave_by(tab, :outside)
  expect tab.is_visible(question) and tab.is_visible("Not yet recorded: “Counts the corners”")
  tab.click("Keep it")
  tab.click("Draw and count")
  expect newest_entry(tab) == "15:30 | Mio: Draw and count | Counts the corners"

  tap_desk(tab, "Akari")
  tab.type("Note", "Hmm")
  leave_by(tab, :escape)
  tab.click("Discard")
  expect newest_entry(tab).starts_with("15:30 | Mio") and tab.count(css("dialog")) == 0
  tap_desk(tab, "Akari")
  expect tab.value("Note") == ""
  leave_by(tab, :escape)
  expect tab.count(css("dialog")) == 0
}

test "every way out asks about a note or a surprise's name, and a no changes nothing" {
  set_time_limit(120s)
  tab = open_tab("/")
  for exit in Exit.all {
    for field in ["Note", name_field] {
      tap_desk(tab, "Mio")
      tab.click("A surprise")
      tab.click("Pictorial")
      tab.type(field, "C shapes")
      form = tab.screen()
      leave_by(tab, exit)
      tab.click("Keep it")
      expect tab.screen() == form
      leave_by(tab, exit)
      tab.click("Discard")
      expect tab.count(css("dialog")) == 0 and tab.is_disabled("Undo")
    }
  }
}

test "a form with only blanks in it closes at once" {
  tab = open_tab("/")
  for exit in Exit.all {
    tap_desk(tab, "Mio")
    tab.type("Note", "  ")
    tab.click("A surprise")
    tab.type(name_field, " ")
    leave_by(tab, exit)
    expect tab.count(css("dialog")) == 0
  }
}

test "Escape is a no, however often it's pressed" {
  tab = at_desk("Mio")
  tab.type("Note", "Counts the corners")
  for _ in 0..3 {
    tab.press("escape")
    expect tab.is_visible(question)
    tab.press("escape")
    expect not tab.is_visible(question) and tab.value("Note") == "Counts the corners"
  }
}

test "a surprise is still there after Back, and closing still asks about it" {
  tab = at_desk("Mio")
  tab.click("A surprise")
  tab.type(name_field, "C shapes")
  tab.click("Pictorial")
  tab.click("Back")
  leave_by(tab, :button)
  expect tab.is_visible("Not yet recorded: “C shapes”")
  tab.click("Keep it")
  tab.click("A surprise")
  tab.click("Add the surprise")
  expect tab.texts(css(".tally .name"))[1..3] == ["Draw and count", "C shapes"]
  expect tab.is_visible("Mio: C shapes") and tab.count(css("dialog")) == 0
}

test "a note stays when another tab removes its pupil, and isn't given to a newcomer" {
  (noted, empty, planner) = (at_desk("Mio"), at_desk("Mio"), open_at("Plan"))
  noted.type("Note", "Counts the corners")
  remove_pupil(planner, "Mio")
  seat(planner, "Jo")
  expect empty.count(css("dialog")) == 0
  expect noted.value("Note") == "Counts the corners" and noted.count(css(".choice")) == 0
  expect noted.is_visible("Another tab has removed Mio from the class, so this can't be recorded.")
  leave_by(noted, :button)
  noted.click("Discard")
  expect noted.is_visible("Jo: Not yet observed")
}

test "a note is still recorded after another tab has renamed its pupil" {
  (walker, planner) = (at_desk("Mio"), open_at("Plan"))
  walker.type("Note", "Counts the corners")
  rename_pupil(planner, "Mio", "Mio S.")
  expect walker.is_visible("What is Mio S. trying?")
  walker.click("Stuck")
  expect newest_entry(walker) == "15:30 | Mio S.: Stuck | Counts the corners"
}
