import test_tabs { BrowserTab, css, open_tab, role }
import ../steps {
  counts, drawn_at, mark_absent, move_row, names_field, newest_entry, observe, open_at,
  remove_pupil, rename_method, rename_pupil, seat,
}

with test_tabs

fn add_method(tab: BrowserTab, name: Str) {
  tab.click("Add a general method")
  tab.type("Name", name)
  tab.click("Save")
}

fn add_prerequisite(tab: BrowserTab, name: Str) {
  tab.type("Builds on", name)
  tab.click(role(:option, name))
}

test "a prerequisite that nobody used is given to the teacher" {
  tab = open_at("Plan")
  tab.click("Add a pictorial method")
  tab.type("Name", "Color the C shapes")
  tab.click("Save")
  tab.click("Edit Draw and count")
  add_prerequisite(tab, "Color the C shapes")
  tab.click("Save")
  tab.click("Discuss")
  expect tab.texts(css(".staircase strong"))[..3] == ["Hina", "Teacher", "Nana"]
  expect tab.is_visible("Nobody was seen using it, but a later method builds on it.")
  tab.click("Show it yourself")
  expect tab.is_visible("Call Nana to the board")
}

test "a circular prerequisite or a repeated name is refused, and nothing is saved" {
  tab = open_at("Plan")
  tab.click("Edit Draw and count")
  expect tab.is_disabled("Remove")
  add_prerequisite(tab, "Make a table")
  tab.click("Save")
  expect tab.has_text(css(".alert"), "“Draw and count” can't build on “Make a table”")
  tab.type("Name", "make a TABLE")
  tab.click("Save")
  expect tab.is_visible("There's already a method with that name.")
  tab.click("Close")
  expect tab.is_disabled("Undo")
}

test "a card moves to another level, but not past what builds on it" {
  tab = open_at("Plan")
  move_row(tab, "Build it with sticks", "right")
  expect tab.texts(css("[aria-label=Pictorial] strong"))
    == ["Build it with sticks", "Draw and count"]
  move_row(tab, "A rule for any row", "left")
  expect tab.texts(css("[aria-label=General] strong")) == ["A rule for any row"]
  expect tab.has_text(css(".toast"), "so it has to come later")
}

test "the problem goes on the board as it's typed, and Undo leaves it there" {
  tab = open_tab("/")
  observe(tab, "Mio", "Stuck")
  tab.click("Plan")
  tab.type("The problem", "And for 20 squares?")
  tab.click("Walk")
  tab.click("Undo")
  expect tab.texts(css(".blackboard")) == ["And for 20 squares?"]
    and tab.is_visible("Mio: Not yet observed")
}

test "pupils swap desks or take a free one, and a canceled move changes nothing" {
  tab = open_at("Plan")
  for (mover, target) in [("Aoi", "Mei's desk"), ("Haruto", "Free desk 26"), ("Sota", "Cancel")] {
    tab.click("{mover}'s desk")
    tab.click("Change desks")
    tab.click(target)
  }

  names = tab.texts(css(".desk strong"))
  expect names[..3] == ["Mei", "Aoi", "Sota"] and names.last() == "Haruto" and names.size == 24
}

test "Escape cancels a change of desks, and leaves nothing to undo" {
  tab = open_at("Plan")
  desks = tab.texts(css(".desk"))
  for button in ["Aoi's desk", "Change desks"] { tab.click(button) }
  expect tab.is_visible("Free desk 26")
  tab.press("escape")
  expect not tab.is_visible("Cancel") and tab.texts(css(".desk")) == desks
  expect tab.is_disabled("Undo")
}

test "absences and earlier turns reach the counts and the proposal" {
  tab = open_at("Plan")
  mark_absent(tab, "Nana")
  tab.click("Emma's desk")
  tab.type("Times called on before this lesson", "")
  expect tab.is_disabled("Save") and tab.is_disabled("Remove")
  tab.type("Times called on before this lesson", "8")
  tab.click("Save")
  tab.click("Walk")
  expect counts(tab) == "2 4 4 3 2 2 1 4"
  tab.click("Discuss")
  expect tab.texts(css(".staircase strong")) == ["Hina", "Sota", "Kaito", "Riku", "Koharu", "Ren"]
}

test "a pasted list is seated whole, or not at all" {
  tab = open_at("Plan")
  remove_pupil(tab, "Mio")
  tab.type(names_field, "Jo\n".repeat(74))
  expect tab.is_disabled("Seat them") and tab.is_visible("The chart has room for 96 pupils.")
  seat(tab, "Jo\nKim")
  expect tab.texts(css(".desk strong"))[20..] == ["Jo", "Leo", "Akari", "Kenta", "Kim"]
  expect tab.is_visible("25 pupils") and tab.is_disabled("Seat them")
}

test "a new method doesn't replace a surprise that another tab added meanwhile" {
  (planner, walker) = (open_at("Plan"), open_tab("/"))
  planner.click("Add a general method")
  planner.type("Name", "A graph")
  walker.click("Visit Mio")
  walker.click("A surprise")
  walker.type("What will you call it?", "Doubling")
  walker.click("Add the surprise")
  planner.click("Save")
  expect walker.is_visible("Mio: Doubling") and planner.is_visible("Edit A graph")
}

test "a form that was left open doesn't give a newcomer's sightings to the pupil who left" {
  (planner, walker) = (open_at("Plan"), open_at("Plan"))
  for tab in [planner, walker] { tab.click("Mio's desk") }
  walker.click("Remove")
  seat(walker, "Jo")
  walker.click("Walk")
  observe(walker, "Jo", "A rule for any row")
  planner.press_in("Name", "enter")
  expect newest_entry(walker).starts_with("15:30 | Jo: A rule for any row")
}

test "a form that was left open doesn't turn a surprise into the method that was removed" {
  (planner, walker) = (open_at("Plan"), open_at("Plan"))
  add_method(planner, "A graph")
  for tab in [planner, walker] { tab.click("Edit A graph") }
  walker.click("Remove")
  walker.click("Walk")
  walker.click("Visit Mio")
  walker.click("A surprise")
  walker.type("What will you call it?", "Doubling")
  walker.click("Add the surprise")
  planner.press_in("Name", "enter")
  expect newest_entry(walker).starts_with("15:30 | Mio: Doubling")
}

type Meddling = rename | adjust | remove | replace

// Changes the pupil or the method whose form is open.
fn meddle(tab: BrowserTab, meddling: Meddling, is_pupil: Bool) {
  match meddling {
    :rename => tab.type("Name", "Renamed")
    :adjust => tab.click(if is_pupil { "Absent today" } else { "Concrete" })
    :remove | :replace => tab.click("Remove")
  }

  if meddling is :rename | :adjust { tab.click("Save") }
  if meddling != :replace { return }
  if is_pupil { seat(tab, "Newcomer") } else { add_method(tab, "Newcomer") }
}

test "no button of a form that was left open undoes what another tab did to its subject" {
  set_time_limit(120s)
  for (opener, is_pupil) in [("Mio's desk", true), ("Edit A graph", false)] {
    for meddling in Meddling.all {
      tabs = [0, 1].map(_ => open_tab("/", browser: "{opener} {meddling.name}"))
      for tab in tabs { tab.click("Plan") }
      (late, early) = (tabs[0], tabs[1])
      add_method(early, "A graph")
      for tab in tabs { tab.click(opener) }
      meddle(early, meddling, is_pupil)

      plan = early.screen()
      if late.texts(css("dialog footer button:enabled")).last() is some(button) {
        late.click(button)
      }

      expect early.screen() == plan
      expect late.has_text(role(:alert), "Another tab has changed this")
      for tab in tabs { tab.close() }
    }
  }
}

test "a method that nobody has used can be removed" {
  tab = open_at("Plan")
  add_method(tab, "A graph")
  tab.click("Edit A graph")
  tab.click("Remove")
  expect tab.texts(css("[aria-label=General] strong")) == ["A rule for any row"]
}

test "the walk has as many desks in a row as the plan says" {
  tab = open_at("Plan")
  tab.type("Desks in a row", "5")
  tab.click("Walk")
  expect drawn_at(tab, css(".floor")) == "5"
  expect tab.count(css(".place")) == 25 and tab.count(css(".desk")) == 24
}

test "renaming a pupil keeps their turns and their absence" {
  tab = open_at("Plan")
  for name in ["Akari", "Kenta"] { rename_pupil(tab, name, "{name} S.") }
  expect tab.texts(css(".desk :is(strong, small)"))[44..]
    == ["Akari S.", "Called on 3 times", "Kenta S.", "Absent"]
}

test "renaming a method keeps its prerequisites" {
  tab = open_at("Plan")
  rename_method(tab, "A rule for any row", "A formula")
  expect tab.texts(css("[aria-label=General] :is(strong, small)"))
    == ["A formula", "Builds on “Make a table” and “Four, then threes”"]
}
