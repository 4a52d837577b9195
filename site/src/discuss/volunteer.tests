import test_tabs { BrowserTab, css, open_blank_tab, open_tab, role, wait }
import ../colleagues { add_observer, satos_file }
import ../steps {
  after_calling, call_up, counts, entry_count, erase_turn, excuse, go_back, keep_class, keep_plan,
  move_row, newest_entry, observe, open_at, presenters, remove_pupil, rename_pupil, seat,
  start_lesson, still_to_come,
}

with test_tabs

const opener = "Call a volunteer…"
const confirm = "Call to the board"

fn choose_pupil(tab: BrowserTab, name: Str) {
  tab.click(opener)
  tab.type("Pupil", name)
}

fn choose_method(tab: BrowserTab, name: Str) { tab.click(role(:radio, name)) }

fn call_volunteer(tab: BrowserTab, name: Str, method: Str) {
  choose_pupil(tab, name)
  choose_method(tab, method)
  tab.click(confirm)
}

fn chosen_method(tab: BrowserTab) -> Text? {
  tab.attribute(css("dialog input:checked"), "aria-label")
}

fn has_no_method(tab: BrowserTab) -> Bool {
  tab.count(css("dialog input")) > 0 and tab.count(css("dialog input:checked")) == 0
}

fn offered(tab: BrowserTab) -> List<Text> { tab.texts(css("dialog option"))[1..] }

test "a volunteer's last method is already chosen, and their turn counts like any other" {
  tab = open_at("Discuss")
  choose_pupil(tab, "Saki")
  expect chosen_method(tab) == "Draw and count"
  tab.click(confirm)
  expect still_to_come(tab) == "Kaito Riku Koharu Emma" and tab.count(css("dialog")) == 0
  tab.click("Walk")
  expect entry_count(tab) == 38
  expect newest_entry(tab) == "15:30 | Saki presented “Draw and count” | "
  tab.click("Replay")
  expect tab.count(css(".flags button")) == 6

  start_lesson(tab, "Next", [keep_class])
  expect tab.has_text("Saki's desk", "Called on 3 times")
  expect tab.has_text("Nana's desk", "Never called on")
}

test "an unobserved volunteer gets a sighting first, which Undo takes back and erasing doesn't" {
  tab = open_at("Discuss")
  choose_pupil(tab, "Mio")
  expect has_no_method(tab) and tab.is_disabled(confirm)
  choose_method(tab, "Draw and count")
  tab.click(confirm)
  tab.click("Walk")
  expect entry_count(tab) == 39 and counts(tab) == "2 6 4 3 2 2 1 3"
  expect tab.texts(css(".journal li:nth-child(-n + 2) :is(time, p)"))
    == ["15:30", "Mio presented “Draw and count”", "15:30", "Mio: Draw and count"]
  tab.click("Undo")
  expect entry_count(tab) == 37 and tab.is_visible("Mio: Not yet observed")
  expect tab.is_disabled("Undo")

  tab.click("Redo")
  erase_turn(tab, "Mio")
  expect tab.is_visible("Call Nana to the board")
  tab.click("Walk")
  expect entry_count(tab) == 38 and newest_entry(tab) == "15:30 | Mio: Draw and count | "
}

test "a volunteer goes ahead of those who are still to come, and sets no order" {
  tab = after_calling(["Nana"])
  call_volunteer(tab, "Minh", "Tops, bottoms, uprights")
  expect tab.texts(css(".staircase .done strong")) == ["Hina", "Nana", "Minh"]
  expect still_to_come(tab) == "Kaito Riku Emma"
  expect not tab.is_visible(go_back)
}

test "a volunteer who has moved on from the method gets no new sighting" {
  tab = after_calling(["Nana"])
  call_volunteer(tab, "Emma", "Make a table")
  expect still_to_come(tab) == "Riku Koharu Ren"
  tab.click("Walk")
  expect entry_count(tab) == 39 and tab.is_visible("Emma: A rule for any row")
}

test "the others keep the teacher's order, and an erased volunteer's method goes to its top" {
  tab = after_calling(["Nana"])
  for _ in 0..2 { move_row(tab, "Tops, bottoms, uprights", "up") }
  call_volunteer(tab, "Yui", "Four, then threes")
  expect still_to_come(tab) == "Koharu Kaito Emma"
  erase_turn(tab, "Yui")
  expect still_to_come(tab) == "Riku Koharu Kaito Emma"
}

test "a colleague's sighting chooses the method, and needs no second one" {
  tab = open_tab("/")
  add_observer(tab, satos_file(), "Sato", shift: "1:00")
  tab.click("Discuss")
  choose_pupil(tab, "Leo")
  expect chosen_method(tab) == "Draw and count"
  tab.click(confirm)
  tab.click("Walk")
  expect entry_count(tab) == 44
}

test "the excused, the absent and those who've presented aren't listed, and closing does nothing" {
  tab = open_at("Discuss")
  excuse(tab, "Nana", "Draw and count")
  choose_pupil(tab, "Saki")
  expect offered(tab).join(" ")
    == "Akari Aoi Daiki Emma Haruto Itsuki Kaito Koharu Leo Mei Minh Mio Ren Riku Rin Saki Sakura "
      + "Sota Takumi Yui Yuto"
  tab.click("Close")
  tab.click("Walk")
  expect entry_count(tab) == 37 and tab.is_visible("Start the clock")

  tab.click("Discuss")
  for name in ["Sota", "Kaito", "Riku", "Koharu", "Emma"] {
    expect tab.is_visible(opener)
    call_up(tab, name)
  }

  expect not tab.is_visible(opener)
}

test "once the only pupil is excused, the teacher has every turn, and nobody can volunteer" {
  tab = open_tab("/")
  start_lesson(tab, "Small", [keep_plan])
  seat(tab, "Jo")
  tab.click("Walk")
  observe(tab, "Jo", "Make a table")
  tab.click("Discuss")
  expect tab.texts(css(".turn strong")) == ["Draw and count", "Make a table"]
  expect still_to_come(tab) == "Teacher Jo"
  excuse(tab, "Jo", "Make a table")
  expect still_to_come(tab) == "Teacher Teacher"
  tab.click(opener)
  expect tab.texts(css("dialog option")) == ["Nobody is free"] and tab.is_disabled(confirm)
}

test "on a phone both buttons can be tapped, and the form fits the width" {
  tab = open_blank_tab()
  tab.add_touch_screen()
  tab.resize(360, 740)
  tab.visit("/")
  tab.tap("Discuss")
  for button in ["Call Nana to the board", opener] {
    box = tab.bounding_box(button)
    expect box.x >= 0.0 and box.x + box.width <= 360.0 and box.y + box.height <= 740.0
  }

  tab.tap("Call Nana to the board")
  wait(1s)
  tab.tap(opener)
  tab.type("Pupil", "Emma")
  form = tab.bounding_box(css("dialog"))
  expect form.x >= 0.0 and form.x + form.width <= 360.0
  expect not tab.overflows_horizontally(css("dialog"))
  tab.tap(role(:radio, "Make a table"))
  tab.tap(confirm)
  expect presenters(tab) == "Hina Nana Emma Riku Koharu Ren"
}

test "a long name keeps the buttons and the form within a phone's width" {
  name = "Maximiliana Featherstonehaugh de la Cruz Wolfeschlegel"
  tab = open_tab("/")
  tab.resize(360, 740)
  tab.click("Plan")
  rename_pupil(tab, "Nana", name)
  tab.click("Discuss")
  expect tab.is_visible("Call {name} to the board") and not tab.overflows_horizontally(css("html"))
  choose_pupil(tab, name)
  expect not tab.overflows_horizontally(css("dialog"))
}

test "a method whose prerequisite is still to come can't be confirmed, and the form says why" {
  tab = after_calling(["Nana", "Kaito"])
  choose_pupil(tab, "Ren")
  expect chosen_method(tab) == "A rule for any row" and tab.is_disabled(confirm)
  expect tab.texts(css("dialog .method small")) == ["Waits for “Four, then threes”"]
  expect tab.texts(css("dialog .alert"))
    == ["“A rule for any row” builds on “Four, then threes”, so it has to come later."]
  choose_method(tab, "Four, then threes")
  expect tab.is_enabled(confirm) and tab.count(css("dialog .alert")) == 0
}

test "choosing another pupil, or opening the form again, keeps nothing of the last choice" {
  tab = open_at("Discuss")
  tab.click("Leave out Tops, bottoms, uprights")
  tab.click(opener)

  // Leo is stuck, Yuto's method has been presented, and Minh's is left out.
  for name in ["Leo", "Yuto", "Minh"] {
    tab.type("Pupil", "Saki")
    expect chosen_method(tab) == "Draw and count"
    tab.type("Pupil", name)
    expect has_no_method(tab) and tab.is_disabled(confirm)
  }

  choose_method(tab, "Draw and count")
  tab.press("escape")
  tab.click(opener)
  expect tab.value("Pupil") == "" and has_no_method(tab) and tab.is_disabled(confirm)
}

test "a double tap on the form's button records one turn" {
  tab = open_at("Discuss")
  choose_pupil(tab, "Saki")
  tab.double_click(confirm)
  expect still_to_come(tab) == "Kaito Riku Koharu Emma"
  tab.click("Walk")
  expect entry_count(tab) == 38
}

test "two pupils with one name are told apart by their desks" {
  tab = open_at("Plan")
  seat(tab, "Saki")
  tab.click("Discuss")
  choose_pupil(tab, "Saki (row 5, desk 1)")
  expect has_no_method(tab)
  tab.type("Pupil", "Saki (row 4, desk 1)")
  expect chosen_method(tab) == "Draw and count"
}

test "a newcomer isn't called in place of a volunteer whom another tab has removed" {
  (caller, planner) = (open_at("Discuss"), open_at("Plan"))
  choose_pupil(caller, "Mio")
  choose_method(caller, "Draw and count")
  remove_pupil(planner, "Mio")
  seat(planner, "Jo")
  expect offered(caller).has("Jo") and caller.value("Pupil") == "" and caller.is_disabled(confirm)
  expect caller.is_visible("Mio has been changed, or is no longer free. Choose again.")
}

test "another tab's sighting doesn't change the chosen method, and its presentation stops it" {
  (caller, other) = (open_at("Discuss"), open_tab("/"))
  choose_pupil(caller, "Saki")
  observe(other, "Saki", "Make a table")
  expect chosen_method(caller) == "Draw and count" and caller.is_enabled(confirm)
  other.click("Discuss")
  call_up(other, "Nana")
  expect has_no_method(caller) and caller.is_disabled(confirm)
  expect caller.is_visible(
    "“Draw and count” has been changed, or is no longer waiting. Choose again."
  )
  choose_method(caller, "Make a table")
  caller.click(confirm)
  expect presenters(other) == "Hina Nana Saki Riku Koharu Emma"
}
