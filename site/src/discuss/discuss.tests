import test_tabs { BrowserTab, css, open_tab, wait }
import ../steps {
  after_calling, call_up, choose, clear_the_journal, drawn_at, erase_turn, example_title, excuse,
  go_back, keep_class, keep_plan, move_row, newest_entry, observe, open_at, presenters,
  start_lesson, still_to_come, tap_desk,
}

with test_tabs

test "the proposal climbs, and goes to those least often called on" {
  tab = open_at("Discuss")
  expect presenters(tab) == "Hina Nana Kaito Riku Koharu Emma"
  expect tab.texts(css(".staircase small")).join(" ")
    == "✓ Presented Pictorial Numerical Numerical Numerical General"
  expect tab.texts(css(".turn strong")) == [
    "Draw and count",
    "Make a table",
    "Four, then threes",
    "Tops, bottoms, uprights",
    "A rule for any row",
  ]
  expect tab.texts(css(".reason p")) == [
    "Seen at 6:30. Never called on.",
    "Seen at 6:05. Never called on.",
    "Seen at 15:05. Called on once.",
    "Seen at 7:10. Called on once.",
    "Seen at 11:45. Called on 2 times.",
  ]
}

test "new sightings change the proposal, but nobody gets a second turn" {
  tab = open_tab("/")
  observe(tab, "Hina", "A rule for any row")
  observe(tab, "Mio", "Four, then threes")
  observe(tab, "Nana", "Stuck")
  tab.click("Discuss")
  expect presenters(tab) == "Hina Nana Kaito Mio Koharu Emma"
  expect tab.is_visible("Seen at 6:30, and has since changed. Never called on.")
}

test "a double tap calls up one pupil, and the discussion runs to its end" {
  tab = open_at("Discuss")
  tab.double_click("Call Nana to the board")
  for name in ["Kaito", "Riku", "Koharu", "Emma"] {
    wait(1m)
    tab.click("Call {name} to the board")
  }

  expect tab.count(css(".turn")) == 0 and tab.count(css(".staircase .done")) == 6
  tab.click("Walk")
  expect newest_entry(tab).starts_with("19:30 | Emma presented “A rule for any row”")
}

test "the teacher can choose only among those who were seen using the method" {
  tab = open_at("Discuss")
  tab.click("Presenter of A rule for any row: Emma")
  expect tab.texts(css("[role=menuitemradio]"))
    == ["Emma Called on 2 times", "Ren Called on 7 times", "The teacher"]
  tab.click("Ren Called on 7 times")
  expect presenters(tab) == "Hina Nana Kaito Riku Koharu Ren"
  tab.click("Presenter of Four, then threes: Riku")
  tab.click("Ren Called on 7 times")
  expect presenters(tab) == "Hina Nana Kaito Ren Koharu Emma"
  tab.click(go_back)
  expect presenters(tab) == "Hina Nana Kaito Riku Koharu Emma"
}

test "an excused pupil gives way to the next, and at last to the teacher" {
  tab = open_at("Discuss")
  for name in ["Emma", "Ren"] { excuse(tab, name, "A rule for any row") }
  expect presenters(tab).ends_with("Teacher")
    and tab.is_visible("Nobody who used it is free to present.")
  tab.click("Bring back Ren")
  expect presenters(tab).ends_with("Ren")
}

test "leaving out a method holds back what builds on it, and says so" {
  tab = open_at("Discuss")
  tab.click("Leave out Make a table")
  expect presenters(tab) == "Hina Nana Riku Koharu"
  expect tab.texts(css(".left-out div"))
    == ["Make a table You left it out", "A rule for any row Builds on one that you left out"]
  tab.click("Bring back Make a table")
  expect presenters(tab) == "Hina Nana Kaito Riku Koharu Emma"
}

test "a turn can be moved, but not ahead of its prerequisite" {
  tab = open_at("Discuss")
  move_row(tab, "A rule for any row", "up")
  expect presenters(tab) == "Hina Nana Kaito Riku Emma Koharu"
  move_row(tab, "A rule for any row", "up")
  expect presenters(tab) == "Hina Nana Kaito Riku Emma Koharu"
  expect tab.is_visible(
    "“A rule for any row” builds on “Four, then threes”, so it has to come later."
  )
}

fn drag_row(tab: BrowserTab, name: Str, onto: Str) {
  tab.drag("Move {name}", "Move {onto}")
  wait(1s)
}

test "a turn moves up once its prerequisites have been presented, and stays after a reload" {
  tab = after_calling(["Nana", "Kaito", "Riku"])
  move_row(tab, "A rule for any row", "up")
  for is_reloaded in [false, true] {
    if is_reloaded {
      tab.reload()
      tab.click("Discuss")
    }

    expect still_to_come(tab) == "Emma Koharu"
    expect tab.is_visible("Call Emma to the board")
    expect presenters(tab) == "Hina Nana Kaito Riku Emma Koharu"
  }
}

test "a moved turn keeps its place as presenters are called up" {
  tab = after_calling(["Nana", "Kaito"])
  move_row(tab, "A rule for any row", "up")
  expect still_to_come(tab) == "Riku Emma Koharu"
  call_up(tab, "Riku")
  expect still_to_come(tab) == "Emma Koharu"
}

test "a turn is dragged past several others, and Undo takes back that one move" {
  tab = after_calling(["Nana", "Kaito"])
  drag_row(tab, "Tops, bottoms, uprights", "Four, then threes")
  expect still_to_come(tab) == "Koharu Riku Emma"
  drag_row(tab, "Tops, bottoms, uprights", "A rule for any row")
  expect still_to_come(tab) == "Riku Emma Koharu"
  tab.click("Undo")
  expect still_to_come(tab) == "Koharu Riku Emma"
}

test "a drag above a prerequisite that's still waiting is refused, and leaves nothing to undo" {
  tab = after_calling(["Nana", "Kaito"])
  drag_row(tab, "A rule for any row", "Four, then threes")
  expect tab.is_visible(
    "“A rule for any row” builds on “Four, then threes”, so it has to come later."
  )
  expect still_to_come(tab) == "Riku Koharu Emma"
  tab.click("Undo")
  expect still_to_come(tab) == "Kaito Riku Koharu Emma"
}

test "a surprise that turns up after a move goes in by its level" {
  tab = after_calling(["Nana", "Kaito", "Riku"])
  move_row(tab, "A rule for any row", "up")
  tab.click("Walk")
  tap_desk(tab, "Mio")
  tab.click("A surprise")
  tab.type("What will you call it?", "C shapes")
  tab.click("Pictorial")
  tab.click("Add the surprise")
  tab.click("Discuss")
  expect still_to_come(tab) == "Mio Emma Koharu"
}

test "the unobserved are listed with the least often called on first" {
  tab = open_at("Discuss")
  expect tab.texts(css(".quiet div")) == ["Takumi", "Mio", "Itsuki", "Akari"]
  expect tab.is_visible("4 pupils can't be proposed until you've seen their work.")
}

test "each step is as high as its method is general, and the next one is marked" {
  tab = open_at("Discuss")
  heights = [1, 2, 3, 4, 5, 6].map(step => drawn_at(tab, css(".staircase li:nth-child({step})")))
  expect heights.join(" ") == "0 1 2 2 2 3"
  expect tab.texts(css(".staircase [aria-current] strong")) == ["Nana"]
}

test "a pupil who has presented, or is excused, isn't among the teacher's choices" {
  tab = open_tab("/")
  observe(tab, "Hina", "A rule for any row")
  tab.click("Discuss")
  excuse(tab, "Emma", "A rule for any row")
  tab.click("Presenter of A rule for any row: Ren")
  expect tab.texts(css("[role=menuitemradio]")) == ["Ren Called on 7 times", "The teacher"]
}

test "the teacher can take a turn, and it's recorded as theirs" {
  tab = open_at("Discuss")
  tab.click("Presenter of Draw and count: Nana")
  tab.click("The teacher")
  expect still_to_come(tab) == "Teacher Kaito Riku Koharu Emma"
  expect tab.texts(css(".reason p"))[0] == "You chose to show it yourself."
  tab.click("Show it yourself")
  tab.click("Walk")
  expect newest_entry(tab).starts_with("15:30 | The teacher showed “Draw and count”")
}

fn after_excusing_emma() -> BrowserTab {
  tab = open_at("Discuss")
  excuse(tab, "Emma", "A rule for any row")
  tab
}

test "going back to the page's proposal keeps an excuse, which its own button ends" {
  tab = after_excusing_emma()
  expect not tab.is_visible(go_back)
  tab.click("Leave out Tops, bottoms, uprights")
  expect still_to_come(tab) == "Nana Kaito Riku Ren"
  tab.click(go_back)
  expect still_to_come(tab) == "Nana Kaito Riku Koharu Ren"
  expect tab.texts(css(".left-out div")) == ["Emma Excused today"] and not tab.is_visible(go_back)
  tab.click("Bring back Emma")
  expect still_to_come(tab) == "Nana Kaito Riku Koharu Emma"
}

test "going back drops an order and a pick, and Undo then takes back each step" {
  tab = after_excusing_emma()
  move_row(tab, "A rule for any row", "up")
  expect still_to_come(tab) == "Nana Kaito Riku Ren Koharu"
  tab.click(go_back)
  tab.click("Presenter of Draw and count: Nana")
  tab.click("The teacher")
  tab.click(go_back)
  expect still_to_come(tab) == "Nana Kaito Riku Koharu Ren"
  for _ in 0..4 {
    tab.click("Undo")
    expect tab.is_visible("Bring back Emma")
  }

  tab.click("Undo")
  expect still_to_come(tab) == "Nana Kaito Riku Koharu Emma"
}

test "an excuse outlasts a reload, but not a cleared journal, and the next lesson has none" {
  tab = after_excusing_emma()
  tab.reload()
  start_lesson(tab, "Next", [keep_class, keep_plan])
  tab.click("Discuss")
  expect not tab.is_visible("Bring back Emma")
  choose(tab, example_title)
  expect tab.is_visible("Bring back Emma")
  clear_the_journal(tab)
  expect not tab.is_visible("Bring back Emma")
}

test "an erased presentation is next again, and Undo takes that back in one step" {
  tab = after_calling(["Nana", "Kaito", "Riku"])
  move_row(tab, "A rule for any row", "up")
  erase_turn(tab, "Riku")
  expect still_to_come(tab) == "Riku Emma Koharu"
  tab.click("Undo")
  expect presenters(tab) == "Hina Nana Kaito Riku Emma Koharu"
  expect still_to_come(tab) == "Emma Koharu"
}

test "presentations that are erased one after another come back in their order" {
  tab = after_calling(["Nana", "Kaito"])
  move_row(tab, "Tops, bottoms, uprights", "up")
  erase_turn(tab, "Kaito")
  expect still_to_come(tab) == "Kaito Koharu Riku Emma"
  erase_turn(tab, "Nana")
  expect still_to_come(tab) == "Nana Kaito Koharu Riku Emma"
}

// Kaito and Nana could each show either of two methods, and Hina could show one of those too.
fn after_six_sightings() -> BrowserTab {
  tab = open_tab("/")
  clear_the_journal(tab)
  for (name, first, second) in [
    ("Hina", "Build it with sticks", "Draw and count"),
    ("Kaito", "Draw and count", "Make a table"),
    ("Nana", "Draw and count", "Make a table"),
  ] {
    for method in [first, second] { observe(tab, name, method) }
  }

  tab.click("Discuss")
  tab
}

test "calling up the next pupil leaves the others their methods, and makes no pick" {
  tab = after_six_sightings()
  methods: List<Text> = ["Build it with sticks", "Draw and count", "Make a table"]
  expect tab.texts(css(".turn strong")) == methods
  expect still_to_come(tab) == "Hina Nana Kaito" or still_to_come(tab) == "Hina Kaito Nana"
  names = tab.texts(css(".turn .presenter"))
  for called in 1..=2 {
    call_up(tab, names[called - 1])
    for is_reloaded in [false, true] {
      if is_reloaded {
        tab.reload()
        tab.click("Discuss")
      }

      expect tab.texts(css(".turn .presenter")) == names[called..]
      expect tab.texts(css(".turn strong")) == methods[called..]
      expect not tab.is_visible(go_back)
    }
  }
}

test "Undo brings back the first proposal, and a method that's seen after a call still joins" {
  tab = after_six_sightings()
  at_first = still_to_come(tab)
  call_up(tab, "Hina")
  tab.click("Undo")
  expect still_to_come(tab) == at_first
  call_up(tab, "Hina")
  tab.click("Walk")
  observe(tab, "Mio", "Four, then threes")
  tab.click("Discuss")
  expect "Hina {still_to_come(tab)}" == "{at_first} Mio"
  expect tab.texts(css(".turn strong")) == ["Draw and count", "Make a table", "Four, then threes"]
}

test "calling each of the example's presenters leaves the rest as they were" {
  tab = open_at("Discuss")
  names: List<Text> = ["Nana", "Kaito", "Riku", "Koharu", "Emma"]
  methods = tab.texts(css(".turn strong"))
  for at, name in names {
    expect tab.texts(css(".turn .presenter")) == names[at..]
    expect tab.texts(css(".turn strong")) == methods[at..]
    call_up(tab, name)
  }
}
