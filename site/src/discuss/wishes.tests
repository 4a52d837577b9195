// Picking and excusing presenters, leaving methods out, and going back to the page's proposal.
import test_tabs { BrowserTab, css, open_tab }
import ../steps {
  choose, clear_the_journal, example_title, excuse, go_back, keep_class, keep_plan, move_row,
  newest_entry, observe, open_at, presenters, start_lesson, still_to_come,
}

with test_tabs

// Picks

test "the teacher can choose only among those who were seen using the method" {
  tab = open_at("Discuss")
  tab.click("Presenter of A rule for any row: Emma")
  expect tab.texts(css("[role=menuitemradio]"))
    == ["Emma Called on 2 times", "Ren Called on 7 times", "The teacher"]
  tab.click("Ren Called on 7 times")
  expect presenters(tab) == "Hina Nana Kaito Riku Koharu Ren"
  tab.click("Presenter of Four, then threes: Riku")
  tab.click("Ren Called on 7 times")
  expect presenters(tab) == "Hina Nana Kaito Ren Koharu Emma"
  tab.click(go_back)
  expect presenters(tab) == "Hina Nana Kaito Riku Koharu Emma"
}

test "a pupil who has presented, or is excused, isn't among the teacher's choices" {
  tab = open_tab("/")
  observe(tab, "Hina", "A rule for any row")
  tab.click("Discuss")
  excuse(tab, "Emma", "A rule for any row")
  tab.click("Presenter of A rule for any row: Ren")
  expect tab.texts(css("[role=menuitemradio]")) == ["Ren Called on 7 times", "The teacher"]
}

test "the teacher can take a turn, and it's recorded as theirs" {
  tab = open_at("Discuss")
  tab.click("Presenter of Draw and count: Nana")
  tab.click("The teacher")
  expect still_to_come(tab) == "Teacher Kaito Riku Koharu Emma"
  expect tab.texts(css(".reason p"))[0] == "You chose to show it yourself."
  tab.click("Show it yourself")
  tab.click("Walk")
  expect newest_entry(tab).starts_with("15:30 | The teacher showed “Draw and count”")
}

// Excuses

fn after_excusing_emma() -> BrowserTab {
  tab = open_at("Discuss")
  excuse(tab, "Emma", "A rule for any row")
  tab
}

test "an excused pupil gives way to the next, and at last to the teacher" {
  tab = open_at("Discuss")
  for name in ["Emma", "Ren"] { excuse(tab, name, "A rule for any row") }
  expect presenters(tab).ends_with("Teacher")
    and tab.is_visible("Nobody who used it is free to present.")
  tab.click("Bring back Ren")
  expect presenters(tab).ends_with("Ren")
}

test "an excuse outlasts a reload, but not a cleared journal, and the next lesson has none" {
  tab = after_excusing_emma()
  tab.reload()
  start_lesson(tab, "Next", [keep_class, keep_plan])
  tab.click("Discuss")
  expect not tab.is_visible("Bring back Emma")
  choose(tab, example_title)
  expect tab.is_visible("Bring back Emma")
  clear_the_journal(tab)
  expect not tab.is_visible("Bring back Emma")
}

// Leaving out

test "leaving out a method holds back what builds on it, and says so" {
  tab = open_at("Discuss")
  tab.click("Leave out Make a table")
  expect presenters(tab) == "Hina Nana Riku Koharu"
  expect tab.texts(css(".left-out div"))
    == ["Make a table You left it out", "A rule for any row Builds on one that you left out"]
  tab.click("Bring back Make a table")
  expect presenters(tab) == "Hina Nana Kaito Riku Koharu Emma"
}

test "the keys undo and redo leaving a method out" {
  tab = open_at("Discuss")
  tab.click("Leave out Make a table")
  tab.press("ctrl+z")
  expect still_to_come(tab) == "Nana Kaito Riku Koharu Emma"
  tab.press("ctrl+shift+z")
  expect still_to_come(tab) == "Nana Riku Koharu"
}

// Going back

test "going back to the page's proposal keeps an excuse, which its own button ends" {
  tab = after_excusing_emma()
  expect not tab.is_visible(go_back)
  tab.click("Leave out Tops, bottoms, uprights")
  expect still_to_come(tab) == "Nana Kaito Riku Ren"
  tab.click(go_back)
  expect still_to_come(tab) == "Nana Kaito Riku Koharu Ren"
  expect tab.texts(css(".left-out div")) == ["Emma Excused today"] and not tab.is_visible(go_back)
  tab.click("Bring back Emma")
  expect still_to_come(tab) == "Nana Kaito Riku Koharu Emma"
}

test "going back drops an order and a pick, and Undo then takes back each step" {
  tab = after_excusing_emma()
  move_row(tab, "A rule for any row", "up")
  expect still_to_come(tab) == "Nana Kaito Riku Ren Koharu"
  tab.click(go_back)
  tab.click("Presenter of Draw and count: Nana")
  tab.click("The teacher")
  tab.click(go_back)
  expect still_to_come(tab) == "Nana Kaito Riku Koharu Ren"
  for _ in 0..4 {
    tab.click("Undo")
    expect tab.is_visible("Bring back Emma")
  }

  tab.click("Undo")
  expect still_to_come(tab) == "Nana Kaito Riku Koharu Emma"
}
