// Moving a turn, with the keys or by dragging.
import test_tabs { BrowserTab, wait }
import ../steps { after_calling, call_up, move_row, open_at, presenters, still_to_come, tap_desk }

with test_tabs

fn drag_row(tab: BrowserTab, name: Str, onto: Str) {
  tab.drag("Move {name}", "Move {onto}")
  wait(1s)
}

test "a turn can be moved, but not ahead of its prerequisite" {
  tab = open_at("Discuss")
  move_row(tab, "A rule for any row", "up")
  expect presenters(tab) == "Hina Nana Kaito Riku Emma Koharu"
  move_row(tab, "A rule for any row", "up")
  expect presenters(tab) == "Hina Nana Kaito Riku Emma Koharu"
  expect tab.is_visible(
    "“A rule for any row” builds on “Four, then threes”, so it has to come later."
  )
}

test "a turn moves up once its prerequisites have been presented, and stays after a reload" {
  tab = after_calling(["Nana", "Kaito", "Riku"])
  move_row(tab, "A rule for any row", "up")
  for is_reloaded in [false, true] {
    if is_reloaded {
      tab.reload()
      tab.click("Discuss")
    }

    expect still_to_come(tab) == "Emma Koharu"
    expect tab.is_visible("Call Emma to the board")
    expect presenters(tab) == "Hina Nana Kaito Riku Emma Koharu"
  }
}

test "a moved turn keeps its place as presenters are called up" {
  tab = after_calling(["Nana", "Kaito"])
  move_row(tab, "A rule for any row", "up")
  expect still_to_come(tab) == "Riku Emma Koharu"
  call_up(tab, "Riku")
  expect still_to_come(tab) == "Emma Koharu"
}

test "a turn is dragged past several others, and Undo takes back that one move" {
  tab = after_calling(["Nana", "Kaito"])
  drag_row(tab, "Tops, bottoms, uprights", "Four, then threes")
  expect still_to_come(tab) == "Koharu Riku Emma"
  drag_row(tab, "Tops, bottoms, uprights", "A rule for any row")
  expect still_to_come(tab) == "Riku Emma Koharu"
  tab.click("Undo")
  expect still_to_come(tab) == "Koharu Riku Emma"
}

test "a drag above a prerequisite that's still to come is refused, and leaves nothing to undo" {
  tab = after_calling(["Nana", "Kaito"])
  drag_row(tab, "A rule for any row", "Four, then threes")
  expect tab.is_visible(
    "“A rule for any row” builds on “Four, then threes”, so it has to come later."
  )
  expect still_to_come(tab) == "Riku Koharu Emma"
  tab.click("Undo")
  expect still_to_come(tab) == "Kaito Riku Koharu Emma"
}

test "a surprise that turns up after a move goes in by its level" {
  tab = after_calling(["Nana", "Kaito", "Riku"])
  move_row(tab, "A rule for any row", "up")
  tab.click("Walk")
  tap_desk(tab, "Mio")
  tab.click("A surprise")
  tab.type("What will you call it?", "C shapes")
  tab.click("Pictorial")
  tab.click("Add the surprise")
  tab.click("Discuss")
  expect still_to_come(tab) == "Mio Emma Koharu"
}
