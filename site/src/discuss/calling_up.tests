// Calling pupils to the board in their turn, and erasing a turn afterward.
import test_tabs { css, wait }
import ../steps {
  after_calling, after_six_sightings, call_up, erase_turn, go_back, move_row, newest_entry, observe,
  open_at, presenters, still_to_come,
}

with test_tabs

test "a double tap calls up one pupil, and the discussion runs to its end" {
  tab = open_at("Discuss")
  tab.double_click("Call Nana to the board")
  for name in ["Kaito", "Riku", "Koharu", "Emma"] {
    wait(1m)
    tab.click("Call {name} to the board")
  }

  expect tab.count(css(".turn")) == 0 and tab.count(css(".staircase .done")) == 6
  tab.click("Walk")
  expect newest_entry(tab).starts_with("19:30 | Emma presented “A rule for any row”")
}

test "calling each of the example's presenters leaves the rest as they were" {
  tab = open_at("Discuss")
  names: List<Text> = ["Nana", "Kaito", "Riku", "Koharu", "Emma"]
  methods = tab.texts(css(".turn strong"))
  for at, name in names {
    expect tab.texts(css(".turn .presenter")) == names[at..]
    expect tab.texts(css(".turn strong")) == methods[at..]
    call_up(tab, name)
  }
}

test "calling up the next pupil leaves the others their methods, and makes no pick" {
  tab = after_six_sightings()
  methods: List<Text> = ["Build it with sticks", "Draw and count", "Make a table"]
  expect tab.texts(css(".turn strong")) == methods
  expect still_to_come(tab) == "Hina Nana Kaito" or still_to_come(tab) == "Hina Kaito Nana"
  names = tab.texts(css(".turn .presenter"))
  for called in 1..=2 {
    call_up(tab, names[called - 1])
    for is_reloaded in [false, true] {
      if is_reloaded {
        tab.reload()
        tab.click("Discuss")
      }

      expect tab.texts(css(".turn .presenter")) == names[called..]
      expect tab.texts(css(".turn strong")) == methods[called..]
      expect not tab.is_visible(go_back)
    }
  }
}

test "Undo brings back the first proposal, and a method that's seen after a call still joins" {
  tab = after_six_sightings()
  at_first = still_to_come(tab)
  call_up(tab, "Hina")
  tab.click("Undo")
  expect still_to_come(tab) == at_first
  call_up(tab, "Hina")
  tab.click("Walk")
  observe(tab, "Mio", "Four, then threes")
  tab.click("Discuss")
  expect "Hina {still_to_come(tab)}" == "{at_first} Mio"
  expect tab.texts(css(".turn strong")) == ["Draw and count", "Make a table", "Four, then threes"]
}

test "an erased presentation is next again, and Undo takes that back in one step" {
  tab = after_calling(["Nana", "Kaito", "Riku"])
  move_row(tab, "A rule for any row", "up")
  erase_turn(tab, "Riku")
  expect still_to_come(tab) == "Riku Emma Koharu"
  tab.click("Undo")
  expect presenters(tab) == "Hina Nana Kaito Riku Emma Koharu"
  expect still_to_come(tab) == "Emma Koharu"
}

test "presentations that are erased one after another come back in their order" {
  tab = after_calling(["Nana", "Kaito"])
  move_row(tab, "Tops, bottoms, uprights", "up")
  erase_turn(tab, "Kaito")
  expect still_to_come(tab) == "Kaito Koharu Riku Emma"
  erase_turn(tab, "Nana")
  expect still_to_come(tab) == "Nana Kaito Koharu Riku Emma"
}
