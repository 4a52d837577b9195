import test_tabs { BrowserTab, css, open_tab, wait }
import ../steps { newest_entry, observe }

with test_tabs

fn presenters(tab: BrowserTab) -> Text { tab.texts(css(".staircase strong")).join(" ") }

test "the proposal climbs, and goes to those least often called on" {
  tab = open_tab("/")
  tab.click("Discuss")
  expect presenters(tab) == "Hina Nana Kaito Riku Koharu Emma"
  expect tab.texts(css(".staircase small")).join(" ")
    == "✓ Presented Pictorial Numerical Numerical Numerical General"
  expect tab.texts(css(".turn strong")) == [
    "Draw and count",
    "Make a table",
    "Four, then threes",
    "Tops, bottoms, uprights",
    "A rule for any row",
  ]
  expect tab.texts(css(".reason p")) == [
    "Seen at 6:30. Never called on.",
    "Seen at 6:05. Never called on.",
    "Seen at 15:05. Called on once.",
    "Seen at 7:10. Called on once.",
    "Seen at 11:45. Called on 2 times.",
  ]
}

test "new sightings change the proposal, but nobody gets a second turn" {
  tab = open_tab("/")
  observe(tab, "Hina", "A rule for any row")
  observe(tab, "Mio", "Four, then threes")
  observe(tab, "Nana", "Stuck")
  tab.click("Discuss")
  expect presenters(tab) == "Hina Nana Kaito Mio Koharu Emma"
  expect tab.is_visible("Seen at 6:30, and has since changed. Never called on.")
}

test "a double tap calls up one pupil, and the discussion runs to its end" {
  tab = open_tab("/")
  tab.click("Discuss")
  tab.double_click("Call Nana to the board")
  for name in ["Kaito", "Riku", "Koharu", "Emma"] {
    wait(1m)
    tab.click("Call {name} to the board")
  }

  expect tab.count(css(".turn")) == 0 and tab.count(css(".staircase .done")) == 6
  tab.click("Walk")
  expect newest_entry(tab).starts_with("19:30 | Emma presented “A rule for any row”")
}
