// What the page proposes by itself, and whom it has yet to see.
import test_tabs { css, open_tab }
import ../steps {
  after_six_sightings, clear_the_journal, drawn_at, observe, open_at, presenters, still_to_come,
}

with test_tabs

test "the proposal climbs, and goes to those least often called on" {
  tab = open_at("Discuss")
  expect presenters(tab) == "Hina Nana Kaito Riku Koharu Emma"
  expect tab.texts(css(".staircase small")).join(" ")
    == "✓ Presented Pictorial Numerical Numerical Numerical General"
  expect tab.texts(css(".turn strong")) == [
    "Draw and count",
    "Make a table",
    "Four, then threes",
    "Tops, bottoms, uprights",
    "A rule for any row",
  ]
  expect tab.texts(css(".reason p")) == [
    "Seen at 6:30. Never called on.",
    "Seen at 6:05. Never called on.",
    "Seen at 15:05. Called on once.",
    "Seen at 7:10. Called on once.",
    "Seen at 11:45. Called on 2 times.",
  ]
}

test "each step is as high as its method is general, and the next one is marked" {
  tab = open_at("Discuss")
  heights = [1, 2, 3, 4, 5, 6].map(step => drawn_at(tab, css(".staircase li:nth-child({step})")))
  expect heights.join(" ") == "0 1 2 2 2 3"
  expect tab.texts(css(".staircase [aria-current] strong")) == ["Nana"]
}

test "new sightings change the proposal, but nobody gets a second turn" {
  tab = open_tab("/")
  observe(tab, "Hina", "A rule for any row")
  observe(tab, "Mio", "Four, then threes")
  observe(tab, "Nana", "Stuck")
  tab.click("Discuss")
  expect presenters(tab) == "Hina Nana Kaito Mio Koharu Emma"
  expect tab.is_visible("Seen at 6:30, and has since changed. Never called on.")
}

test "of two equally good pairings, the pupil who's least called on gets their latest method" {
  tab = after_six_sightings()
  methods: List<Text> = ["Build it with sticks", "Draw and count", "Make a table"]
  expect still_to_come(tab) == "Hina Nana Kaito" and tab.texts(css(".turn strong")) == methods
  for button in ["Plan", "Kaito's desk"] { tab.click(button) }
  tab.type("Times called on before this lesson", "1")
  for button in ["Save", "Discuss"] { tab.click(button) }
  expect still_to_come(tab) == "Hina Kaito Nana" and tab.texts(css(".turn strong")) == methods
}

test "the unobserved are listed with the least often called on first" {
  tab = open_at("Discuss")
  expect tab.texts(css(".quiet div")) == ["Takumi", "Mio", "Itsuki", "Akari"]
  expect tab.is_visible("4 pupils can't be proposed until you've seen their work.")
}

test "with nobody seen, five pupils are worth a lap, and every method is left out as unseen" {
  tab = open_tab("/")
  clear_the_journal(tab)
  tab.click("Discuss")
  expect tab.is_visible("23 pupils can't be proposed until you've seen their work.")
  expect tab.texts(css(".quiet div")) == ["Hina", "Kaito", "Nana", "Takumi", "Mio"]
  expect tab.texts(css(".left-out div")) == [
    "Build it with sticks Nobody was seen using it",
    "Draw and count Nobody was seen using it",
    "Make a table Nobody was seen using it",
    "Four, then threes Nobody was seen using it",
    "Tops, bottoms, uprights Nobody was seen using it",
    "A rule for any row Nobody was seen using it",
  ]
}
