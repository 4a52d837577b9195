import test_tabs { css, open_tab }

with test_tabs

test "a first visit shows the example, with the unobserved apart from the stuck and the absent" {
  tab = open_tab("/")
  expect tab.texts(css(".tally .name")) == [
    "Build it with sticks",
    "Draw and count",
    "Make a table",
    "Four, then threes",
    "Tops, bottoms, uprights",
    "A rule for any row",
    "Stuck",
    "Not yet observed",
  ]
  expect tab.texts(css(".tally b")) == ["2", "5", "4", "3", "2", "2", "1", "4"]
  expect tab.texts(css(".coverage")) == ["19 of 23 observed"]
  for desk in ["Aoi: Make a table", "Leo: Stuck", "Mio: Not yet observed", "Kenta: Absent"] {
    expect tab.is_visible(desk)
  }
}
