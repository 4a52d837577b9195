import test_tabs { BrowserTab, css, open_tab, wait }
import ../steps { counts }

with test_tabs

fn open_replay() -> BrowserTab {
  tab = open_tab("/")
  tab.click("Replay")
  tab
}

fn played(tab: BrowserTab) -> Text { tab.texts(css(".played")).join("") }

test "the chart and the counts show only what had been seen by then" {
  tab = open_replay()
  tab.type("Time in the lesson", "0")
  expect counts(tab) == "0 0 0 0 0 0 0 23"
  tab.type("Time in the lesson", "170")
  expect played(tab) == "2:50" and counts(tab) == "2 2 0 1 0 0 2 16"
  expect tab.is_visible("Daiki: Stuck") and tab.is_visible("Emma: Not yet observed")
}

test "the river's lowest band rises and falls with the number who are stuck" {
  tab = open_replay()
  outline = tab.attribute(css("path.tone-stuck"), "d") else ""
  expect outline.starts_with(
    "M0 0H0V23H105V22H170V21H250V20H340V21H365V22H410V21H640V20H805V21H880V22H960"
  )
  expect tab.attribute(css(".river svg"), "viewBox") == "0 0 960 23"
  expect tab.texts(css(".axis small")) == ["0:00", "4:00", "8:00", "12:00", "16:00"]
}

test "it plays to the end, starts over from there, and stays put while paused" {
  tab = open_replay()
  tab.type("Time in the lesson", "940")
  tab.click("Play")
  wait(2s)
  expect played(tab) == "16:00" and counts(tab) == "2 5 4 3 2 2 1 4"
  tab.click("Play")
  wait(1s)
  tab.click("Pause")
  wait(5s)
  expect played(tab) == "0:25"
}
