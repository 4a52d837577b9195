// What's been typed or chosen, but not yet recorded.
import test_tabs { BrowserTab, css, open_tab, role, wait }
import ./lesson_files { download_lesson }
import ./steps {
  choose, clear_the_journal, entry_count, example_title, keep_class, mark_absent, names_field,
  newest_entry, observe, remove_pupil, rename_pupil, start_lesson, tap_desk,
}

with test_tabs

fn chosen(tab: BrowserTab) -> List<Text> { tab.texts(css(".desk[aria-pressed=true] strong")) }

fn begin(tab: BrowserTab, kind: Str, names: [Str]) {
  tab.click("Walk")
  tab.click(kind)
  for name in names { tap_desk(tab, name) }
  tab.type("What was said", "Try three squares first")
}

fn type_names(tab: BrowserTab) {
  tab.click("Plan")
  tab.type(names_field, "Jo\nSam")
}

fn expect_no_drafts(tab: BrowserTab) {
  tab.click("Plan")
  expect tab.value(names_field) == ""
  tab.click("Walk")
  tab.click("Hint")
  expect tab.value("What was said") == "" and chosen(tab).is_empty()
  tab.click("Cancel")
}

test "a hint and a list of names outlast a visit to another screen" {
  tab = open_tab("/")
  entries = entry_count(tab)
  begin(tab, "Hint", ["Leo"])
  for stage in ["Discuss", "Walk"] { tab.click(stage) }
  expect tab.value("What was said") == "Try three squares first" and chosen(tab) == ["Leo"]
  tab.click("Record the hint")
  expect newest_entry(tab) == "15:30 | Hint to Leo | Try three squares first"
  expect entry_count(tab) == entries + 1
  expect_no_drafts(tab)

  type_names(tab)
  for stage in ["Walk", "Plan"] { tab.click(stage) }
  expect tab.value(names_field) == "Jo\nSam"
  start_lesson(tab, "Next", [])
  expect tab.value(names_field) == ""
}

test "a conversation outlasts every screen, and another tab's save" {
  (tab, other) = (open_tab("/"), open_tab("/"))
  begin(tab, "Conversation", ["Mio", "Leo"])
  for stage in ["Plan", "Discuss", "Replay"] { tab.click(stage) }
  observe(other, "Akari", "Stuck")
  tab.click("Walk")
  tab.click("Record the conversation")
  expect newest_entry(tab) == "15:30 | Mio and Leo talked | Try three squares first"
}

test "Cancel and Escape discard a hint or a conversation without asking" {
  tab = open_tab("/")
  for kind in ["Hint", "Conversation"] {
    for is_escaped in [false, true] {
      begin(tab, kind, ["Mio", "Leo"])
      for stage in ["Discuss", "Walk"] { tab.click(stage) }
      if is_escaped { tab.press("escape") } else { tab.click("Cancel") }
      expect tab.count(css("dialog")) == 0 and tab.is_disabled("Undo")
      expect_no_drafts(tab)
    }
  }
}

test "Escape discards a conversation or a hint just after a pupil is tapped" {
  tab = open_tab("/")
  tab.click("Conversation")
  for name in ["Leo", "Mio"] { tap_desk(tab, name) }
  expect tab.is_visible("Leo and Mio talked")
  tab.press("escape")
  expect not tab.is_visible("Cancel") and entry_count(tab) == 37
  tap_desk(tab, "Akari")
  expect tab.is_visible("What is Akari trying?")
  for button in ["Close", "Hint"] { tab.click(button) }
  tap_desk(tab, "Leo")
  tab.press("escape")
  expect not tab.is_visible("Cancel")
  expect_no_drafts(tab)
}

test "Escape leaves a hint alone if it closes the menu, or is pressed on another screen" {
  tab = open_tab("/")
  tab.click("Hint")
  tap_desk(tab, "Leo")
  tab.click("Lessons")
  expect tab.is_visible(role(:menu))
  tab.press("escape")
  expect not tab.is_visible(role(:menu)) and tab.is_visible("Hint to Leo")
  for stage in ["Plan", "Discuss", "Replay"] {
    tab.click(stage)
    tab.press("escape")
    tab.click("Walk")
    expect tab.is_visible("Hint to Leo")
  }
}

// Some of these take the focus, some drop it, and after an erasure a tooltip is showing.
test "wherever on Walk the last tap was, Escape does what Cancel does" {
  set_time_limit(120s)
  tab = open_tab("/")
  for at, place in [
    "Aoi: Make a table",
    "What was said",
    css(".blackboard"),
    css(".coverage"),
    css("h1"),
    "Walk",
    "Erase 15:30 Aoi: Make a table",
    "Undo",
    "Start the clock",
  ] {
    begin(tab, if at % 2 == 0 { "Hint" } else { "Conversation" }, ["Mio", "Leo"])
    tab.click(place)
    wait(1s)
    entries = tab.texts(css(".journal li"))
    tab.press("escape")
    expect (place, tab.is_visible("Cancel")) == (place, false)
    expect tab.texts(css(".journal li")) == entries
    expect_no_drafts(tab)
  }
}

test "Escape closes just the menu or dialog that's open, even if it's held, and next the draft" {
  set_time_limit(120s)
  tab = open_tab("/")
  openers: List<List<Text>> = [
    ["Lessons"],
    ["Lessons", "New lesson…"],
    ["Lessons", "Open a file…"],
    ["Lessons", "Observers…"],
    ["Lessons", "Clear the journal and clock…"],
    ["Visit Mio"],
  ]
  for buttons in openers {
    begin(tab, "Hint", ["Leo"])
    for button in buttons { tab.click(button) }
    expect tab.count(css("dialog, [role=menu]")) == 1
    tab.key_down("escape")
    wait(1s)
    tab.key_repeat("escape")
    tab.key_up("escape")
    expect tab.count(css("dialog, [role=menu]")) == 0
    expect tab.value("What was said") == "Try three squares first" and chosen(tab) == ["Leo"]
    tab.press("escape")
    expect not tab.is_visible("Cancel")
  }
}

test "drafts aren't in a download, and a reload or a change of lesson drops them" {
  tab = open_tab("/")
  untouched = download_lesson(tab).text()
  for is_reloaded in [true, false] {
    begin(tab, "Hint", ["Leo"])
    type_names(tab)
    expect download_lesson(tab).text() == untouched
    if is_reloaded {
      tab.reload()
    } else {
      start_lesson(tab, "Next", [keep_class])
      expect_no_drafts(tab)
      choose(tab, example_title)
    }

    expect_no_drafts(tab)
  }
}

test "a newcomer doesn't get the hint of a pupil who was removed while it was being noted" {
  tab = open_tab("/")
  begin(tab, "Hint", ["Mio", "Leo"])
  tab.click("Plan")
  remove_pupil(tab, "Mio")
  type_names(tab)
  for button in ["Seat them", "Walk"] { tab.click(button) }
  expect chosen(tab) == ["Leo"]
  tab.click("Record the hint")
  expect tab.is_visible("Hint to Leo")
}

test "a pupil who's marked absent drops out of a hint, and one who's renamed stays in it" {
  tab = open_tab("/")
  begin(tab, "Hint", ["Mio", "Leo"])
  tab.click("Plan")
  mark_absent(tab, "Mio")
  rename_pupil(tab, "Leo", "Leo S.")
  tab.click("Walk")
  expect chosen(tab) == ["Leo S."]
  tab.click("Record the hint")
  expect tab.is_visible("Hint to Leo S.")
}

test "coming back to the walk by the keys doesn't press Cancel" {
  for key in ["enter", "space"] {
    tab = open_tab("/", browser: key)
    begin(tab, "Hint", ["Leo"])
    tab.click("Discuss")
    tab.press_in("Discuss", "left")
    tab.press(key)
    expect tab.value("What was said") == "Try three squares first" and chosen(tab) == ["Leo"]
  }
}

test "clearing the journal or resetting the example keeps the drafts" {
  tab = open_tab("/")
  begin(tab, "Hint", ["Leo"])
  type_names(tab)
  clear_the_journal(tab)
  choose(tab, "Reset the example…")
  tab.click("Delete")
  expect tab.value(names_field) == "Jo\nSam"
  tab.click("Walk")
  expect tab.value("What was said") == "Try three squares first" and chosen(tab) == ["Leo"]
}
