import ../acts { call_up, expect_move }
import ../samples { letters, level_lesson, method, small_lesson }

fn erase_last(edit lesson: Lesson) {
  if lesson.journal.entries.last() is some(entry) { lesson.erase(entry) }
}

test "presentations are taken back from the end" {
  var lesson = small_lesson()
  for turn in lesson.proposal() { lesson.present(Clock.now(), turn) }
  expect lesson.journal.entries.map(entry => lesson.can_erase(entry)) == [true, true, false, true]
}

test "an entry that's gone can't be erased again, though a presentation now has its id" {
  var lesson = small_lesson()
  lesson.hint(Clock.now(), [], "")
  hint = copy lesson.journal.entries[2]
  lesson.erase(hint)
  for turn in lesson.proposal() { lesson.present(Clock.now(), turn) }
  expect lesson.journal.entries[2].id == hint.id
  lesson.erase(hint)
  expect lesson.presented().map(turn => turn.method.id.letter()) == ["A", "B"]
}

test "with no order set, an erased presentation goes back in by its level" {
  var lesson = level_lesson(2)
  call_up(edit lesson)
  presentation = copy lesson.journal.entries[2]
  lesson.observe(Clock.now(), PupilId(1), :using(lesson.add_surprise("New", :concrete)), "")
  lesson.erase(presentation)
  expect letters(lesson.agenda()) == "CAB" and lesson.wishes == Wishes {}
}

test "a presentation that's erased after a move goes back to the top" {
  var lesson = small_lesson()
  lesson.observe(Clock.now(), PupilId(2), :using(lesson.add_surprise("New", :concrete)), "")
  call_up(edit lesson)
  expect_move(edit lesson, 1, 0)
  expect letters(lesson.agenda()) == "BD"
  lesson.erase(copy lesson.journal.entries[3])
  expect letters(lesson.agenda()) == "ABD"
}

test "an erased presentation goes ahead of a surprise that turned up since the move" {
  var lesson = level_lesson(3)
  expect_move(edit lesson, 2, 0)
  call_up(edit lesson)
  presentation = copy lesson.journal.entries[3]
  lesson.observe(Clock.now(), PupilId(1), :using(lesson.add_surprise("New", :concrete)), "")
  expect letters(lesson.agenda()) == "DAB"
  lesson.erase(presentation)
  expect letters(lesson.agenda()) == "CDAB"
}

test "a method that's left out keeps its place while a presentation is erased" {
  var lesson = level_lesson(5)
  call_up(edit lesson)
  expect_move(edit lesson, 3, 1)
  lesson.wishes.skipped = [MethodId(4), MethodId(2)]
  erase_last(edit lesson)
  expect letters(lesson.agenda()) == "ABD"
  lesson.wishes.skipped.clear()
  expect letters(lesson.agenda()) == "ABECD"
}

test "an erased presentation waits for a new prerequisite, and so does what builds on it" {
  var lesson = level_lesson(5)
  lesson.ladder = lesson.ladder.including(method(1, :numerical, needs: [0]))
  call_up(edit lesson)
  expect_move(edit lesson, 3, 0)
  expect letters(lesson.agenda()) == "EBCD"
  lesson.ladder = lesson.ladder.including(method(0, :numerical, needs: [2]))
  erase_last(edit lesson)
  expect letters(lesson.agenda()) == "ECABD"
}
