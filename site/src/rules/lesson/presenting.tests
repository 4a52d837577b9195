import ../acts { call_up, expect_move }
import ../samples { journal_of, letters, small_lesson, uses }

test "only the next turn can be presented, and only once" {
  var lesson = small_lesson()
  turns = lesson.proposal()
  for step in [1, 0, 0] { lesson.present(Clock.now(), turns[step]) }
  expect lesson.journal.entries[2..].map(entry => entry.event)
    == [:presentation(MethodId(0), PupilId(0))]
  expect lesson.room_afterward().pupils.map(pupil => pupil.earlier_turns) == [1, 0, 0]
}

test "a surprise that turned up after a move keeps its place as presenters are called up" {
  var lesson = Lesson {
    ..small_lesson(),
    journal: journal_of([uses(0, 0), uses(1, 1), uses(2, 2)]),
  }

  expect_move(edit lesson, 2, 0)
  lesson.observe(Clock.now(), PupilId(0), :using(lesson.add_surprise("New", :pictorial)), "")
  for expected in ["CADB", "ADB", "DB", "B"] {
    expect letters(lesson.agenda()) == expected
    call_up(edit lesson)
  }
}
