import ../samples { journal_of, small_lesson, uses }

test "the next lesson counts a turn for just those whose presentations are on record" {
  var lesson = Lesson {
    ..small_lesson(),
    journal: journal_of([uses(0, 0), uses(1, 1), uses(2, 2)]),
  }

  lesson.wishes.pick(MethodId(1), none)
  for turn in lesson.proposal() { lesson.present(Clock.now(), turn) }
  lesson.erase(copy lesson.journal.entries[5])

  // Ann presented and then went home, the teacher took Bo's turn, and Cy's was erased.
  lesson.room.update(PupilId(0), "Ann", 4, true)
  lesson.room.update(PupilId(1), "Bo", 2, false)
  next = lesson.sequel("Next", true, false)
  expect next.room.pupils.map(it => (it.earlier_turns, it.is_absent))
    == [(5, false), (2, false), (0, false)]
  expect next.sequel("After that", true, true).room == next.room
}
