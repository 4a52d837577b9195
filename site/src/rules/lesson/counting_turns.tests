import ../acts { call_up }
import ../samples { journal_of, lesson_of, small_lesson, turns_of }

// A lesson whose pupils have these names and earlier turns.
fn with_turns(class: [(Text, u16)]) -> Lesson {
  var lesson = lesson_of(class.map(it => it.0[..]))
  lesson.room = lesson.room.with_turns(class.map(it => it.1))
  lesson
}

test "turns are counted by exact names, up or down, wherever the pupils sit" {
  var today = with_turns([("Ann", 65535), ("Bo", 1), ("Cy", 2), ("Di", 3), ("Di", 4), ("Ed", 5)])
  today.journal =
    journal_of([:presentation(MethodId(0), PupilId(0)), :presentation(MethodId(1), PupilId(1))])
  today.room.update(PupilId(1), "Bo", 1, true)

  var tomorrow =
    with_turns([("Bo", 9), ("Ann", 9), ("cy", 9), ("Di", 9), ("Ed", 8), ("Ed", 7), ("Flo", 9)])
  unmatched = tomorrow.count_turns_from(today)
  expect turns_of(tomorrow) == [2, 65535, 9, 9, 8, 7, 9]
  expect unmatched.map(pupil => pupil.name) == ["cy", "Di", "Ed", "Ed", "Flo"]
}

test "counting turns leaves an absence alone, and doesn't add this lesson's own turns" {
  var tomorrow = small_lesson()
  call_up(edit tomorrow)
  tomorrow.room.update(PupilId(1), "Bo", 0, true)
  before = copy tomorrow
  expect tomorrow.count_turns_from(small_lesson()).is_empty() and tomorrow == before
  expect tomorrow.count_turns_from(lesson_of([])).size == 3 and tomorrow == before
}
