import ../acts { expect_move }
import ../samples { letters, level_lesson, method, small_lesson, turns_of, uses }

fn volunteer(edit lesson: Lesson, pupil: Int, used: u16, now: Moment? = none) -> Bool {
  chosen = lesson.ladder.get(MethodId(used)) else panic("the ladder has no such method")
  lesson.call_volunteer(now else Clock.now(), copy lesson.room.pupils[pupil], chosen)
}

test "a volunteer can't go ahead of a prerequisite, or go twice, and a refusal changes nothing" {
  var lesson = small_lesson()
  expect not volunteer(edit lesson, 1, 1) and lesson == small_lesson()
  expect volunteer(edit lesson, 2, 0)
  called = copy lesson
  expect not volunteer(edit lesson, 2, 1) and not volunteer(edit lesson, 0, 0) and lesson == called
  expect volunteer(edit lesson, 1, 1)
}

test "a volunteer is refused once the chosen pupil's or method's id has gone to another" {
  var lesson = small_lesson()
  (cy, drawing) = (copy lesson.room.pupils[2], copy lesson.ladder.methods[0])
  lesson.remove_pupil(cy.id)
  _ = lesson.room.add("Jo")
  before = copy lesson
  expect lesson.room.pupils[2].id == cy.id
  expect not lesson.call_volunteer(Clock.now(), cy, drawing)
  expect not lesson.call_volunteer(Clock.now(), before.room.pupils[0], Method {
    ..drawing,
    name: "Old",
  })

  expect lesson == before
}

test "a volunteer's sighting is in the same second, however the clock stands" {
  elapsed = each(-5s, 0s, 999ms, 61999ms, 30m, 24h)
  var lesson = small_lesson()
  start = Clock.now()
  lesson.stopwatch = Stopwatch { reading: 100, running_since: start }
  expect volunteer(edit lesson, 2, 0, now: start + elapsed)
  time = u32(100 + (elapsed.ms() / 1000).clamp(0, 1800))
  expect lesson.journal.entries[2..].map(it => (it.at, it.event))
    == [(time, uses(2, 0)), (time, :presentation(MethodId(0), PupilId(2)))]
}

test "a method that was waiting for the volunteer's doesn't jump ahead of the others" {
  var lesson = level_lesson(3)
  expect_move(edit lesson, 1, 0)
  lesson.ladder = lesson.ladder.including(method(1, :numerical, needs: [2]))
  expect letters(lesson.agenda()) == "ACB"
  expect volunteer(edit lesson, 1, 2) and letters(lesson.agenda()) == "AB"
}

test "a method that's left out keeps its place while a volunteer is called" {
  var lesson = level_lesson(4)
  expect_move(edit lesson, 3, 1)
  lesson.wishes.skipped = [MethodId(3)]
  expect volunteer(edit lesson, 1, 2)
  lesson.wishes.skipped.clear()
  expect letters(lesson.agenda()) == "ADB"
}

test "the pupil who gave way is free for another method, even if they'd been picked" {
  var lesson = level_lesson(2)
  lesson.wishes.pick(MethodId(0), PupilId(0))
  expect volunteer(edit lesson, 1, 0)
  expect lesson.proposal().map(turn => turn.pupil?.name else "") == ["Ann"]
  expect turns_of(lesson.sequel("Next", true, false)) == [0, 1, 0]
}
