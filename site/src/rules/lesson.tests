import ./samples { journal_of, method, room_of, uses }

fn sample() -> Lesson {
  Lesson {
    title: "Sample",
    room: room_of(["Ann", "Bo", "Cy"]),
    ladder: Ladder.of([method(0, :concrete), method(1, :general, needs: [0]), method(2, :general)]),
    journal: journal_of([uses(0, 0), uses(1, 1)]),
  }
}

test "only the next turn can be presented, and only once" {
  var lesson = sample()
  turns = lesson.proposal()
  for step in [1, 0, 0] { lesson.present(Clock.now(), turns[step]) }
  expect lesson.journal.entries[2..].map(entry => entry.event)
    == [:presentation(MethodId(0), PupilId(0))]
  expect lesson.room_afterward().pupils.map(pupil => pupil.earlier_turns) == [1, 0, 0]
}

test "presentations are taken back from the end" {
  var lesson = sample()
  for turn in lesson.proposal() { lesson.present(Clock.now(), turn) }
  expect lesson.journal.entries.map(entry => lesson.can_erase(entry)) == [true, true, false, true]
}

test "what the journal mentions can't be removed, and what's removed leaves no wish behind" {
  var lesson = sample()
  lesson.wishes = Wishes { order: [MethodId(2)], skipped: [MethodId(2)], excused: [PupilId(2)] }
  for id in [u16(1), 2] {
    lesson.remove_pupil(PupilId(id))
    lesson.remove_method(MethodId(id))
  }

  expect lesson.room.pupils.size == 2 and lesson.ladder.methods.size == 2
  expect lesson.wishes == Wishes {} and lesson.is_whole()
}

test "a journal that speaks of strangers isn't whole" {
  expect not Lesson { ..sample(), journal: journal_of([uses(9, 0)]) }.is_whole()
  expect not Lesson { ..sample(), journal: journal_of([uses(0, 9)]) }.is_whole()
}

type Few = u16 where it < 3

type Step =
  | see(pupil: Few, method: Few)
  | pick(pupil: Few, method: Few)
  | skip(Few)
  | prefer(Few)
  | call_up

fn take_step(edit lesson: Lesson, step: Step) {
  match step {
    :see(pupil, used) => lesson.observe(Clock.now(), PupilId(pupil), :using(MethodId(used)), "")
    :pick(pupil, used) => lesson.wishes.pick(MethodId(used), PupilId(pupil))
    :skip(id) => lesson.wishes.skipped = [MethodId(id)]
    :prefer(id) => lesson.wishes.order.insert(0, MethodId(id))
    :call_up => if lesson.proposal().first() is some(turn) { lesson.present(Clock.now(), turn) }
  }
}

test "the discussion that takes place keeps the rules, however often it's replanned" (
  steps: List<Step>,
) {
  var lesson = sample()
  for step in steps + [:call_up, :call_up, :call_up] { take_step(edit lesson, step) }
  expect lesson.proposal().is_empty()

  events = lesson.journal.entries.map(entry => entry.event)
  var heard = List<MethodId>(), called = List<PupilId>()
  for turn in lesson.presented() {
    expect turn.method.needs.all(need => heard.has(need)) and not heard.has(turn.method.id)
    heard.push(turn.method.id)
    pupil = turn.pupil else continue
    expect events.has(:seen(pupil.id, :using(turn.method.id))) and not called.has(pupil.id)
    called.push(pupil.id)
  }
}
