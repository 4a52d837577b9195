import json
import ./acts { call_up, expect_move }
import ./samples {
  journal_of, lesson_of, letters, level_lesson, method, small_lesson, turns_of, uses,
}

test "only the next turn can be presented, and only once" {
  var lesson = small_lesson()
  turns = lesson.proposal()
  for step in [1, 0, 0] { lesson.present(Clock.now(), turns[step]) }
  expect lesson.journal.entries[2..].map(entry => entry.event)
    == [:presentation(MethodId(0), PupilId(0))]
  expect lesson.room_afterward().pupils.map(pupil => pupil.earlier_turns) == [1, 0, 0]
}

test "the next lesson counts a turn for just those whose presentations are on record" {
  var lesson = Lesson {
    ..small_lesson(),
    journal: journal_of([uses(0, 0), uses(1, 1), uses(2, 2)]),
  }

  lesson.wishes.pick(MethodId(1), none)
  for turn in lesson.proposal() { lesson.present(Clock.now(), turn) }
  lesson.erase(copy lesson.journal.entries[5])

  // Ann presented and then went home, the teacher took Bo's turn, and Cy's was erased.
  lesson.room.update(PupilId(0), "Ann", 4, true)
  lesson.room.update(PupilId(1), "Bo", 2, false)
  next = lesson.sequel("Next", true, false)
  expect next.room.pupils.map(it => (it.earlier_turns, it.is_absent))
    == [(5, false), (2, false), (0, false)]
  expect next.sequel("After that", true, true).room == next.room
}

test "presentations are taken back from the end" {
  var lesson = small_lesson()
  for turn in lesson.proposal() { lesson.present(Clock.now(), turn) }
  expect lesson.journal.entries.map(entry => lesson.can_erase(entry)) == [true, true, false, true]
}

test "an entry that's gone can't be erased again, though a presentation now has its id" {
  var lesson = small_lesson()
  lesson.hint(Clock.now(), [], "")
  hint = copy lesson.journal.entries[2]
  lesson.erase(hint)
  for turn in lesson.proposal() { lesson.present(Clock.now(), turn) }
  expect lesson.journal.entries[2].id == hint.id
  lesson.erase(hint)
  expect lesson.presented().map(turn => turn.method.id.letter()) == ["A", "B"]
}

test "what the journal mentions can't be removed, and what's removed leaves no wish behind" {
  var lesson = small_lesson()
  lesson.wishes = Wishes { order: [MethodId(2)], skipped: [MethodId(2)], excused: [PupilId(2)] }
  for id in [u16(1), 2] {
    lesson.remove_pupil(PupilId(id))
    lesson.remove_method(MethodId(id))
  }

  expect lesson.room.pupils.size == 2 and lesson.ladder.methods.size == 2
  expect lesson.wishes == Wishes {} and lesson.is_whole()
}

test "a journal that speaks of strangers isn't whole" {
  expect not Lesson { ..small_lesson(), journal: journal_of([uses(9, 0)]) }.is_whole()
  expect not Lesson { ..small_lesson(), journal: journal_of([uses(0, 9)]) }.is_whole()
}

test "a journal that has a method presented twice isn't whole" {
  shown: List<Event> = [uses(0, 0), :presentation(MethodId(0), PupilId(0))]
  expect Lesson { ..small_lesson(), journal: journal_of(shown) }.is_whole()
  expect not Lesson {
    ..small_lesson(),
    journal: journal_of(shown + [:presentation(MethodId(0), none)]),
  }.is_whole()
}

fn expect_to_reopen(lesson: Lesson) {
  expect json.try_decode<Lesson>(json.encode(lesson)) == lesson and lesson.is_whole()
}

test "a presentation stays when its sighting is erased or it gains a prerequisite, and reopens" {
  var lesson = small_lesson()
  for turn in lesson.proposal() { lesson.present(Clock.now(), turn) }
  lesson.erase(copy lesson.journal.entries[0])
  lesson.ladder = lesson.ladder.including(method(1, :general, needs: [0, 2]))
  expect lesson.journal.entries.size == 3
  expect lesson.presented().map(turn => turn.pupil?.name else "") == ["Ann", "Bo"]
  expect_to_reopen(lesson)
}

test "whatever a file's ids and clock, it keeps its entries, and times new ones truly" (
  ids: List<u32>,
  last_time: u16,
  reading: u16,
) {
  entries = Set.of(ids + [0])
    .keys()
    .sorted()
    .map(id => Entry { id, at: last_time, event: uses(0, 0), note: "{id}" })
  written = Lesson {
    ..small_lesson(),
    journal: json.decode<Journal>(`{"entries":` + json.encode(entries) + `}`),
    stopwatch: Stopwatch { reading },
  }

  var lesson = Lesson.from_file(json.encode(written)) else panic("the file is whole")
  now = Clock.now()
  for later in [0s, 90s] { lesson.hint(now + later, [], "New") }
  start = u32(max(last_time, reading))
  expect lesson.journal.entries.map(it => (it.at, it.note))
    == entries.map(it => (it.at, it.note)) + [(start, "New"), (start + 90, "New")]
}

test "a surprise that turned up after a move keeps its place as presenters are called up" {
  var lesson = Lesson {
    ..small_lesson(),
    journal: journal_of([uses(0, 0), uses(1, 1), uses(2, 2)]),
  }

  expect_move(edit lesson, 2, 0)
  lesson.observe(Clock.now(), PupilId(0), :using(lesson.add_surprise("New", :pictorial)), "")
  for expected in ["CADB", "ADB", "DB", "B"] {
    expect letters(lesson.agenda()) == expected
    call_up(edit lesson)
  }
}

test "a presentation that's erased after a move goes back to the top" {
  var lesson = small_lesson()
  lesson.observe(Clock.now(), PupilId(2), :using(lesson.add_surprise("New", :concrete)), "")
  call_up(edit lesson)
  expect_move(edit lesson, 1, 0)
  expect letters(lesson.agenda()) == "BD"
  lesson.erase(copy lesson.journal.entries[3])
  expect letters(lesson.agenda()) == "ABD"
}

fn erase_last(edit lesson: Lesson) {
  if lesson.journal.entries.last() is some(entry) { lesson.erase(entry) }
}

test "an erased presentation goes ahead of a surprise that turned up since the move" {
  var lesson = level_lesson(3)
  expect_move(edit lesson, 2, 0)
  call_up(edit lesson)
  presentation = copy lesson.journal.entries[3]
  lesson.observe(Clock.now(), PupilId(1), :using(lesson.add_surprise("New", :concrete)), "")
  expect letters(lesson.agenda()) == "DAB"
  lesson.erase(presentation)
  expect letters(lesson.agenda()) == "CDAB"
}

test "a method that's left out keeps its place while a presentation is erased" {
  var lesson = level_lesson(5)
  call_up(edit lesson)
  expect_move(edit lesson, 3, 1)
  lesson.wishes.skipped = [MethodId(4), MethodId(2)]
  erase_last(edit lesson)
  expect letters(lesson.agenda()) == "ABD"
  lesson.wishes.skipped.clear()
  expect letters(lesson.agenda()) == "ABECD"
}

test "an erased presentation waits for a new prerequisite, and so does what builds on it" {
  var lesson = level_lesson(5)
  lesson.ladder = lesson.ladder.including(method(1, :numerical, needs: [0]))
  call_up(edit lesson)
  expect_move(edit lesson, 3, 0)
  expect letters(lesson.agenda()) == "EBCD"
  lesson.ladder = lesson.ladder.including(method(0, :numerical, needs: [2]))
  erase_last(edit lesson)
  expect letters(lesson.agenda()) == "ECABD"
}

test "with no order set, an erased presentation goes back in by its level" {
  var lesson = level_lesson(2)
  call_up(edit lesson)
  presentation = copy lesson.journal.entries[2]
  lesson.observe(Clock.now(), PupilId(1), :using(lesson.add_surprise("New", :concrete)), "")
  lesson.erase(presentation)
  expect letters(lesson.agenda()) == "CAB" and lesson.wishes == Wishes {}
}

fn volunteer(edit lesson: Lesson, pupil: Int, used: u16, now: Moment? = none) -> Bool {
  chosen = lesson.ladder.get(MethodId(used)) else panic("the ladder has no such method")
  lesson.call_volunteer(now else Clock.now(), copy lesson.room.pupils[pupil], chosen)
}

test "a volunteer can't go ahead of a prerequisite, or go twice, and a refusal changes nothing" {
  var lesson = small_lesson()
  expect not volunteer(edit lesson, 1, 1) and lesson == small_lesson()
  expect volunteer(edit lesson, 2, 0)
  called = copy lesson
  expect not volunteer(edit lesson, 2, 1) and not volunteer(edit lesson, 0, 0) and lesson == called
  expect volunteer(edit lesson, 1, 1)
}

test "a volunteer is refused once the chosen pupil's or method's id has gone to another" {
  var lesson = small_lesson()
  (cy, drawing) = (copy lesson.room.pupils[2], copy lesson.ladder.methods[0])
  lesson.remove_pupil(cy.id)
  _ = lesson.room.add("Jo")
  before = copy lesson
  expect lesson.room.pupils[2].id == cy.id
  expect not lesson.call_volunteer(Clock.now(), cy, drawing)
  expect not lesson.call_volunteer(Clock.now(), before.room.pupils[0], Method {
    ..drawing,
    name: "Old",
  })

  expect lesson == before
}

test "a volunteer's sighting is in the same second, however the clock stands" {
  elapsed = each(-5s, 0s, 999ms, 61999ms, 30m, 24h)
  var lesson = small_lesson()
  start = Clock.now()
  lesson.stopwatch = Stopwatch { reading: 100, running_since: start }
  expect volunteer(edit lesson, 2, 0, now: start + elapsed)
  time = u32(100 + (elapsed.ms() / 1000).clamp(0, 1800))
  expect lesson.journal.entries[2..].map(it => (it.at, it.event))
    == [(time, uses(2, 0)), (time, :presentation(MethodId(0), PupilId(2)))]
}

test "a method that was waiting for the volunteer's doesn't jump ahead of the others" {
  var lesson = level_lesson(3)
  expect_move(edit lesson, 1, 0)
  lesson.ladder = lesson.ladder.including(method(1, :numerical, needs: [2]))
  expect letters(lesson.agenda()) == "ACB"
  expect volunteer(edit lesson, 1, 2) and letters(lesson.agenda()) == "AB"
}

test "a method that's left out keeps its place while a volunteer is called" {
  var lesson = level_lesson(4)
  expect_move(edit lesson, 3, 1)
  lesson.wishes.skipped = [MethodId(3)]
  expect volunteer(edit lesson, 1, 2)
  lesson.wishes.skipped.clear()
  expect letters(lesson.agenda()) == "ADB"
}

test "the pupil who gave way is free for another method, even if they'd been picked" {
  var lesson = level_lesson(2)
  lesson.wishes.pick(MethodId(0), PupilId(0))
  expect volunteer(edit lesson, 1, 0)
  expect lesson.proposal().map(turn => turn.pupil?.name else "") == ["Ann"]
  expect turns_of(lesson.sequel("Next", true, false)) == [0, 1, 0]
}

// A lesson whose pupils have these names and earlier turns.
fn with_turns(class: [(Text, u16)]) -> Lesson {
  var lesson = lesson_of(class.map(it => it.0[..]))
  lesson.room = lesson.room.with_turns(class.map(it => it.1))
  lesson
}

test "turns are counted by exact names, up or down, wherever the pupils sit" {
  var today = with_turns([("Ann", 65535), ("Bo", 1), ("Cy", 2), ("Di", 3), ("Di", 4), ("Ed", 5)])
  today.journal =
    journal_of([:presentation(MethodId(0), PupilId(0)), :presentation(MethodId(1), PupilId(1))])
  today.room.update(PupilId(1), "Bo", 1, true)

  var tomorrow =
    with_turns([("Bo", 9), ("Ann", 9), ("cy", 9), ("Di", 9), ("Ed", 8), ("Ed", 7), ("Flo", 9)])
  unmatched = tomorrow.count_turns_from(today)
  expect turns_of(tomorrow) == [2, 65535, 9, 9, 8, 7, 9]
  expect unmatched.map(pupil => pupil.name) == ["cy", "Di", "Ed", "Ed", "Flo"]
}

test "counting turns leaves an absence alone, and doesn't add this lesson's own turns" {
  var tomorrow = small_lesson()
  call_up(edit tomorrow)
  tomorrow.room.update(PupilId(1), "Bo", 0, true)
  before = copy tomorrow
  expect tomorrow.count_turns_from(small_lesson()).is_empty() and tomorrow == before
  expect tomorrow.count_turns_from(lesson_of([])).size == 3 and tomorrow == before
}
