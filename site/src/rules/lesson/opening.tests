import json
import ../samples { journal_of, method, small_lesson, uses }

// An earlier version wrote this, and it has every field and every kind of entry. Don't rewrite it.
const earlier_download: Str = embed "earlier_download.json"

test "a lesson that an earlier version downloaded opens with nothing changed" {
  expect Lesson.from_file(earlier_download).map(it => json.encode(it)) == earlier_download.trim()
}

test "a journal that speaks of strangers isn't whole" {
  expect not Lesson { ..small_lesson(), journal: journal_of([uses(9, 0)]) }.is_whole()
  expect not Lesson { ..small_lesson(), journal: journal_of([uses(0, 9)]) }.is_whole()
}

test "a journal that has a method presented twice isn't whole" {
  shown: List<Event> = [uses(0, 0), :presentation(MethodId(0), PupilId(0))]
  expect Lesson { ..small_lesson(), journal: journal_of(shown) }.is_whole()
  expect not Lesson {
    ..small_lesson(),
    journal: journal_of(shown + [:presentation(MethodId(0), none)]),
  }.is_whole()
}

fn expect_to_reopen(lesson: Lesson) {
  expect json.try_decode<Lesson>(json.encode(lesson)) == lesson and lesson.is_whole()
}

test "a presentation stays when its sighting is erased or it gains a prerequisite, and reopens" {
  var lesson = small_lesson()
  for turn in lesson.proposal() { lesson.present(Clock.now(), turn) }
  lesson.erase(copy lesson.journal.entries[0])
  lesson.ladder = lesson.ladder.including(method(1, :general, needs: [0, 2]))
  expect lesson.journal.entries.size == 3
  expect lesson.presented().map(turn => turn.pupil?.name else "") == ["Ann", "Bo"]
  expect_to_reopen(lesson)
}

test "whatever a file's ids and clock, it keeps its entries, and times new ones truly" (
  ids: List<u32>,
  last_time: u16,
  reading: u16,
) {
  entries = Set.of(ids + [0])
    .keys()
    .sorted()
    .map(id => Entry { id, at: last_time, event: uses(0, 0), note: "{id}" })
  written = Lesson {
    ..small_lesson(),
    journal: json.decode<Journal>(`{"entries":` + json.encode(entries) + `}`),
    stopwatch: Stopwatch { reading },
  }

  var lesson = Lesson.from_file(json.encode(written)) else panic("the file is whole")
  now = Clock.now()
  for later in [0s, 90s] { lesson.hint(now + later, [], "New") }
  start = u32(max(last_time, reading))
  expect lesson.journal.entries.map(it => (it.at, it.note))
    == entries.map(it => (it.at, it.note)) + [(start, "New"), (start + 90, "New")]
}
