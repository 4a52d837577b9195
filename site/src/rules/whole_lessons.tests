// Whole lessons, in which the teacher does anything that the page offers, in any order. The model
// here is written from README.md, and calls none of the code that chooses presenters.
import json
import random
import ./acts { Act, any_act, call_up, expect_move, lessons_along }
import ./journal { Event }
import ./lesson { Lesson }
import ./methods { Level, Method, MethodId }
import ./room { Pupil, PupilId }
import ./samples { lesson_of, method, small_lesson, uses }

const five_pupils = ["Ann", "Bo", "Cy", "Di", "Ed"]

// Six methods of any levels, with no prerequisites, and nothing recorded.
fn drawn_lesson(edit rng: random.Rng) -> Lesson {
  lesson_of(five_pupils, planned: List.filled_by(6, id => method(u16(id), Level.all[rng.below(4)])))
}

// Who presents

fn could_present(taught: Lesson, pupil: Pupil, shown: MethodId) -> Bool {
  events = taught.journal.entries.map(entry => entry.event)
  events.has(:seen(pupil.id, :using(shown)))
    and not events.any(event => event is :presentation(_, who) and who == pupil.id)
    and not pupil.is_absent
    and not taught.wishes.excused.has(pupil.id)
}

// Every way of giving out these turns that keeps the rules and follows the picks.
fn every_casting(taught: Lesson, turns: [Method]) -> List<List<PupilId?>> {
  first = turns.first() else return [[]]
  var choices =
    taught.room.pupils.filter(it => could_present(taught, it, first.id)).map(it => some(it.id))
  choices.push(none)
  if taught.wishes.picks.first_where(it => it.method == first.id and choices.has(it.pupil))
      is some(pick) {
    choices = [pick.pupil]
  }

  every_casting(taught, turns[1..])
    .flat_map(rest => choices.filter(it => it is none or not rest.has(it)).map(it => [it] + rest))
}

// The more pupils the better, and then those least often called on, with ties by the class list.
fn merit(taught: Lesson, casting: [PupilId?]) -> (Int, List<Bool>) {
  deserving = taught.room.pupils.sorted_by(pupil => pupil.earlier_turns)
  (casting.count(it => it is not none), deserving.map(pupil => casting.has(pupil.id)))
}

test "whatever the teacher does, no casting beats the proposal, and a download opens again" (
  seed: u32,
) {
  var rng = random.new(seed)
  planned = [method(0, :concrete), method(1, :concrete), method(2, :numerical), method(3, :general)]
  for taught in lessons_along(lesson_of(five_pupils, planned: planned), any_act, edit rng) {
    proposed = taught.proposal().map(turn => turn.pupil?.id)
    castings = every_casting(taught, taught.agenda())
    expect castings.has(proposed)
    expect castings.map(it => merit(taught, it)).max() == merit(taught, proposed)
    expect json.try_decode<Lesson>(json.encode(taught)) == taught and taught.is_whole()
  }
}

test "whatever the teacher has done, calling up each turn leaves the rest as they were" (
  seed: u32,
) {
  var rng = random.new(seed)

  // With most pupils seen using several methods, many pairings are equally good.
  choices = any_act + List.filled(12, Act.see) + [:reverse_order, :replan]
  for taught in lessons_along(drawn_lesson(edit rng), choices, edit rng) {
    var later = copy taught
    proposed = taught.proposal()
    for at, turn in proposed {
      later.present(Clock.now(), turn)
      expect later.proposal() == proposed[at + 1..] and later.wishes == taught.wishes
    }
  }
}

test "the discussion that takes place keeps the rules, however often it's replanned" (seed: u32) {
  var rng = random.new(seed)
  choices: List<Act> = [:see, :pick, :leave_out, :prefer, :call_up]
  var along = lessons_along(small_lesson(), choices, edit rng)
  for edit taught in along {
    for _ in 0..3 { call_up(edit taught) }
    expect taught.proposal().is_empty()

    events = taught.journal.entries.map(entry => entry.event)
    var heard = List<MethodId>(), called = List<PupilId>()
    for turn in taught.presented() {
      expect turn.method.needs.all(need => heard.has(need)) and not heard.has(turn.method.id)
      heard.push(turn.method.id)
      pupil = turn.pupil else continue
      expect events.has(:seen(pupil.id, :using(turn.method.id))) and not called.has(pupil.id)
      called.push(pupil.id)
    }
  }
}

// Moves

// Six methods with any levels and prerequisites. Pupil n was probably seen using method n.
fn ready_to_discuss(edit rng: random.Rng) -> Lesson {
  var planned = List<Method>(), events = List<Event>()
  for at, level in List.filled_by(6, _ => rng.below(4)).sorted() {
    var needs = List<u16>()
    for earlier in 0..at {
      if rng.below(3) == 0 { needs.push(u16(earlier)) }
    }

    planned.push(method(u16(at), Level.all[level], needs: needs))
    if rng.below(4) > 0 { events.push(uses(u16(at), u16(at))) }
  }

  lesson_of(["Ann", "Bo", "Cy", "Di", "Ed", "Flo"], planned: planned, events: events)
}

test "at any point in a discussion, every move is followed exactly or refused" (seed: u32) {
  var rng = random.new(seed)
  choices: List<Act> = [:call_up, :call_up, :move, :see, :leave_out, :leave_out, :erase]
  for taught in lessons_along(ready_to_discuss(edit rng), choices, edit rng, count: 12) {
    rows = taught.proposal().size
    for from in 0..rows {
      for to in 0..rows {
        var moved = copy taught
        expect_move(edit moved, from, to)
      }
    }
  }
}

// Erasing

// The erased method and then the others, as they were. Each waits for its prerequisites.
fn order_after_erasing(erased: MethodId, before: [Method], after: [Method]) -> List<Method> {
  var rest = after.filter(it => it.id == erased) + before.filter(it => after.has(it))
  var placed = List<Method>()
  while rest.find_where(it => not rest.any(other => it.needs.has(other.id))) is some(ready) {
    placed.push(rest.remove(ready))
  }

  placed
}

test "whatever the teacher has done, erased presentations go back to the top of their order" (
  seed: u32,
) {
  var rng = random.new(seed)
  choices = any_act + [:call_up, :reverse_order, :replan, :replan]
  for taught in lessons_along(drawn_lesson(edit rng), choices, edit rng) {
    var mended = copy taught
    for entry in reverse taught.journal.entries {
      :presentation(erased, _) = entry.event else continue
      before = mended.agenda()
      mended.erase(entry)
      after = mended.agenda()
      if taught.wishes.order.is_empty() {
        expect after == taught.ladder.methods.filter(it => after.has(it))
      } else if after.all(it => it.id == erased or before.has(it)) {
        expect after == order_after_erasing(erased, before, after)
      } else {
        // A prerequisite that nobody used has joined too, and only holds back what needs it.
        expect after.any(it => it.id == erased)
        free = before.filter(it => it.needs.is_empty() and after.has(it))
        expect after.filter(it => free.has(it)) == free
      }
    }
  }
}

// Volunteers

// Calls a volunteer, and expects what README.md says of one, or else no change.
fn expect_volunteer(before: Lesson, pupil: Pupil, used: Method) {
  events = before.journal.entries.map(entry => entry.event)
  heard = before.presented().map(turn => turn.method.id)
  is_allowed = not pupil.is_absent
    and not before.wishes.excused.has(pupil.id)
    and not before.presented().any(turn => turn.pupil == pupil)
    and before.agenda().has(used)
    and used.needs.all(need => heard.has(need))

  var after = copy before
  expect after.call_volunteer(Clock.now(), pupil, used) == is_allowed
  if not is_allowed {
    expect after == before
    return
  }

  var added: List<Event> = [:seen(pupil.id, :using(used.id)), :presentation(used.id, pupil.id)]
  if events.has(added[0]) { _ = added.remove(0) }
  expect after.journal.entries[..events.size] == before.journal.entries
  expect after.journal.entries[events.size..].map(entry => entry.event) == added
  expect after.agenda() == before.agenda().filter(it => it != used)
  expect after.wishes.excused == before.wishes.excused
  expect after.wishes.order.is_empty() == before.wishes.order.is_empty()
}

test "whatever the teacher has done, a volunteer takes just their own turn, or nothing changes" (
  seed: u32,
) {
  var rng = random.new(seed)
  choices = any_act + [:reverse_order, :replan, :replan]
  for taught in lessons_along(drawn_lesson(edit rng), choices, edit rng) {
    pupil = taught.room.pupils[rng.below(taught.room.pupils.size)]
    for used in taught.ladder.methods { expect_volunteer(taught, pupil, used) }
  }
}
