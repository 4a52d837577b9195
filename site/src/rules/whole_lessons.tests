// Whole lessons, in which the teacher does anything that the page offers, in any order. The model
// here is written from README.md, and calls none of the code that chooses presenters.
import json
import random
import ./journal { Event }
import ./lesson { Lesson }
import ./methods { Ladder, Level, Method, MethodId }
import ./room { Pupil, PupilId }
import ./samples { method, room_of }

// The sightings are repeated so that the pupils compete for turns.
type Act =
  | see
  | pick
  | excuse
  | leave_out
  | move
  | call_up
  | volunteer
  | erase
  | edit_pupil
  | replan
  | remove

const acts: List<Act> = Act.all + [:see, :see, :see, :see, :pick]

fn act(edit taught: Lesson, choice: Act, pupil: Pupil, used: Method, roll: Int) {
  match choice {
    :see => taught.observe(
      Clock.now(),
      pupil.id,
      if roll % 8 == 0 { :stuck } else { :using(used.id) },
      "",
    )
    :pick => taught.wishes.pick(used.id, if roll % 4 == 0 { none } else { some(pupil.id) })
    :excuse => taught.wishes.excused = [pupil.id]
    :leave_out => taught.wishes.skipped = if roll % 2 == 0 { [used.id] } else { [] }
    :move => _ = taught.reorder(taught.waiting().reversed()) catch _ {}
    :call_up => if taught.proposal().first() is some(turn) { taught.present(Clock.now(), turn) }
    :volunteer => _ = taught.call_volunteer(Clock.now(), pupil, used)
    :erase => if taught.journal.entries.reversed().get(roll % 4) is some(entry) {
      taught.erase(entry)
    }
    :edit_pupil => taught.room.update(pupil.id, pupil.name, u16(roll % 3), roll % 5 == 0)
    :replan => {
      needs = taught.ladder.methods.filter(it => Int(it.id) == roll % 5).map(it => it.id)
      taught.ladder = taught.ladder.including(Method { ..used, needs }) catch _ { return }
    }

    // The newcomers may get the ids of those that were removed.
    :remove => {
      taught.remove_pupil(pupil.id)
      if taught.room.get(pupil.id) is none { _ = taught.room.add("New") }
      taught.remove_method(used.id)
      if taught.ladder.get(used.id) is none {
        _ = taught.add_surprise(used.id.letter(), Level.all[roll % 4])
      }
    }
  }
}

fn could_present(taught: Lesson, pupil: Pupil, shown: MethodId) -> Bool {
  events = taught.journal.entries.map(entry => entry.event)
  events.has(:seen(pupil.id, :using(shown)))
    and not events.any(event => event is :presentation(_, who) and who == pupil.id)
    and not pupil.is_absent
    and not taught.wishes.excused.has(pupil.id)
}

// Every way of giving out these turns that keeps the rules and follows the picks.
fn every_casting(taught: Lesson, turns: [Method]) -> List<List<PupilId?>> {
  first = turns.first() else return [[]]
  var choices =
    taught.room.pupils.filter(it => could_present(taught, it, first.id)).map(it => some(it.id))
  choices.push(none)
  if taught.wishes.picks.first_where(it => it.method == first.id and choices.has(it.pupil))
      is some(pick) {
    choices = [pick.pupil]
  }

  every_casting(taught, turns[1..])
    .flat_map(rest => choices.filter(it => it is none or not rest.has(it)).map(it => [it] + rest))
}

// The more pupils the better, and then those least often called on, with ties by the class list.
fn merit(taught: Lesson, casting: [PupilId?]) -> (Int, List<Bool>) {
  deserving = taught.room.pupils.sorted_by(pupil => pupil.earlier_turns)
  (casting.count(it => it is not none), deserving.map(pupil => casting.has(pupil.id)))
}

test "whatever the teacher does, no casting beats the proposal, and a download opens again" (
  seed: u32,
) {
  var rng = random.new(seed)
  var taught = Lesson {
    title: "Drawn",
    room: room_of(["Ann", "Bo", "Cy", "Di", "Ed"]),
    ladder: Ladder.of([
      method(0, :concrete), method(1, :concrete), method(2, :numerical), method(3, :general),
    ]),
  }

  for _ in 0..40 {
    pupil = copy taught.room.pupils[rng.below(5)]
    used = copy taught.ladder.methods[rng.below(4)]
    act(edit taught, acts[rng.below(acts.size)], pupil, used, rng.below(120))

    proposed = taught.proposal().map(turn => turn.pupil?.id)
    castings = every_casting(taught, taught.waiting())
    expect castings.has(proposed)
    expect castings.map(it => merit(taught, it)).max() == merit(taught, proposed)
    expect json.try_decode<Lesson>(json.encode(taught)) == taught and taught.is_whole()
  }
}

test "whatever the teacher has done, calling up each turn leaves the rest as they were" (
  seed: u32,
) {
  var rng = random.new(seed)
  var taught = Lesson {
    title: "Drawn",
    room: room_of(["Ann", "Bo", "Cy", "Di", "Ed"]),
    ladder: Ladder.of(List.filled_by(6, id => method(u16(id), Level.all[rng.below(4)]))),
  }

  // With most pupils seen using several methods, many pairings are equally good.
  choices = acts + List.filled(12, Act.see) + [:move, :replan]
  for _ in 0..40 {
    pupil = copy taught.room.pupils[rng.below(5)]
    used = copy taught.ladder.methods[rng.below(6)]
    act(edit taught, choices[rng.below(choices.size)], pupil, used, rng.below(120))

    var later = copy taught
    proposed = taught.proposal()
    for at, turn in proposed {
      later.present(Clock.now(), turn)
      expect later.proposal() == proposed[at + 1..] and later.wishes == taught.wishes
    }
  }
}

// The erased method and then the others, as they were. Each waits for its prerequisites.
fn order_after_erasing(erased: MethodId, before: [Method], after: [Method]) -> List<Method> {
  var rest = after.filter(it => it.id == erased) + before.filter(it => after.has(it))
  var placed = List<Method>()
  while rest.find_where(it => not rest.any(other => it.needs.has(other.id))) is some(ready) {
    placed.push(rest.remove(ready))
  }

  placed
}

test "whatever the teacher has done, erased presentations go back to the top of their order" (
  seed: u32,
) {
  var rng = random.new(seed)
  var taught = Lesson {
    title: "Drawn",
    room: room_of(["Ann", "Bo", "Cy", "Di", "Ed"]),
    ladder: Ladder.of(List.filled_by(6, id => method(u16(id), Level.all[rng.below(4)]))),
  }

  choices = acts + [:call_up, :move, :replan, :replan]
  for _ in 0..40 {
    pupil = copy taught.room.pupils[rng.below(5)]
    used = copy taught.ladder.methods[rng.below(6)]
    act(edit taught, choices[rng.below(choices.size)], pupil, used, rng.below(120))

    var mended = copy taught
    for entry in reverse taught.journal.entries {
      :presentation(erased, _) = entry.event else continue
      before = mended.waiting()
      mended.erase(entry)
      after = mended.waiting()
      if taught.wishes.order.is_empty() {
        expect after == taught.ladder.methods.filter(it => after.has(it))
      } else if after.all(it => it.id == erased or before.has(it)) {
        expect after == order_after_erasing(erased, before, after)
      } else {
        // A prerequisite that nobody used has joined too, and only holds back what needs it.
        expect after.any(it => it.id == erased)
        free = before.filter(it => it.needs.is_empty() and after.has(it))
        expect after.filter(it => free.has(it)) == free
      }
    }
  }
}

// Calls a volunteer, and expects what README.md says of one, or else no change.
fn expect_volunteer(before: Lesson, pupil: Pupil, used: Method) {
  events = before.journal.entries.map(entry => entry.event)
  heard = before.presented().map(turn => turn.method.id)
  is_allowed = not pupil.is_absent
    and not before.wishes.excused.has(pupil.id)
    and not before.presented().any(turn => turn.pupil == pupil)
    and before.waiting().has(used)
    and used.needs.all(need => heard.has(need))

  var after = copy before
  expect after.call_volunteer(Clock.now(), pupil, used) == is_allowed
  if not is_allowed {
    expect after == before
    return
  }

  var added: List<Event> = [:seen(pupil.id, :using(used.id)), :presentation(used.id, pupil.id)]
  if events.has(added[0]) { _ = added.remove(0) }
  expect after.journal.entries[..events.size] == before.journal.entries
  expect after.journal.entries[events.size..].map(entry => entry.event) == added
  expect after.waiting() == before.waiting().filter(it => it != used)
  expect after.wishes.excused == before.wishes.excused
  expect after.wishes.order.is_empty() == before.wishes.order.is_empty()
}

test "whatever the teacher has done, a volunteer takes just their own turn, or nothing changes" (
  seed: u32,
) {
  var rng = random.new(seed)
  var taught = Lesson {
    title: "Drawn",
    room: room_of(["Ann", "Bo", "Cy", "Di", "Ed"]),
    ladder: Ladder.of(List.filled_by(6, id => method(u16(id), Level.all[rng.below(4)]))),
  }

  choices = acts + [:move, :replan, :replan]
  for _ in 0..40 {
    pupil = copy taught.room.pupils[rng.below(5)]
    for used in taught.ladder.methods { expect_volunteer(taught, pupil, used) }

    subject = copy taught.ladder.methods[rng.below(6)]
    act(edit taught, choices[rng.below(choices.size)], pupil, subject, rng.below(120))
  }
}
