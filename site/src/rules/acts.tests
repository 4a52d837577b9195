// What a teacher does to a lesson, for the rules' tests: one act, or a run of them drawn at random.
import random
import ./lesson { Lesson }
import ./methods { Flaw, Level, Method }
import ./room { Pupil }

pub fn call_up(edit taught: Lesson) {
  if taught.proposal().first() is some(turn) { taught.present(Clock.now(), turn) }
}

// Moves a row, and expects the order that was asked for, or else the reason and no change.
pub fn expect_move(edit taught: Lesson, from: Int, to: Int) {
  var asked = taught.proposal()
  asked.insert(to, asked.remove(from))
  wished = asked.map(turn => turn.method)
  unmoved = copy taught

  var heard = taught.presented().map(turn => turn.method.id)
  for next in wished {
    if next.needs.first_where(need => not heard.has(need)) is some(missing) {
      expect taught.reorder(wished) fails Flaw.too_early(next.id, missing)
      expect taught == unmoved
      return
    }

    heard.push(next.id)
  }

  taught.reorder(wished)

  // The order and the presenters last until everyone has been called up.
  var later = copy taught
  for at, turn in asked {
    expect later.proposal() == asked[at..]
    later.present(Clock.now(), turn)
  }
}

pub type Act =
  | see
  | pick
  | excuse
  | leave_out  // Or else bring back all that were left out.
  | move
  | reverse_order
  | prefer  // Puts a method first in the order even if that breaks a rule, as a file can.
  | call_up
  | volunteer
  | erase
  | edit_pupil
  | replan
  | remove

// The sightings are repeated so that the pupils compete for turns.
pub const any_act: List<Act> = Act.all + List.filled(5, Act.see) + [:pick]

// The lesson as it starts, and after each act. An act that's listed twice is twice as likely.
pub fn lessons_along(
  start: Lesson,
  choices: [Act],
  edit rng: random.Rng,
  count: Size = 48,
) -> List<Lesson> {
  var taught = copy start
  var along = [start].list()
  for _ in 0..count {
    pupil = copy taught.room.pupils[rng.below(taught.room.pupils.size)]
    used = copy taught.ladder.methods[rng.below(taught.ladder.methods.size)]
    act(edit taught, choices[rng.below(choices.size)], pupil, used, rng.below(1800))
    along.push(taught)
  }

  along
}

// `roll` decides whatever the pupil and the method don't.
fn act(edit taught: Lesson, choice: Act, pupil: Pupil, used: Method, roll: Int) {
  match choice {
    :see => taught.observe(
      Clock.now(),
      pupil.id,
      if roll % 8 == 0 { :stuck } else { :using(used.id) },
      "",
    )
    :pick => taught.wishes.pick(used.id, if roll % 4 == 0 { none } else { some(pupil.id) })
    :excuse => taught.wishes.excused = [pupil.id]
    :leave_out => if roll % 2 == 0 {
      taught.wishes.leave_out(used.id)
    } else {
      taught.wishes.skipped.clear()
    }
    :move => {
      rows = taught.agenda().size
      if rows > 0 { expect_move(edit taught, roll % rows, roll / rows % rows) }
    }
    :prefer => taught.wishes.order.insert(0, used.id)
    :reverse_order => _ = taught.reorder(taught.agenda().reversed()) catch _ {}
    :call_up => call_up(edit taught)
    :volunteer => _ = taught.call_volunteer(Clock.now(), pupil, used)
    :erase => if taught.journal.entries.reversed().get(roll % 4) is some(entry) {
      taught.erase(entry)
    }
    :edit_pupil => taught.room.update(pupil.id, pupil.name, u16(roll % 3), roll % 5 == 0)
    :replan => {
      needs = taught.ladder.methods.filter(it => Int(it.id) == roll % 5).map(it => it.id)
      taught.ladder = taught.ladder.including(Method { ..used, needs }) catch _ { return }
    }

    // The newcomers may get the ids of those that were removed.
    :remove => {
      taught.remove_pupil(pupil.id)
      if taught.room.get(pupil.id) is none { _ = taught.room.add("New") }
      taught.remove_method(used.id)
      if taught.ladder.get(used.id) is none {
        _ = taught.add_surprise(used.id.letter(), Level.all[roll % 4])
      }
    }
  }
}
