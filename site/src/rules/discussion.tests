import ./journal { Event }
import ./samples { is_stuck, journal_of, method, room_of, uses }

// Ann has presented twice before, Bo once and Cy never. Di, who never has either, is absent.
fn presenters(events: [Event], wishes: Wishes = Wishes {}) -> Text {
  var class = room_of(["Ann", "Bo", "Cy", "Di"])
  class.update(PupilId(0), "Ann", 2, false)
  class.update(PupilId(1), "Bo", 1, false)
  class.update(PupilId(3), "Di", 0, true)
  ladder = Ladder.of([method(0, :concrete), method(1, :general, needs: [0])])
  turns = propose(ladder, class, journal_of(events).entries, wishes)
  turns.map(turn => "{turn.method.id.letter()}:{turn.pupil?.name else "teacher"}").join(" ")
}

fn picking(picks: [(u16, u16)]) -> Wishes {
  var wishes = Wishes {}
  for (picked, pupil) in picks { wishes.pick(MethodId(picked), PupilId(pupil)) }

  wishes
}

test "the pupil who's least often called on presents, if they were seen using the method" {
  expect presenters([uses(0, 0), uses(1, 0), is_stuck(2), uses(3, 0)]) == "A:Bo"
}

test "a pupil who used two methods gets the one that nobody else could show" {
  expect presenters([uses(2, 1), uses(2, 0), uses(0, 0)]) == "A:Ann B:Cy"
}

test "the teacher shows a method that no pupil is left for" {
  expect presenters([uses(2, 0), uses(2, 1)]) == "A:teacher B:Cy"
  expect presenters([uses(2, 0), uses(2, 1), :presentation(MethodId(0), PupilId(2))]) == "B:teacher"
  expect presenters([uses(2, 0)], wishes: Wishes { excused: [PupilId(2)] }) == "A:teacher"
}

test "the teacher's pick is followed, and a second pick of a pupil replaces the first" {
  events = [uses(0, 0), uses(0, 1), uses(1, 0), uses(2, 1)]
  expect presenters(events, wishes: picking([(0, 0)])) == "A:Ann B:Cy"
  expect presenters(events, wishes: picking([(0, 0), (1, 0)])) == "A:Bo B:Ann"
}

test "a pick that would break a rule is passed over" {
  expect presenters([uses(1, 0)], wishes: picking([(0, 2)])) == "A:Bo"
  expect presenters([uses(1, 0), uses(3, 0)], wishes: picking([(0, 3)])) == "A:Bo"
}

test "a pupil who was picked for a skipped method is free for another" {
  wishes = Wishes { ..picking([(1, 2)]), skipped: [MethodId(1)] }
  expect presenters([uses(2, 0), uses(2, 1)], wishes: wishes) == "A:Cy"
}

test "a turn that the teacher takes frees its pupil for another" {
  var wishes = Wishes {}
  events = [uses(0, 0), uses(2, 0), uses(2, 1)]
  wishes.pick(MethodId(1), none)
  expect presenters(events, wishes: wishes) == "A:Cy B:teacher"
  wishes.pick(MethodId(0), none)
  expect presenters(events, wishes: wishes) == "A:teacher B:teacher"
}

// `Wishes.pick` never leaves two such picks, but a file can have them.
test "picks that contradict each other are passed over, and cost nobody their turn" {
  events = [uses(0, 0), uses(0, 1), uses(1, 0), uses(2, 0), uses(2, 1)]
  for (picked, pupil) in [(u16(1), u16(2)), (0, 0)] {
    picks = [
      Pick { method: MethodId(0), pupil: PupilId(2) },
      Pick { method: MethodId(picked), pupil: PupilId(pupil) },
    ]
    expect presenters(events, wishes: Wishes { picks }) == "A:Bo B:Cy"
  }
}
