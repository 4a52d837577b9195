import ./methods { MethodId }
import ./room { PupilId }
import ./samples { is_stuck, journal_of, room_of, uses }

// The moment is at 3:00, and a sighting follows it each minute.
fn outcomes(moment: Event, seconds: u32) -> List<Outcome> {
  record = journal_of([
    is_stuck(0),
    uses(1, 0),
    is_stuck(3),
    moment,
    is_stuck(0),
    uses(1, 0),
    uses(2, 0),
    uses(0, 1),
  ])
  around(record.entries, 3, room_of(["a", "b", "c", "d"]).pupils, seconds).map(it => it.outcome())
}

test "a stuck pupil whom nobody went back to isn't said to be stuck still" {
  expect outcomes(:hint([]), 240) == [:changed, :same, :first_seen, :not_seen]
}

test "only the sightings soon enough afterward count" {
  expect outcomes(:hint([]), 239) == [:same, :same, :first_seen, :not_seen]
  expect outcomes(:hint([]), 60) == [:same, :not_seen, :not_seen, :not_seen]
}

test "each kind of moment has its own audience" {
  expect outcomes(:hint([PupilId(1)]), 240) == [:same]
  expect outcomes(:conversation([PupilId(0), PupilId(3)]), 240) == [:changed, :not_seen]
  expect outcomes(:presentation(MethodId(0), PupilId(1)), 240) == [:changed, :first_seen, :not_seen]
}

test "a comparison runs from the last sighting before the moment to the last one in the window" {
  record = journal_of([uses(0, 0), uses(0, 1), :hint([]), uses(0, 2), uses(0, 3), uses(0, 4)])
  comparisons = around(record.entries, 2, room_of(["a"]).pupils, 120)
  expect comparisons.map(it => (it.before, it.after))
    == [(:using(MethodId(1)), :using(MethodId(3)))]
}

test "the whole class hears the teacher, and a moment can be the only entry" {
  record = journal_of([:presentation(MethodId(0), none)])
  comparisons = around(record.entries, 0, room_of(["a", "b"]).pupils, u32.max_value())
  expect comparisons.map(it => it.outcome()) == [:not_seen, :not_seen]
}
