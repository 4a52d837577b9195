import ./samples { is_stuck, journal_of, room_of, uses }

const everyone = room_of(["a", "b", "c", "d", "e"]).pupils

test "a pupil counts once, for what they were last seen doing" {
  entries = journal_of([is_stuck(0), uses(1, 0), uses(0, 1), is_stuck(1), uses(2, 1)]).entries
  standings: List<Standing> = [:unobserved, :stuck, :using(MethodId(0)), :using(MethodId(1))]
  expect standings.map(it => head_count(everyone, entries, it)) == [2, 1, 0, 2]
}

test "a hint or a conversation isn't a sighting" {
  entries = journal_of([:hint([PupilId(0)]), :conversation([PupilId(0), PupilId(1)])]).entries
  expect head_count(everyone, entries, :unobserved) == 5
}

test "an earlier time has only what had been seen by then" {
  record = journal_of([uses(1, 0), is_stuck(0), uses(0, 1)])
  expect [59, 60, 120].map(time => standing(record.until(time), PupilId(0)))
    == [:unobserved, :stuck, :using(MethodId(1))]
}

test "the next visits go to the unobserved, and then to those seen longest ago" {
  entries = journal_of([uses(0, 0), uses(3, 0), uses(1, 0), uses(0, 1)]).entries
  expect most_overdue_first(everyone, entries).map(pupil => pupil.name).join("") == "cedba"
}
