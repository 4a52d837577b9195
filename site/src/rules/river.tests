import ./samples { is_stuck, journal_of, method, room_of, uses }

test "the bands follow the head counts" {
  record = journal_of([is_stuck(0), uses(1, 0), uses(0, 0)])
  stack = bands(Ladder.of([method(0, :concrete)]), room_of(["a", "b", "c"]).pupils, record)
  expect stack.map(band => band.outline(150)) == [
    "M0 0H0V0H60V0H150V1H60V2H0Z",
    "M0 0H0V2H60V1H120V1H150V3H120V2H60V2H0Z",
    "M0 0H0V2H120V3H150V3H120V3H0Z",
  ]
}
