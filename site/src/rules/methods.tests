import ./samples { method }

fn letters(ladder: Ladder) -> Text { ladder.methods.map(it => it.id.letter()).join("") }

test "a ladder runs from concrete to general, and keeps the order within a level" {
  ladder = Ladder.of([method(0, :general), method(2, :concrete), method(1, :concrete)])
  expect letters(ladder) == "CBA"
}

test "a new prerequisite in the same level moves ahead of the method that needs it" {
  ladder = Ladder.of([method(0, :concrete), method(1, :concrete), method(2, :general)])
  expect letters(ladder.including(method(0, :concrete, needs: [1]))) == "BAC"
}

test "prerequisites can't be circular, missing, or more general than what needs them" {
  ladder = Ladder.of([method(0, :concrete), method(1, :concrete, needs: [0]), method(2, :general)])
  for need in [u16(0), 1, 2, 9] {
    expect ladder.including(method(0, :concrete, needs: [need])) fails :too_early(_, _)
  }

  expect Ladder.of([method(0, :concrete), method(0, :general)]) fails :repeated(_)
}

test "removing a method joins up the chain that it was in" {
  ladder = Ladder.of([
    method(0, :concrete),
    method(1, :pictorial, needs: [0]),
    method(2, :general, needs: [1]),
  ])
  shorter = ladder.without(MethodId(1))
  expect shorter.methods == [method(0, :concrete), method(2, :general, needs: [0])]
  expect shorter.unused_id() == MethodId(1)
}

expect MethodId(25).letter() == "Z" and MethodId(26).letter() == "A2"
