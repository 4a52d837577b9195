import ./samples { letters, method }

test "a ladder runs from concrete to general, and keeps the order within a level" {
  ladder = Ladder.of([method(0, :general), method(2, :concrete), method(1, :concrete)])
  expect letters(ladder.methods) == "CBA"
}

test "a new prerequisite in the same level moves ahead of the method that needs it" {
  ladder = Ladder.of([method(0, :concrete), method(1, :concrete), method(2, :general)])
  expect letters(ladder.including(method(0, :concrete, needs: [1])).methods) == "BAC"
}

test "prerequisites can't be circular, missing, or more general than what needs them" {
  ladder = Ladder.of([method(0, :concrete), method(1, :concrete, needs: [0]), method(2, :general)])
  for need in [u16(0), 1, 2, 9] {
    expect ladder.including(method(0, :concrete, needs: [need])) fails :too_early(_, _)
  }

  expect Ladder.of([method(0, :concrete), method(0, :general)]) fails :repeated(_)
}

test "removing a method joins up the chain that it was in" {
  ladder = Ladder.of([
    method(0, :concrete),
    method(1, :pictorial, needs: [0]),
    method(2, :general, needs: [1]),
  ])
  shorter = ladder.without(MethodId(1))
  expect shorter.methods == [method(0, :concrete), method(2, :general, needs: [0])]
  expect shorter.unused_id() == MethodId(1)
}

// The page never lists a prerequisite twice, but a file can.
test "a method can be removed though another lists it twice" {
  ladder = Ladder.of([method(0, :concrete), method(1, :general, needs: [0, 0])])
  expect ladder.without(MethodId(0)).methods == [method(1, :general)]
}

type Few = u16 where it < 5

fn builds_on(ladder: Ladder, id: MethodId, base: MethodId) -> Bool {
  (ladder.get(id)?.needs else []).any(need => need == base or builds_on(ladder, need, base))
}

test "removing a method doesn't change which of the others build on which" (
  links: List<(Few, Few)>,
  removed: Few,
) {
  ladder = Ladder.of(
    List.filled_by(
      5,
      id => method(
        u16(id),
        :concrete,
        needs: links.filter(link => link.0 < id and link.1 == id).map(link => u16(link.0)),
      ),
    )
  )
  shorter = ladder.without(MethodId(removed))
  expect shorter.methods.size == 4
  for later in shorter.methods {
    for base in shorter.methods {
      expect builds_on(shorter, later.id, base.id) == builds_on(ladder, later.id, base.id)
    }
  }
}

expect MethodId(25).letter() == "Z" and MethodId(26).letter() == "A2"
