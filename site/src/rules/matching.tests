type Few = u16 where it < 4

fn ids(offers: [List<u16>]) -> List<List<MethodId>> {
  offers.map(offer => offer.map(method => MethodId(method)))
}

test "the only pupil who knows a method is saved for it" {
  expect share_out(ids([[0, 1], [0]])) == [some(MethodId(1)), some(MethodId(0))]
}

test "a pupil keeps their first choice unless someone needs it" {
  expect share_out(ids([[1, 0], [1, 2]])) == [some(MethodId(1)), some(MethodId(2))]
}

// Tries every way of sharing out, and says of each one which pupils get a method.
fn every_outcome(offers: [List<MethodId>], taken: List<MethodId>) -> List<List<Bool>> {
  first = offers.first() else return [[]]
  var outcomes = every_outcome(offers[1..], taken).map(rest => [false] + rest)
  for method in first {
    if taken.has(method) { continue }
    outcomes.append(every_outcome(offers[1..], taken + [method]).map(rest => [true] + rest))
  }

  outcomes
}

test "no sharing covers more methods, or does better by the front of the queue" (
  drawn: List<List<Few>>,
) {
  offers = drawn.first_items(6).map(offer => offer.first_items(3).map(method => MethodId(method)))
  best = every_outcome(offers, []).map(outcome => (outcome.count(it => it), outcome)).max()
  expect best.map(it => it.1) == share_out(offers).map(role => role is not none)
}

test "of two equally good pairings, the pupil who's ahead in the queue has their first choice" {
  expect share_out(ids([[1, 0], [1, 0]])) == [some(MethodId(1)), some(MethodId(0))]
  expect share_out(ids([[0, 1, 2], [0, 1, 2], [0]]))
    == [some(MethodId(1)), some(MethodId(2)), some(MethodId(0))]
}
