// The agenda is the methods that are still to come in a discussion, in their order. A method that
// "waits" does so for a prerequisite.
import ./journal { Entry, was_presented, was_seen }
import ./methods {
  Flaw, Ladder, Method, MethodId, needs_nothing_later, prerequisites_first, waits_for,
}

// Each method's prerequisites have been presented already, or come earlier in the list.
pub spec fn respects_prerequisites(agenda: [Method], entries: [Entry]) -> Bool {
  every at in 0..agenda.size {
    every need in agenda[at].needs {
      (any entry in entries { entry.event is :presentation(shown, _) and shown == need })
        or (any earlier in 0..at { agenda[earlier].id == need })
    }
  }
}

pub spec fn has_no_repeats(agenda: [Method]) -> Bool {
  every later in 0..agenda.size {
    every earlier in 0..later { agenda[earlier].id != agenda[later].id }
  }
}

pub spec fn climbs(agenda: [Method]) -> Bool {
  every later in 0..agenda.size {
    every earlier in 0..later { Int(agenda[earlier].level) <= Int(agenda[later].level) }
  }
}

// The order names each of these methods, and in this sequence, though it may name others too.
pub spec fn names_in_turn(order: [MethodId], wished: [Method]) -> Bool {
  every later in 0..wished.size {
    order.find(wished[later].id) is some(second) and every earlier in 0..later {
      order.find(wished[earlier].id) is some(first) and first < second
    }
  }
}

// If the order names all these methods, and none ahead of its prerequisites, they're in that order.
pub spec fn follows(agenda: [Method], order: [MethodId], entries: [Entry]) -> Bool {
  every wished: [Method] {
    if is_permutation(wished, agenda)
        and names_in_turn(order, wished)
        and respects_prerequisites(wished, entries) {
      agenda == wished
    }
  }
}

// The method at this place in the ladder hasn't been presented, and the teacher left out either it
// or something that it's still waiting for.
pub spec fn is_held_back(all: [Method], at: Int, entries: [Entry], skipped: [MethodId]) -> Bool {
  decreases max(at, 0)
  claim if skipped.is_empty() { not result }

  if at < 0 or at >= all.size or was_presented(entries, all[at].id) { return false }
  skipped.has(all[at].id) or any earlier in 0..at {
    all[at].needs.has(all[earlier].id) and is_held_back(all, earlier, entries, skipped)
  }
}

// A method that was seen, and hasn't been presented, is on the agenda unless it's held back.
pub spec fn drops_no_idea(
  agenda: [Method],
  all: [Method],
  entries: [Entry],
  skipped: [MethodId],
) -> Bool {
  every at in 0..all.size {
    if was_seen(entries, all[at].id) and not was_presented(entries, all[at].id) {
      agenda.has(all[at]) == not is_held_back(all, at, entries, skipped)
    }
  }
}

// A method that nobody used is there only because another one there builds on it.
pub spec fn has_nothing_idle(agenda: [Method], entries: [Entry]) -> Bool {
  every method in agenda {
    was_seen(entries, method.id) or any other in agenda { other.needs.has(method.id) }
  }
}

pub spec fn keeps_order_of(agenda: [Method], all: [Method]) -> Bool {
  every later in 0..agenda.size {
    every earlier in 0..later {
      (all.find(agenda[earlier]) else -1) < (all.find(agenda[later]) else -1)
    }
  }
}

// The agenda has just the methods that are still to come, in the ladder's order.
pub spec fn is_whole_agenda(
  agenda: [Method],
  ladder: Ladder,
  entries: [Entry],
  skipped: [MethodId],
) -> Bool {
  (every method in agenda {
    ladder.methods.has(method) and not was_presented(entries, method.id)
  })
    and drops_no_idea(agenda, ladder.methods, entries, skipped)
    and has_nothing_idle(agenda, entries)
    and respects_prerequisites(agenda, entries)
    and keeps_order_of(agenda, ladder.methods)
}

// The teacher's order decides which of two methods goes first, or else the ladder's does.
pub spec fn goes_before(one: Method, other: Method, all: [Method], order: [MethodId]) -> Bool {
  (ours, theirs) = (rank(one, all, order), rank(other, all, order))
  ours < theirs or (ours == theirs and (all.find(one) else -1) < (all.find(other) else -1))
}

// A method is overtaken only while it's waiting for a prerequisite.
pub spec fn yields_only_to_needs(agenda: [Method], all: [Method], order: [MethodId]) -> Bool {
  every later in 0..agenda.size {
    every earlier in 0..later {
      goes_before(agenda[earlier], agenda[later], all, order)
        or waits_for(agenda[later], agenda[earlier..])
    }
  }
}

// `order` is the teacher's own order, if they've chosen one, and `skipped` is what they left out.
pub fn draw_up(
  ladder: Ladder,
  entries: [Entry],
  order: [MethodId],
  skipped: [MethodId],
) -> List<Method> {
  claim respects_prerequisites(result, entries) and has_no_repeats(result)
  claim every method in result {
    ladder.methods.has(method)
      and not skipped.has(method.id)
      and not was_presented(entries, method.id)
  }

  claim if order.is_empty() {
    climbs(result) and result == in_ladder_order(ladder, entries, skipped)
  }

  // An order adds and drops nothing, and one that breaks no rule is followed exactly.
  claim is_permutation(result, in_ladder_order(ladder, entries, skipped))
  claim follows(result, order, entries)
  claim if not order.is_empty() { yields_only_to_needs(result, ladder.methods, order) }

  // No child's idea is dropped unless the teacher leaves it out, or something that it builds on.
  claim drops_no_idea(result, ladder.methods, entries, skipped)
  claim has_nothing_idle(result, entries)

  // Only what's still to come is put in order, since a presented method mustn't hold another back.
  agenda = in_ladder_order(ladder, entries, skipped)

  // Nothing on the agenda has been presented, so a prerequisite that's on it has to come earlier.
  prove every wished: [Method] {
    if is_permutation(wished, agenda) and respects_prerequisites(wished, entries) {
      needs_nothing_later(wished)
    }
  }

  if order.is_empty() { agenda } else { rearranged(agenda, ladder.methods, order) }
}

// The agenda as it is when the teacher has set no order.
pub fn in_ladder_order(ladder: Ladder, entries: [Entry], skipped: [MethodId]) -> List<Method> {
  claim is_whole_agenda(result, ladder, entries, skipped)

  without_unneeded(reachable(ladder, entries, skipped), entries)
}

// Fails if the teacher's order has a method ahead of its prerequisite, so that they can be told.
pub fn check_order(wished: [Method], entries: [Entry]) {
  claim succeeds == respects_prerequisites(wished, entries)

  for at, method in wished {
    need = method.needs.first_where(it => not is_heard(it, wished[..at], entries)) else continue
    fail Flaw.too_early(method.id, need)
  }
}

// The teacher's order, with one method put ahead of those on the agenda.
pub fn order_led_by(
  first: MethodId,
  agenda: [Method],
  all: [Method],
  order: [MethodId],
) -> List<MethodId> {
  proved require has_no_repeats(agenda)
  claim result.first() == first
  claim every method: Method {
    if method.id == first and (every other in agenda { other.id != first }) {
      names_in_turn(result, [method] + agenda)
    }
  }

  // Those that joined after the last move are named too, or one could get ahead of it.
  var others = agenda.list()

  // One that's left out keeps its place, for when it's brought back.
  for method in all {
    invariant names_in_turn(others.map(other => other.id), agenda)

    if method.id == first or not order.has(method.id) { continue }
    if agenda.any(other => other.id == method.id) { continue }
    after = others.find_where(other => rank(other, all, order) > rank(method, all, order))
    others.insert(after else others.size, method)
  }

  [first] + others.map(method => method.id)
}

// Puts the named methods in the teacher's order. Any other, such as a new surprise, goes after the
// last of them that's no more general than it is, even if that one has left the agenda.
fn rearranged(agenda: [Method], all: [Method], order: [MethodId]) -> List<Method> {
  proved require has_no_repeats(agenda) and needs_nothing_later(agenda)
  proved require keeps_order_of(agenda, all)
  claim is_permutation(result, agenda)
  claim yields_only_to_needs(result, all, order)
  claim has_no_repeats(result)
  claim needs_nothing_later(result)
  claim every wished: [Method] {
    if is_permutation(wished, agenda)
        and names_in_turn(order, wished)
        and needs_nothing_later(wished) {
      result == wished
    }
  }

  ranked = agenda.sorted_by(method => rank(method, all, order))
  prove every wished: [Method] {
    if is_permutation(wished, agenda) and names_in_turn(order, wished) { ranked == wished }
  } by {
    // No two ranks tie, so the sort can end in only one way.
    prove every later in 0..wished.size {
      every earlier in 0..later {
        rank(wished[earlier], all, order) < rank(wished[later], all, order)
      }
    }
  }

  prove every later in 0..ranked.size {
    every earlier in 0..later { goes_before(ranked[earlier], ranked[later], all, order) }
  }

  prerequisites_first(ranked)
}

fn rank(method: Method, all: [Method], order: [MethodId]) -> (Int, Bool) {
  if order.find(method.id) is some(at) { return (at, false) }
  simpler = all.filter(other => Int(other.level) <= Int(method.level))
  (simpler.filter_map(other => order.find(other.id)).max() else -1, true)
}

// Leaves out what's been presented, what's skipped, and whatever builds on something skipped.
fn reachable(ladder: Ladder, entries: [Entry], skipped: [MethodId]) -> List<Method> {
  claim respects_prerequisites(result, entries) and has_no_repeats(result)
  claim every method in result {
    ladder.methods.has(method)
      and not skipped.has(method.id)
      and not was_presented(entries, method.id)
  }

  claim climbs(result) and keeps_order_of(result, ladder.methods)
  claim every at in 0..ladder.methods.size {
    if not was_presented(entries, ladder.methods[at].id) {
      result.has(ladder.methods[at]) == not is_held_back(ladder.methods, at, entries, skipped)
    }
  }

  var agenda = List<Method>()
  for method in ladder.methods {
    if skipped.has(method.id) or is_heard(method.id, agenda, entries) { continue }
    if method.needs.all(need => is_heard(need, agenda, entries)) { agenda.push(method) }
  }

  agenda
}

// Whether the class will have heard a method by the end of this agenda.
fn is_heard(id: MethodId, agenda: [Method], entries: [Entry]) -> Bool {
  was_presented(entries, id) or agenda.any(method => method.id == id)
}

// A method that nobody used stays only as a stepping stone to one that somebody did.
fn without_unneeded(open: [Method], entries: [Entry]) -> List<Method> {
  proved require respects_prerequisites(open, entries) and has_no_repeats(open)
  claim respects_prerequisites(result, entries) and has_no_repeats(result)
  claim every method in result { open.has(method) }
  claim every method in open {
    if was_seen(entries, method.id) { result.has(method) }
  }

  claim if climbs(open) { climbs(result) }
  claim every all: [Method] {
    if keeps_order_of(open, all) { keeps_order_of(result, all) }
  }

  claim has_nothing_idle(result, entries)

  var agenda = open.list()
  loop {
    unneeded = agenda.find_where(method => not is_needed(method.id, agenda, entries))
    _ = agenda.remove(unneeded else return agenda)
  }
}

fn is_needed(id: MethodId, agenda: [Method], entries: [Entry]) -> Bool {
  was_seen(entries, id) or agenda.any(method => method.needs.has(id))
}
