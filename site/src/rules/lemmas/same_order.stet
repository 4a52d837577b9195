// The proof that presenting a method, in turn or out of it, adds, drops and moves no other.
// calling_up.stet says how the proofs in this folder fit together.
import ../agenda {
  is_whole_agenda, is_held_back, keeps_order_of, in_ladder_order, yields_only_to_needs,
}
import ../journal { Entry, was_presented, was_seen }
import ../methods { Ladder, Method, MethodId, needs_nothing_later, waits_for }

// The two journals agree on what was seen and presented, apart from one method that's free to go.
pub spec fn differ_only_in(
  shown: Method,
  one: [Entry],
  other: [Entry],
  skipped: [MethodId],
) -> Bool {
  not skipped.has(shown.id)
    and (every need in shown.needs { was_presented(one, need) and was_presented(other, need) })
    and every id: MethodId {
      id == shown.id
        or (was_presented(one, id) == was_presented(other, id)
          and was_seen(one, id) == was_seen(other, id))
    }
}

// Take the presented method out of an order that was allowed, and what's left is allowed too.
pub proof fn others_can_follow(
  ladder: Ladder,
  shown: Method,
  ordered: [Method],
  before: [Entry],
  after: [Entry],
  skipped: [MethodId],
) {
  require ladder.methods.has(shown) and differ_only_in(shown, before, after, skipped)
  require was_presented(after, shown.id)
  require is_permutation(ordered, in_ladder_order(ladder, before, skipped))
  require agenda.respects_prerequisites(ordered, before)

  spec rest = ordered.filter(method => method.id != shown.id)
  claim is_permutation(rest, in_ladder_order(ladder, after, skipped))
  claim agenda.respects_prerequisites(rest, after)
  claim if ordered == in_ladder_order(ladder, before, skipped) {
    rest == in_ladder_order(ladder, after, skipped)
  }

  others_remain(ladder, shown, before, after, skipped)
  still_respects(ordered, shown.id, before, after)
}

// Presenting the first method moves no other, even where the teacher's order doesn't name them all.
pub proof fn others_move_up(
  ladder: Ladder,
  was: [Method],
  now: [Method],
  before: [Entry],
  after: [Entry],
  order: [MethodId],
  skipped: [MethodId],
) {
  require was == agenda.draw_up(ladder, before, order, skipped)
  require now == agenda.draw_up(ladder, after, order, skipped)
  require was.size > 0 and differ_only_in(was[0], before, after, skipped)
  require was_presented(after, was[0].id)
  claim now == was[1..]

  others_can_follow(ladder, was[0], was, before, after, skipped)
  prove was.filter(method => method.id != was[0].id) == was[1..]
  if not order.is_empty() {
    prove is_permutation(now, was[1..])
    prove needs_nothing_later(now)
    prove needs_nothing_later(was[1..])
    prove yields_only_to_needs(was[1..], ladder.methods, order)
    one_arrangement(now, was[1..], ladder.methods, order)
  }
}

proof fn one_arrangement(ours: [Method], theirs: [Method], all: [Method], order: [MethodId]) {
  require is_permutation(ours, theirs)
  require needs_nothing_later(ours) and yields_only_to_needs(ours, all, order)
  require needs_nothing_later(theirs) and yields_only_to_needs(theirs, all, order)
  claim ours == theirs

  if ours.size > 0 {
    prove theirs.has(ours[0]) and ours.has(theirs[0])
    prove not waits_for(ours[0], theirs) and not waits_for(theirs[0], ours)
    one_arrangement(ours[1..], theirs[1..], all, order)
  }
}

proof fn still_respects(ordered: [Method], shown: MethodId, before: [Entry], after: [Entry]) {
  require agenda.respects_prerequisites(ordered, before)
  require every id: MethodId {
    was_presented(after, id) == (was_presented(before, id) or id == shown)
  }

  claim agenda.respects_prerequisites(ordered.filter(method => method.id != shown), after)

  if ordered.size > 0 {
    spec earlier = ordered[..ordered.size - 1]
    still_respects(earlier, shown, before, after)
    prove every need in ordered[ordered.size - 1].needs {
      was_presented(after, need)
        or any method in earlier.filter(method => method.id != shown) { method.id == need }
    }
  }
}

proof fn others_remain(
  ladder: Ladder,
  shown: Method,
  before: [Entry],
  after: [Entry],
  skipped: [MethodId],
) {
  require ladder.methods.has(shown) and differ_only_in(shown, before, after, skipped)
  require was_presented(after, shown.id)
  claim in_ladder_order(ladder, after, skipped)
    == in_ladder_order(ladder, before, skipped).filter(method => method.id != shown.id)

  (was, now) = (in_ladder_order(ladder, before, skipped), in_ladder_order(ladder, after, skipped))
  prove every at in 0..ladder.methods.size {
    now.has(ladder.methods[at])
      == (was.has(ladder.methods[at]) and ladder.methods[at].id != shown.id)
  } by {
    is_on_both(ladder, shown, before, was, after, now, skipped, at)
    is_on_both(ladder, shown, after, now, before, was, skipped, at)
  }

  one_order(now, was.filter(method => method.id != shown.id), ladder.methods)
}

proof fn one_order(ours: [Method], theirs: [Method], all: [Method]) {
  require keeps_order_of(ours, all) and keeps_order_of(theirs, all)
  require every method: Method { ours.has(method) == theirs.has(method) }
  claim ours == theirs

  if ours.size > 0 and theirs.size > 0 {
    prove theirs.has(ours[0]) and ours.has(theirs[0])
    one_order(ours[1..], theirs[1..], all)
  }
}

// A method that nobody used is on an agenda because a later one is, so this works down from the
// top.
proof fn is_on_both(
  ladder: Ladder,
  shown: Method,
  one: [Entry],
  ours: [Method],
  other: [Entry],
  theirs: [Method],
  skipped: [MethodId],
  at: Int,
) {
  require ladder.methods.has(shown) and differ_only_in(shown, one, other, skipped)
  require is_whole_agenda(ours, ladder, one, skipped)
    and is_whole_agenda(theirs, ladder, other, skipped)
  require 0 <= at < ladder.methods.size
  decreases ladder.methods.size - at

  spec all = ladder.methods
  claim if all[at].id != shown.id and ours.has(all[at]) { theirs.has(all[at]) }

  held_back_in_both(ladder, shown, one, other, skipped, at)
  if all[at].id == shown.id or not ours.has(all[at]) or was_seen(one, all[at].id) { return }
  prove any later in at + 1..all.size {
    ours.has(all[later]) and all[later].needs.has(all[at].id) and all[later].id != shown.id
  }

  prove every later in at + 1..all.size {
    if all[later].id != shown.id and ours.has(all[later]) { theirs.has(all[later]) }
  } by {
    is_on_both(ladder, shown, one, ours, other, theirs, skipped, later)
  }

  prove any method in theirs { method.needs.has(all[at].id) }
}

proof fn held_back_in_both(
  ladder: Ladder,
  shown: Method,
  one: [Entry],
  other: [Entry],
  skipped: [MethodId],
  at: Int,
) {
  require ladder.methods.has(shown) and differ_only_in(shown, one, other, skipped)
  require 0 <= at < ladder.methods.size
  decreases at

  spec all = ladder.methods
  claim is_held_back(all, at, one, skipped) == is_held_back(all, at, other, skipped)

  prove every earlier in 0..at {
    is_held_back(all, earlier, one, skipped) == is_held_back(all, earlier, other, skipped)
  } by {
    held_back_in_both(ladder, shown, one, other, skipped, earlier)
  }
}
