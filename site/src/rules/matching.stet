// Shares out methods among a queue of pupils, who are known here only by their places in it.
//
// Simply giving each method to its first pupil would go wrong when the only child who found a
// general rule also began with the blocks. So pupils who have a method may be moved to another of
// theirs to make room. This is Kuhn's algorithm for a largest matching.
//
// The same pupils can often be paired with the methods in several ways. Then the first in the queue
// has first choice, the second has the next, and so on. That leaves just one answer, and it's still
// the answer for the rest once any one turn has been taken.
import ./lemmas/search_misses_nothing { are_explored, out_of_reach, stay_within }
import ./methods { MethodId }

// `offers` has the methods that each pupil could present, with their first choice first, and
// `roles` the one that each will.
pub spec fn is_matching(offers: [List<MethodId>], roles: [MethodId?]) -> Bool {
  roles.size == offers.size and every pupil in 0..roles.size {
    if roles[pupil] is some(method) {
      offers[pupil].has(method)
        and every other in 0..roles.size { other == pupil or roles[other] != method }
    }
  }
}

// Everyone before this place in the queue who has a turn in `roles` has one in `other` too.
pub spec fn keeps_turns(roles: [MethodId?], other: [MethodId?], before: Int) -> Bool {
  every pupil in 0..before { roles[pupil] is none or other[pupil] is not none }
}

// A pupil goes without only if their turn would cost someone ahead of them theirs.
pub spec fn is_owed_no_turn(offers: [List<MethodId>], roles: [MethodId?], pupil: Int) -> Bool {
  roles[pupil] is not none or every other: [MethodId?] {
    if is_matching(offers, other) and keeps_turns(roles, other, pupil) { other[pupil] is none }
  }
}

// A pupil could have an earlier choice only by taking someone's turn, or moving someone ahead.
pub spec fn has_best_choice(offers: [List<MethodId>], roles: [MethodId?], pupil: Int) -> Bool {
  every other: [MethodId?] {
    if is_matching(offers, other)
        and keeps_turns(roles, other, roles.size)
        and (every ahead in 0..pupil { other[ahead] == roles[ahead] }) {
      is_no_later(offers[pupil], roles[pupil], other[pupil])
    }
  }
}

pub spec fn is_no_later(offer: [MethodId], role: MethodId?, other: MethodId?) -> Bool {
  (some(given), some(wanted)) = (role, other) else return true
  (offer.find(given) else 0) <= (offer.find(wanted) else 0)
}

pub spec fn is_best(offers: [List<MethodId>], roles: [MethodId?]) -> Bool {
  is_matching(offers, roles) and every pupil in 0..offers.size {
    is_owed_no_turn(offers, roles, pupil) and has_best_choice(offers, roles, pupil)
  }
}

pub fn share_out(offers: [List<MethodId>]) -> List<MethodId?> {
  claim is_best(offers, result)

  var roles = give_turns(offers)
  spec given = roles

  // Each pupil chooses again, among the methods that those ahead of them have left.
  for pupil in 0..offers.size {
    invariant is_matching(offers, roles)
    invariant every at in 0..offers.size { (roles[at] is none) == (given[at] is none) }
    invariant every ahead in 0..pupil { has_best_choice(offers, roles, ahead) }

    if roles[pupil] is none { continue }
    spec before = roles
    roles[pupil] = none
    spec vacated = roles
    var tried = Set.of(roles[..pupil].filter_map(role => role))
    spec chosen = tried
    prove every method: MethodId {
      chosen.has(method) == any ahead in 0..pupil { roles[ahead] == method }
    }

    _ = place(pupil, offers, edit roles, edit tried)
    prove roles[pupil] is not none
    prove every ahead in 0..pupil { roles[ahead] == before[ahead] }
    prove every other: [MethodId?] {
      if is_matching(offers, other)
          and keeps_turns(roles, other, roles.size)
          and (every ahead in 0..pupil { other[ahead] == roles[ahead] }) {
        is_no_later(offers[pupil], roles[pupil], other[pupil])
      }
    } by {
      prove stay_within(chosen, vacated, other)
    }

    prove every ahead in 0..pupil { has_best_choice(offers, roles, ahead) } by {
      prove has_best_choice(offers, before, ahead)
    }
  }

  roles
}

// Settles who gets a turn.
fn give_turns(offers: [List<MethodId>]) -> List<MethodId?> {
  claim is_matching(offers, result)
  claim every pupil in 0..offers.size { is_owed_no_turn(offers, result, pupil) }

  var roles: List<MethodId?> = List.filled(offers.size, none)

  // Those who hold these methods have been found to have nowhere else to go.
  var settled = Set<MethodId>()
  for pupil in 0..offers.size {
    invariant every behind in pupil..offers.size { roles[behind] is none }
    invariant are_explored(Set<MethodId>(), settled, offers, roles)

    var tried = copy settled
    if not place(pupil, offers, edit roles, edit tried) { settled = tried }
  }

  roles
}

// Gives the pupil the first of their methods that hasn't been tried yet, and is free or can be
// freed by moving its holder on.
fn place(
  pupil: Size,
  offers: [List<MethodId>],
  edit roles: List<MethodId?>,
  edit tried: Set<MethodId>,
) -> Bool {
  proved require pupil < offers.size and is_matching(offers, roles)
  claim is_matching(offers, roles)
  claim every other in 0..roles.size {
    other == pupil or (roles[other] is none) == ((old roles)[other] is none)
  }

  claim every method in old tried { tried.has(method) }
  claim every method in old tried {
    every other in 0..roles.size {
      other == pupil or (roles[other] == method) == ((old roles)[other] == method)
    }
  }

  claim if result { roles[pupil] is some(method) and not (old tried).has(method) }
  claim if not result {
    roles == old roles
      and are_explored(old tried, tried, offers, roles)
      and every method in offers[pupil] { tried.has(method) }
  }

  // The search misses nothing.
  claim every other: [MethodId?] {
    if (old roles)[pupil] is none
        and is_matching(offers, other)
        and keeps_turns(old roles, other, offers.size)
        and stay_within(old tried, old roles, other)
        and other[pupil] is not none {
      result and is_no_later(offers[pupil], roles[pupil], other[pupil])
    }
  }

  for at, method in offers[pupil] {
    invariant roles == old roles
    invariant every earlier in 0..at { tried.has(offers[pupil][earlier]) }
    invariant are_explored(old tried, tried, offers, roles)

    if tried.has(method) { continue }
    proof out_of_reach(offers, old tried, tried, roles, pupil)
    tried.add(method)
    if roles.find(method) is some(holder) and not place(holder, offers, edit roles, edit tried) {
      continue
    }

    roles[pupil] = method
    return true
  }

  proof out_of_reach(offers, old tried, tried, roles, pupil)
  false
}
