// Shares out methods among a queue of pupils, who are known here only by their places in it.
//
// Simply giving each method to its first pupil would go wrong when the only child who found a
// general rule also began with the blocks. So pupils who have a method may be moved to another of
// theirs to make room. This is Kuhn's algorithm for a largest matching.
//
// The same pupils can often be paired with the methods in several ways. Then the first in the queue
// has first choice, the second has the next, and so on. That leaves just one answer, and it's still
// the answer for the rest once any one turn has been taken.
import ./methods { MethodId }

// `offers` has the methods that each pupil could present, with their first choice first, and
// `roles` the one that each will.
spec fn is_matching(offers: [List<MethodId>], roles: [MethodId?]) -> Bool {
  roles.size == offers.size and every pupil in 0..roles.size {
    if roles[pupil] is some(method) {
      offers[pupil].has(method)
        and every other in 0..roles.size { other == pupil or roles[other] != method }
    }
  }
}

pub fn share_out(offers: [List<MethodId>]) -> List<MethodId?> {
  claim is_matching(offers, result)

  // A pupil goes without only if all that they offered went to pupils ahead of them.
  claim every pupil in 0..offers.size {
    if result[pupil] is none {
      every method in offers[pupil] {
        any ahead in 0..pupil { result[ahead] == method }
      }
    }
  }

  var roles = give_turns(offers)

  // Each pupil chooses again, among the methods that those ahead of them have left.
  var chosen = Set<MethodId>()
  for pupil in 0..offers.size {
    if roles[pupil] is none { continue }
    roles[pupil] = none
    var tried = copy chosen
    _ = place(pupil, offers, edit roles, edit tried)
    chosen.add(roles[pupil] else panic("the method that they gave up is free"))
  }

  roles
}

// Settles who gets a turn.
fn give_turns(offers: [List<MethodId>]) -> List<MethodId?> {
  var roles: List<MethodId?> = List.filled(offers.size, none)

  // Those who hold these methods have been found to have nowhere else to go.
  var settled = Set<MethodId>()
  for pupil in 0..offers.size {
    var tried = copy settled
    if not place(pupil, offers, edit roles, edit tried) { settled = tried }
  }

  roles
}

// Gives the pupil the first of their methods that hasn't been tried yet, and is free or can be
// freed by moving its holder on.
fn place(
  pupil: Size,
  offers: [List<MethodId>],
  edit roles: List<MethodId?>,
  edit tried: Set<MethodId>,
) -> Bool {
  proved require pupil < offers.size and is_matching(offers, roles)
  claim is_matching(offers, roles)
  claim every other in 0..roles.size {
    other == pupil or (roles[other] is none) == ((old roles)[other] is none)
  }

  claim every method in old tried { tried.has(method) }
  claim every method in old tried {
    every other in 0..roles.size {
      other == pupil or (roles[other] == method) == ((old roles)[other] == method)
    }
  }

  claim if result { roles[pupil] is some(method) and not (old tried).has(method) }
  claim if not result {
    roles == old roles
      and every method in offers[pupil] { (old tried).has(method) or roles.has(method) }
  }

  for method in offers[pupil] {
    invariant roles == old roles
    invariant every earlier in old tried { tried.has(earlier) }

    if tried.has(method) { continue }
    tried.add(method)
    if roles.find(method) is some(holder) and not place(holder, offers, edit roles, edit tried) {
      continue
    }

    roles[pupil] = method
    return true
  }

  false
}
