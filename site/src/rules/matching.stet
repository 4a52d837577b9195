// Shares out methods among a queue of pupils, who are known here only by their places in it.
//
// Simply giving each method to its first pupil would go wrong when the only child who found a
// general rule also began with the blocks. So pupils who have a method may be moved to another of
// theirs to make room. This is Kuhn's algorithm for a largest matching.
import ./methods { MethodId }

// `offers` has the methods that each pupil could present, and `roles` the one that each will.
spec fn is_matching(offers: [List<MethodId>], roles: [MethodId?]) -> Bool {
  roles.size == offers.size and every pupil in 0..roles.size {
    if roles[pupil] is some(method) {
      offers[pupil].has(method)
        and every other in 0..roles.size { other == pupil or roles[other] != method }
    }
  }
}

pub fn share_out(offers: [List<MethodId>]) -> List<MethodId?> {
  claim is_matching(offers, result)

  // A pupil goes without only if all that they offered went to pupils ahead of them.
  claim every pupil in 0..offers.size {
    if result[pupil] is none {
      every method in offers[pupil] {
        any ahead in 0..pupil { result[ahead] == method }
      }
    }
  }

  var roles: List<MethodId?> = List.filled(offers.size, none)

  // Those who hold these methods have been found to have nowhere else to go.
  var settled = List<MethodId>()
  for pupil in 0..offers.size {
    invariant every behind in pupil..offers.size { roles[behind] is none }
    invariant every method in settled { roles.has(method) }
    invariant every done in 0..pupil {
      if roles[done] is none {
        every method in offers[done] {
          settled.has(method) and any ahead in 0..done { roles[ahead] == method }
        }
      }
    }

    var tried = Set.of(settled)
    if not place(pupil, offers, edit roles, edit tried) { settled.extend(offers[pupil]) }
  }

  roles
}

// Gives the pupil a method that hasn't been tried yet, and moves its holder on if it has one.
fn place(
  pupil: Size,
  offers: [List<MethodId>],
  edit roles: List<MethodId?>,
  edit tried: Set<MethodId>,
) -> Bool {
  proved require pupil < offers.size and is_matching(offers, roles)
  claim is_matching(offers, roles)
  claim every other in 0..roles.size {
    other == pupil or (roles[other] is none) == ((old roles)[other] is none)
  }

  claim every method in old tried { tried.has(method) }
  claim every method in old tried {
    every other in 0..roles.size {
      other == pupil or (roles[other] == method) == ((old roles)[other] == method)
    }
  }

  claim if result { roles[pupil] is some(method) and not (old tried).has(method) }
  claim if not result {
    roles == old roles
      and every method in offers[pupil] { (old tried).has(method) or roles.has(method) }
  }

  if offers[pupil].first_where(method => not tried.has(method) and not roles.has(method))
      is some(free) {
    roles[pupil] = free
    return true
  }

  for method in offers[pupil] {
    invariant roles == old roles
    invariant every earlier in old tried { tried.has(earlier) }

    if tried.has(method) { continue }
    tried.add(method)
    if roles.find(method) is some(holder) and place(holder, offers, edit roles, edit tried) {
      roles[pupil] = method
      return true
    }
  }

  false
}
