// The proof that a method is out of a pupil's reach if the search for a way to free it fails.
// calling_up.stet says how the proofs in this folder fit together.
import ../matching { is_matching, is_owed_no_turn, keeps_turns }
import ../methods { MethodId }

// Each method that's been tried since then has a holder, all of whose methods have been tried.
pub spec fn are_explored(
  then: Set<MethodId>,
  tried: Set<MethodId>,
  offers: [List<MethodId>],
  roles: [MethodId?],
) -> Bool {
  (every method in tried { then.has(method) or roles.has(method) })
    and every holder in 0..roles.size {
      if roles[holder] is some(method) and tried.has(method) and not then.has(method) {
        every choice in offers[holder] { tried.has(choice) }
      }
    }
}

// Each of these methods has a holder, who has one of them in `other` too.
pub spec fn stay_within(methods: Set<MethodId>, roles: [MethodId?], other: [MethodId?]) -> Bool {
  (every method in methods { roles.has(method) }) and every holder in 0..roles.size {
    if roles[holder] is some(method) and methods.has(method) {
      other[holder] is some(moved) and methods.has(moved)
    }
  }
}

// There are as many holders as methods, so none is left over for anyone else.
proof fn none_to_spare(
  offers: [List<MethodId>],
  methods: [MethodId],
  roles: [MethodId?],
  other: [MethodId?],
  pupil: Int,
) {
  require is_matching(offers, other) and roles.size == offers.size and 0 <= pupil < offers.size
  require every method in methods { roles.has(method) and roles[pupil] != method }
  require every holder in 0..roles.size {
    if roles[holder] is some(method) and methods.has(method) {
      other[holder] is some(moved) and methods.has(moved)
    }
  }

  decreases methods.size
  claim every method in methods { other[pupil] != method }

  if other[pupil] is some(taken) and methods.has(taken) and roles.find(taken) is some(holder) {
    none_to_spare(offers, methods.filter(method => method != taken), roles, other, holder)
  }
}

// No sharing that keeps everyone's turn has a method for this pupil among those that were tried.
pub proof fn out_of_reach(
  offers: [List<MethodId>],
  then: Set<MethodId>,
  tried: Set<MethodId>,
  roles: [MethodId?],
  pupil: Int,
) {
  require is_matching(offers, roles) and 0 <= pupil < offers.size
  require are_explored(then, tried, offers, roles) and every method in then { tried.has(method) }
  claim every other: [MethodId?] {
    if roles[pupil] is none
        and is_matching(offers, other)
        and keeps_turns(roles, other, roles.size)
        and stay_within(then, roles, other) {
      every method in tried { other[pupil] != method }
    }
  } by {
    prove stay_within(tried, roles, other)
    none_to_spare(offers, tried.keys(), roles, other, pupil)
  }
}

// If a pupil goes without, each method that they offered went to a pupil ahead of them. Otherwise
// they could just take it from whoever has it.
pub proof fn went_ahead(
  offers: [List<MethodId>],
  roles: [MethodId?],
  pupil: Int,
  method: MethodId,
) {
  require is_matching(offers, roles) and 0 <= pupil < offers.size
  require is_owed_no_turn(offers, roles, pupil)
    and roles[pupil] is none
    and offers[pupil].has(method)
  claim any ahead in 0..pupil { roles[ahead] == method }

  spec other = range_list(0, roles.size).map(at => if at == pupil {
    some(method)
  } else if roles[at] == method {
    none
  } else {
    roles[at]
  })

  prove is_matching(offers, other)
  prove not keeps_turns(roles, other, pupil)
}
