// The proof that the others keep their methods when one turn has been taken.
// calling_up.stet says how the proofs in this folder fit together.
import ../matching {
  has_best_choice, is_best, is_matching, is_no_later, is_owed_no_turn, keeps_turns,
}
import ../methods { MethodId }

// Where a pupil was in the queue before the one at `gone` left it.
pub spec fn former_place(at: Int, gone: Int) -> Int {
  if at < gone { at } else { at + 1 }
}

// `fewer` is `offers` without a method and whoever showed it. For the teacher, `gone` is past the
// end of the queue.
pub spec fn is_what_remains(
  fewer: [List<MethodId>],
  offers: [List<MethodId>],
  roles: [MethodId?],
  shown: MethodId,
  gone: Int,
) -> Bool {
  0 <= gone <= offers.size
    and fewer.size == (if gone < offers.size { offers.size - 1 } else { offers.size })
    and (every pupil in 0..offers.size { (roles[pupil] == shown) == (pupil == gone) })
    and every at in 0..fewer.size {
      fewer[at] == offers[former_place(at, gone)].filter(method => method != shown)
    }
}

// Each sharing would do in the other's place, so neither can be the better one.
pub proof fn others_keep_their_roles(
  offers: [List<MethodId>],
  roles: [MethodId?],
  fewer: [List<MethodId>],
  rest: [MethodId?],
  shown: MethodId,
  gone: Int,
) {
  require is_best(offers, roles) and is_best(fewer, rest)
  require is_what_remains(fewer, offers, roles, shown, gone)
  claim every at in 0..rest.size { rest[at] == roles[former_place(at, gone)] }

  spec shortened = range_list(0, rest.size).map(at => roles[former_place(at, gone)])
  spec restored = range_list(0, roles.size).map(pupil => if pupil == gone {
    some(shown)
  } else {
    rest[if pupil < gone { pupil } else { pupil - 1 }]
  })

  prove is_matching(offers, restored)
  same_turns(offers, roles, restored, fewer, rest, shortened, shown, gone, rest.size)
  same_choices(offers, roles, restored, fewer, rest, shortened, shown, gone, rest.size)
}

// `shortened` is `roles` without the turn that was taken, and `restored` is `rest` with it.
spec fn are_rivals(
  offers: [List<MethodId>],
  roles: [MethodId?],
  restored: [MethodId?],
  fewer: [List<MethodId>],
  rest: [MethodId?],
  shortened: [MethodId?],
  shown: MethodId,
  gone: Int,
) -> Bool {
  is_best(offers, roles)
    and is_best(fewer, rest)
    and is_what_remains(fewer, offers, roles, shown, gone)
    and is_matching(fewer, shortened)
    and is_matching(offers, restored)
    and (every at in 0..rest.size { shortened[at] == roles[former_place(at, gone)] })
    and every pupil in 0..roles.size {
      restored[pupil]
        == if pupil == gone {
          some(shown)
        } else {
          rest[if pupil < gone { pupil } else { pupil - 1 }]
        }
    }
}

// Down the queue, the same pupils have turns in both.
proof fn same_turns(
  offers: [List<MethodId>],
  roles: [MethodId?],
  restored: [MethodId?],
  fewer: [List<MethodId>],
  rest: [MethodId?],
  shortened: [MethodId?],
  shown: MethodId,
  gone: Int,
  count: Int,
) {
  require are_rivals(offers, roles, restored, fewer, rest, shortened, shown, gone)
  require 0 <= count <= rest.size
  decreases count
  claim every at in 0..count { (rest[at] is none) == (shortened[at] is none) }

  if count == 0 { return }
  same_turns(offers, roles, restored, fewer, rest, shortened, shown, gone, count - 1)
  spec at = count - 1
  spec pupil = former_place(at, gone)

  // Neither can deny this pupil a turn that the other has for them.
  prove is_owed_no_turn(fewer, rest, at) and keeps_turns(rest, shortened, at)
  prove is_owed_no_turn(offers, roles, pupil) and keeps_turns(roles, restored, pupil)
}

// Down the queue again, each pupil likes neither of their two methods better than the other.
proof fn same_choices(
  offers: [List<MethodId>],
  roles: [MethodId?],
  restored: [MethodId?],
  fewer: [List<MethodId>],
  rest: [MethodId?],
  shortened: [MethodId?],
  shown: MethodId,
  gone: Int,
  count: Int,
) {
  require are_rivals(offers, roles, restored, fewer, rest, shortened, shown, gone)
  require every at in 0..rest.size { (rest[at] is none) == (shortened[at] is none) }
  require 0 <= count <= rest.size
  decreases count
  claim every at in 0..count { rest[at] == shortened[at] }

  if count == 0 { return }
  same_choices(offers, roles, restored, fewer, rest, shortened, shown, gone, count - 1)
  spec at = count - 1
  spec pupil = former_place(at, gone)
  prove has_best_choice(offers, roles, pupil) and keeps_turns(roles, restored, roles.size)
  prove every ahead in 0..pupil { restored[ahead] == roles[ahead] }
  if rest[at] is some(ours) and shortened[at] is some(theirs) {
    one_choice(offers[pupil], shown, ours, theirs)
  }
}

// Taking a method out of an offer leaves the others in their order.
proof fn one_choice(offer: [MethodId], shown: MethodId, ours: MethodId, theirs: MethodId) {
  require offer.has(ours) and offer.has(theirs) and ours != shown and theirs != shown
  require is_no_later(offer.filter(method => method != shown), ours, theirs)
    and is_no_later(offer, theirs, ours)
  claim ours == theirs

  if offer[0] != ours and offer[0] != theirs { one_choice(offer[1..], shown, ours, theirs) }
}
