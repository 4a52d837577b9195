// The proof that calling up the first turn leaves the rest of the proposal as it was.
//
// Nothing in this folder runs. It has the long proofs about presenting, which fit together so:
//
// - search_misses_nothing.stet shows that the search in matching.stet overlooks no way to give a
//   pupil a turn. That's why `share_out` can claim that its sharing is the best one.
// - same_presenters.stet shows that the best sharing is still the best once a turn has been taken
//   out of it, so the other pupils keep their methods.
// - same_order.stet shows that the other methods stay on the agenda, in their order, when one is
//   presented. `Lesson.call_volunteer` needs only that, since a volunteer may change presenters.
// - This file shows that the queue and the picks lose just what belonged to the first turn, and
//   joins that to the last two in `the_rest_stay`, which `Lesson.present` uses.
import ../agenda { draw_up, has_no_repeats }
import ../discussion {
  Pick, Turn, Wishes, cast, in_force, is_ahead_of, is_possible, offer, propose, queue,
}
import ../journal { Entry, methods_used }
import ../matching
import ../methods { Ladder, Method, MethodId }
import ../room { Pupil, PupilId, Room }
import ./same_order
import ./same_presenters { former_place }

// The journal has one more entry, which is this turn's presentation.
spec fn records(after: [Entry], before: [Entry], turn: Turn) -> Bool {
  after.size == before.size + 1
    and after[..before.size] == before
    and after[before.size].event == :presentation(turn.method.id, turn.pupil?.id)
}

pub proof fn the_rest_stay(
  ladder: Ladder,
  room: Room,
  before: [Entry],
  after: [Entry],
  wishes: Wishes,
  was: [Turn],
  now: [Turn],
) {
  require was == propose(ladder, room, before, wishes)
    and now == propose(ladder, room, after, wishes)
  require was.size > 0 and records(after, before, was[0])
  claim now == was[1..]

  agenda = draw_up(ladder, before, wishes.order, wishes.skipped)
  left = draw_up(ladder, after, wishes.order, wishes.skipped)
  prove agenda.size > 0 and agenda[0] == was[0].method
  same_order.others_move_up(ladder, agenda, left, before, after, wishes.order, wishes.skipped)
  pupils = queue(room, before, wishes)
  fewer = queue(room, after, wishes)
  spec gone = (if was[0].pupil is some(pupil) { pupils.find(pupil) } else { none }) else pupils.size
  queue_closes_up(room, before, after, wishes, was[0], pupils, fewer, gone)
  picks = in_force(wishes.picks, agenda, pupils, before)
  later_picks = in_force(wishes.picks, left, fewer, after)
  is_cast(ladder, room, before, wishes)
  is_cast(ladder, room, after, wishes)
  picks_stay(
    wishes.picks, agenda, pupils, before, picks, was, left, fewer, after, later_picks, gone,
  )
  cast_stays(agenda, pupils, before, picks, was, left, fewer, after, later_picks, now, gone)
}

// The steps of `propose`, so that the proof can compare them one at a time.
proof fn is_cast(ladder: Ladder, room: Room, entries: [Entry], wishes: Wishes) {
  spec agenda = draw_up(ladder, entries, wishes.order, wishes.skipped)
  spec pupils = queue(room, entries, wishes)
  claim propose(ladder, room, entries, wishes)
    == cast(agenda, pupils, entries, in_force(wishes.picks, agenda, pupils, entries))
}

// Just the pick for the turn that was taken lapses, and none comes into force.
proof fn picks_stay(
  wished: [Pick],
  agenda: [Method],
  pupils: [Pupil],
  before: [Entry],
  picks: [Pick],
  was: [Turn],
  left: [Method],
  fewer: [Pupil],
  after: [Entry],
  later_picks: [Pick],
  gone: Int,
) {
  require picks == in_force(wished, agenda, pupils, before)
    and later_picks == in_force(wished, left, fewer, after)
  require was == cast(agenda, pupils, before, picks)
  require agenda.size > 0 and has_no_repeats(agenda) and left == agenda[1..]
  require records(after, before, was[0]) and closes_up(fewer, pupils, was[0], gone)
  claim every pick: Pick {
    later_picks.has(pick) == (picks.has(pick) and pick.method != agenda[0].id)
  } by {
    still_possible(pick, agenda, pupils, before, left, fewer, after, was[0], gone)
  }
}

proof fn still_possible(
  pick: Pick,
  agenda: [Method],
  pupils: [Pupil],
  before: [Entry],
  left: [Method],
  fewer: [Pupil],
  after: [Entry],
  turn: Turn,
  gone: Int,
) {
  require agenda.size > 0 and has_no_repeats(agenda) and left == agenda[1..]
  require records(after, before, turn) and closes_up(fewer, pupils, turn, gone)
  claim if is_possible(pick, left, fewer, after) {
    is_possible(pick, agenda, pupils, before) and pick.method != agenda[0].id
  }

  claim if is_possible(pick, agenda, pupils, before)
      and pick.method != agenda[0].id
      and (pick.pupil is none or pick.pupil != turn.pupil?.id) {
    is_possible(pick, left, fewer, after)
  }

  prove every at in 0..pupils.size {
    at == gone or fewer[if at < gone { at } else { at - 1 }] == pupils[at]
  }
}

// The presenter has left the queue at `gone`, which is past its end if the teacher took the turn.
spec fn closes_up(fewer: [Pupil], pupils: [Pupil], turn: Turn, gone: Int) -> Bool {
  0 <= gone <= pupils.size
    and pupils.get(gone) == turn.pupil
    and fewer.size == (if gone < pupils.size { pupils.size - 1 } else { pupils.size })
    and every at in 0..fewer.size { fewer[at] == pupils[former_place(at, gone)] }
}

proof fn queue_closes_up(
  room: Room,
  before: [Entry],
  after: [Entry],
  wishes: Wishes,
  turn: Turn,
  pupils: [Pupil],
  fewer: [Pupil],
  gone: Int,
) {
  require records(after, before, turn)
  require pupils == queue(room, before, wishes) and fewer == queue(room, after, wishes)
  require 0 <= gone <= pupils.size and pupils.get(gone) == turn.pupil
  claim closes_up(fewer, pupils, turn, gone)

  spec rest = if gone < pupils.size { pupils[..gone] + pupils[gone + 1..] } else { pupils }
  one_queue(fewer, rest, room)
}

proof fn one_queue(ours: [Pupil], theirs: [Pupil], room: Room) {
  require every later in 0..ours.size {
    every earlier in 0..later { is_ahead_of(ours[earlier], ours[later], room) }
  }

  require every later in 0..theirs.size {
    every earlier in 0..later { is_ahead_of(theirs[earlier], theirs[later], room) }
  }

  require every pupil: Pupil { ours.has(pupil) == theirs.has(pupil) }
  claim ours == theirs

  if ours.size > 0 and theirs.size > 0 { one_queue(ours[1..], theirs[1..], room) }
}

proof fn cast_stays(
  agenda: [Method],
  pupils: [Pupil],
  before: [Entry],
  picks: [Pick],
  was: [Turn],
  left: [Method],
  fewer: [Pupil],
  after: [Entry],
  later_picks: [Pick],
  now: [Turn],
  gone: Int,
) {
  require was == cast(agenda, pupils, before, picks)
    and now == cast(left, fewer, after, later_picks)
  require agenda.size > 0 and has_no_repeats(agenda) and left == agenda[1..]
  require records(after, before, was[0]) and closes_up(fewer, pupils, was[0], gone)
  require every pick: Pick {
    later_picks.has(pick) == (picks.has(pick) and pick.method != agenda[0].id)
  }

  claim now == was[1..]

  spec shown = agenda[0].id
  offers = pupils.map(pupil => offer(pupil.id, agenda, before, picks))
  later_offers = fewer.map(pupil => offer(pupil.id, left, after, later_picks))
  roles = matching.share_out(offers)
  rest = matching.share_out(later_offers)
  prove every at in 0..fewer.size {
    later_offers[at] == offers[former_place(at, gone)].filter(method => method != shown)
  } by {
    offer_shrinks(fewer[at].id, agenda, before, picks, left, after, later_picks)
  }

  same_presenters.others_keep_their_roles(offers, roles, later_offers, rest, shown, gone)
  prove every step in 0..now.size { now[step] == was[step + 1] } by {
    same_holder(roles, rest, left[step].id, gone)
    prove now[step].pupil == rest.find(left[step].id).map(at => fewer[at])
  }
}

proof fn same_holder(roles: [MethodId?], rest: [MethodId?], method: MethodId, gone: Int) {
  require 0 <= gone <= roles.size and (gone == roles.size or roles[gone] != method)
  require rest.size == (if gone < roles.size { roles.size - 1 } else { roles.size })
  require every at in 0..rest.size { rest[at] == roles[former_place(at, gone)] }
  claim if rest.find(method) is some(at) {
    roles.find(method) is some(was) and was == former_place(at, gone)
  } else {
    roles.find(method) is none
  }
}

// Any other pupil offers what they did before, apart from the method that was shown.
proof fn offer_shrinks(
  pupil: PupilId,
  agenda: [Method],
  before: [Entry],
  picks: [Pick],
  left: [Method],
  after: [Entry],
  later_picks: [Pick],
) {
  require agenda.size > 0 and has_no_repeats(agenda) and left == agenda[1..]
  require methods_used(after, pupil) == methods_used(before, pupil)
  require every pick: Pick {
    later_picks.has(pick) == (picks.has(pick) and pick.method != agenda[0].id)
  }

  require every pick in picks { pick.method != agenda[0].id or pick.pupil != pupil }
  claim offer(pupil, left, after, later_picks)
    == offer(pupil, agenda, before, picks).filter(method => method != agenda[0].id)

  filters_agree(
    methods_used(before, pupil),
    agenda[0].id,
    used => agenda.any(method => method.id == used)
      and picks.all(pick => (pick.pupil == pupil) == (pick.method == used)),
    used => left.any(method => method.id == used)
      and later_picks.all(pick => (pick.pupil == pupil) == (pick.method == used)),
  )
}

proof fn filters_agree(
  used: [MethodId],
  shown: MethodId,
  wide: fn(MethodId) -> Bool,
  narrow: fn(MethodId) -> Bool,
) {
  require every id in used { narrow(id) == (wide(id) and id != shown) }
  claim used.filter(narrow) == used.filter(wide).filter(id => id != shown)
}
