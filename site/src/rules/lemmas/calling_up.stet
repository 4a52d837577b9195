// The proof that calling up the first turn leaves the rest of the proposal as it was.
//
// Nothing in this folder runs. It has the long proofs about presenting, which fit together so:
//
// - search_misses_nothing.stet shows that the search in matching.stet overlooks no way to give a
//   pupil a turn. That's why `share_out` can claim that its sharing is the best one, and
//   `cast` that it's fair to those who go without.
// - same_presenters.stet shows that the best sharing is still the best once a turn has been taken
//   out of it, so the other pupils keep their methods.
// - same_order.stet shows that the other methods stay on the agenda, in their order, when one is
//   presented. `Lesson.call_volunteer` needs only that, since a volunteer may change presenters.
// - This file shows that the queue and the picks lose just what belonged to the first turn, and
//   joins that to the last two in `the_rest_stay`, which `Lesson.present` uses.
import ../agenda { draw_up, has_no_repeats }
import ../discussion {
  Pick, Turn, Wishes, cast, in_force, is_ahead_of, is_possible, offer, propose, queue,
}
import ../journal { Entry, methods_used }
import ../matching
import ../methods { Ladder, Method, MethodId }
import ../room { Pupil, PupilId, Room }
import ./same_order
import ./same_presenters { former_place }

pub proof fn the_rest_stay(
  ladder: Ladder,
  room: Room,
  before: [Entry],
  after: [Entry],
  wishes: Wishes,
  proposed: [Turn],
  rest: [Turn],
) {
  require proposed == propose(ladder, room, before, wishes)
    and rest == propose(ladder, room, after, wishes)
  require proposed.size > 0 and records(after, before, proposed[0])
  claim rest == proposed[1..]

  (was, now) = (casting(ladder, room, before, wishes), casting(ladder, room, after, wishes))
  prove was.turns == proposed and now.turns == rest
  same_order.others_move_up(
    ladder, was.agenda, now.agenda, before, after, wishes.order, wishes.skipped,
  )
  spec gone = (if proposed[0].pupil is some(pupil) { was.pupils.find(pupil) } else { none })
    else was.pupils.size
  queue_closes_up(room, before, after, wishes, proposed[0], was.pupils, now.pupils, gone)
  picks_stay(was, now, wishes.picks, gone)
  cast_stays(was, now, gone)
}

// All that `propose` works out from one journal. The proof compares the casting as it `was` before
// the turn with the casting `now`, a step at a time.
data Casting {
  entries: List<Entry>,
  agenda: List<Method>,
  pupils: List<Pupil>,
  picks: List<Pick>,
  turns: List<Turn>,
}

spec fn casting(ladder: Ladder, room: Room, entries: [Entry], wishes: Wishes) -> Casting {
  agenda = draw_up(ladder, entries, wishes.order, wishes.skipped)
  pupils = queue(room, entries, wishes)
  picks = in_force(wishes.picks, agenda, pupils, entries)
  Casting { entries, agenda, pupils, picks, turns: cast(agenda, pupils, entries, picks) }
}

// The first turn has gone into the journal, and has left the agenda and the queue.
spec fn is_a_turn_later(was: Casting, now: Casting, gone: Int) -> Bool {
  was.agenda.size > 0
    and was.turns.size > 0
    and has_no_repeats(was.agenda)
    and now.agenda == was.agenda[1..]
    and records(now.entries, was.entries, was.turns[0])
    and closes_up(now.pupils, was.pupils, was.turns[0], gone)
}

// The journal has one more entry, which is this turn's presentation.
spec fn records(after: [Entry], before: [Entry], turn: Turn) -> Bool {
  after.size == before.size + 1
    and after[..before.size] == before
    and after[before.size].event == :presentation(turn.method.id, turn.pupil?.id)
}

// The queue

// The presenter has left the queue at `gone`, which is past its end if the teacher took the turn.
spec fn closes_up(fewer: [Pupil], pupils: [Pupil], turn: Turn, gone: Int) -> Bool {
  0 <= gone <= pupils.size
    and pupils.get(gone) == turn.pupil
    and fewer.size == (if gone < pupils.size { pupils.size - 1 } else { pupils.size })
    and every at in 0..fewer.size { fewer[at] == pupils[former_place(at, gone)] }
}

proof fn queue_closes_up(
  room: Room,
  before: [Entry],
  after: [Entry],
  wishes: Wishes,
  turn: Turn,
  pupils: [Pupil],
  fewer: [Pupil],
  gone: Int,
) {
  require records(after, before, turn)
  require pupils == queue(room, before, wishes) and fewer == queue(room, after, wishes)
  require 0 <= gone <= pupils.size and pupils.get(gone) == turn.pupil
  claim closes_up(fewer, pupils, turn, gone)

  spec rest = if gone < pupils.size { pupils[..gone] + pupils[gone + 1..] } else { pupils }
  one_queue(fewer, rest, room)
}

proof fn one_queue(ours: [Pupil], theirs: [Pupil], room: Room) {
  require every later in 0..ours.size {
    every earlier in 0..later { is_ahead_of(ours[earlier], ours[later], room) }
  }

  require every later in 0..theirs.size {
    every earlier in 0..later { is_ahead_of(theirs[earlier], theirs[later], room) }
  }

  require every pupil: Pupil { ours.has(pupil) == theirs.has(pupil) }
  claim ours == theirs

  if ours.size > 0 and theirs.size > 0 { one_queue(ours[1..], theirs[1..], room) }
}

// The picks

// Just the pick for the turn that was taken has lapsed, and none has come into force.
spec fn keeps_other_picks(was: Casting, now: Casting) -> Bool {
  every pick: Pick {
    now.picks.has(pick) == (was.picks.has(pick) and pick.method != was.agenda[0].id)
  }
}

proof fn picks_stay(was: Casting, now: Casting, wished: [Pick], gone: Int) {
  require was.picks == in_force(wished, was.agenda, was.pupils, was.entries)
    and now.picks == in_force(wished, now.agenda, now.pupils, now.entries)
  require was.turns == cast(was.agenda, was.pupils, was.entries, was.picks)
  require is_a_turn_later(was, now, gone)
  claim keeps_other_picks(was, now)

  prove every pick: Pick {
    now.picks.has(pick) == (was.picks.has(pick) and pick.method != was.agenda[0].id)
  } by {
    still_possible(was, now, pick, gone)
  }
}

proof fn still_possible(was: Casting, now: Casting, pick: Pick, gone: Int) {
  require is_a_turn_later(was, now, gone)

  spec was_possible = is_possible(pick, was.agenda, was.pupils, was.entries)
  spec is_still_possible = is_possible(pick, now.agenda, now.pupils, now.entries)
  claim if is_still_possible { was_possible and pick.method != was.agenda[0].id }
  claim if was_possible
      and pick.method != was.agenda[0].id
      and (pick.pupil is none or pick.pupil != was.turns[0].pupil?.id) {
    is_still_possible
  }

  prove every at in 0..was.pupils.size {
    at == gone or now.pupils[if at < gone { at } else { at - 1 }] == was.pupils[at]
  }
}

// The presenters

proof fn cast_stays(was: Casting, now: Casting, gone: Int) {
  require was.turns == cast(was.agenda, was.pupils, was.entries, was.picks)
    and now.turns == cast(now.agenda, now.pupils, now.entries, now.picks)
  require is_a_turn_later(was, now, gone) and keeps_other_picks(was, now)
  claim now.turns == was.turns[1..]

  spec shown = was.agenda[0].id
  offers = was.pupils.map(pupil => offer(pupil.id, was.agenda, was.entries, was.picks))
  later_offers = now.pupils.map(pupil => offer(pupil.id, now.agenda, now.entries, now.picks))
  roles = matching.share_out(offers)
  rest = matching.share_out(later_offers)
  prove every at in 0..now.pupils.size {
    later_offers[at] == offers[former_place(at, gone)].filter(method => method != shown)
  } by {
    offer_shrinks(was, now, now.pupils[at].id)
  }

  same_presenters.others_keep_their_roles(offers, roles, later_offers, rest, shown, gone)
  prove every step in 0..now.turns.size { now.turns[step] == was.turns[step + 1] } by {
    same_holder(roles, rest, now.agenda[step].id, gone)
    prove now.turns[step].pupil == rest.find(now.agenda[step].id).map(at => now.pupils[at])
  }
}

proof fn same_holder(roles: [MethodId?], rest: [MethodId?], method: MethodId, gone: Int) {
  require 0 <= gone <= roles.size and (gone == roles.size or roles[gone] != method)
  require rest.size == (if gone < roles.size { roles.size - 1 } else { roles.size })
  require every at in 0..rest.size { rest[at] == roles[former_place(at, gone)] }
  claim if rest.find(method) is some(at) {
    roles.find(method) is some(was) and was == former_place(at, gone)
  } else {
    roles.find(method) is none
  }
}

// Any other pupil offers what they did before, apart from the method that was shown.
proof fn offer_shrinks(was: Casting, now: Casting, pupil: PupilId) {
  require was.agenda.size > 0 and has_no_repeats(was.agenda) and now.agenda == was.agenda[1..]
  require methods_used(now.entries, pupil) == methods_used(was.entries, pupil)
  require keeps_other_picks(was, now)

  spec shown = was.agenda[0].id

  require every pick in was.picks { pick.method != shown or pick.pupil != pupil }

  claim offer(pupil, now.agenda, now.entries, now.picks)
    == offer(pupil, was.agenda, was.entries, was.picks).filter(method => method != shown)

  filters_agree(
    methods_used(was.entries, pupil),
    shown,
    used => was.agenda.any(method => method.id == used)
      and was.picks.all(pick => (pick.pupil == pupil) == (pick.method == used)),
    used => now.agenda.any(method => method.id == used)
      and now.picks.all(pick => (pick.pupil == pupil) == (pick.method == used)),
  )
}

proof fn filters_agree(
  used: [MethodId],
  shown: MethodId,
  wide: fn(MethodId) -> Bool,
  narrow: fn(MethodId) -> Bool,
) {
  require every id in used { narrow(id) == (wide(id) and id != shown) }
  claim used.filter(narrow) == used.filter(wide).filter(id => id != shown)
}
