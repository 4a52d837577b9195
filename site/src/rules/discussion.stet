// Who is proposed to present what. The brief's rules about a discussion are claimed on `propose`.
import json { Json }
import ./agenda {
  climbs, draw_up, drops_no_idea, follows, has_no_repeats, has_nothing_idle, in_ladder_order,
  respects_prerequisites,
}
import ./journal { Entry, has_presented, methods_used, was_presented, was_seen, was_seen_using }
import ./lemmas/search_misses_nothing { went_ahead }
import ./matching
import ./methods { Ladder, Method, MethodId }
import ./room { Pupil, PupilId, Room }

// The teacher's pick for a method. With no pupil, the teacher will show it.
pub data Pick { method: MethodId, pupil: PupilId? }
pub Pick is Json

// What the teacher has asked for. A wish that would break a rule is passed over, so an old one does
// no harm after the journal or the plan has changed.
pub data Wishes {
  order: List<MethodId> = [],
  skipped: List<MethodId> = [],
  picks: List<Pick> = [],
  excused: List<PupilId> = [],
}

pub Wishes is Json

// No other pick is for the same method, or of the same pupil.
spec fn is_uncontested(pick: Pick, picks: [Pick]) -> Bool {
  every other in picks {
    other == pick
      or (other.method != pick.method and (pick.pupil is none or other.pupil != pick.pupil))
  }
}

// Replaces any earlier pick for this method, or of this pupil.
pub fn Wishes.pick(edit self, method: MethodId, pupil: PupilId?) {
  claim @picks.has(Pick { method, pupil }) and is_uncontested(Pick { method, pupil }, @picks)
  claim every pick in @picks { pick == (Pick { method, pupil }) or (old @picks).has(pick) }
  claim every pick in old @picks {
    @picks.has(pick) or pick.method == method or (pupil is not none and pick.pupil == pupil)
  }

  claim identical(self, Wishes { ..old self, picks: @picks })

  @picks.retain(other => other.method != method and (pupil is none or other.pupil != pupil))
  @picks.push(Pick { method, pupil })
}

pub fn Wishes.excuse(edit self, pupil: PupilId) { @excused.push(pupil) }
pub fn Wishes.end_excuse(edit self, pupil: PupilId) { @excused.retain(other => other != pupil) }

pub fn Wishes.leave_out(edit self, method: MethodId) { @skipped.push(method) }
pub fn Wishes.bring_back(edit self, method: MethodId) { @skipped.retain(other => other != method) }

// What's left once the teacher goes back to the page's proposal.
pub fn Wishes.excuses_only(self) -> Wishes {
  claim result.order.is_empty() and result.picks.is_empty() and result.skipped.is_empty()
  claim result.excused == @excused

  Wishes { excused: copy @excused }
}

// A child who was excused isn't put on the spot because the teacher dropped their other wishes.
pub proof fn going_back_spares_the_excused(
  ladder: Ladder,
  room: Room,
  entries: [Entry],
  wishes: Wishes,
) {
  claim every turn in propose(ladder, room, entries, wishes.excuses_only()) {
    if turn.pupil is some(pupil) { not wishes.excused.has(pupil.id) }
  }
}

// With no pupil, the teacher shows the method.
pub data Turn { method: Method, pupil: Pupil? }

pub spec fn is_available(pupil: Pupil, entries: [Entry], wishes: Wishes) -> Bool {
  not pupil.is_absent and not wishes.excused.has(pupil.id) and every entry in entries {
    not (entry.event is :presentation(_, some(who)) and who == pupil.id)
  }
}

// The less often called on is ahead, and ties go by the class list.
pub spec fn is_ahead_of(one: Pupil, other: Pupil, room: Room) -> Bool {
  one.earlier_turns < other.earlier_turns
    or (one.earlier_turns == other.earlier_turns
      and (room.pupils.find(one) else -1) < (room.pupils.find(other) else -1))
}

// The pupils who could still present, with the least often called on first.
pub fn queue(room: Room, entries: [Entry], wishes: Wishes) -> List<Pupil> {
  claim every pupil: Pupil {
    result.has(pupil) == (room.pupils.has(pupil) and is_available(pupil, entries, wishes))
  }

  claim every later in 0..result.size {
    every earlier in 0..later { result[earlier].id != result[later].id }
  }

  claim every later in 0..result.size {
    every earlier in 0..later { is_ahead_of(result[earlier], result[later], room) }
  }

  available = room.present()
    .filter(pupil => not wishes.excused.has(pupil.id) and not has_presented(entries, pupil.id))
  available.sorted_by(pupil => pupil.earlier_turns)
}

// The turns that are still to come.
pub fn propose(ladder: Ladder, room: Room, entries: [Entry], wishes: Wishes) -> List<Turn> {
  // A pupil is proposed only for a method that they were seen using, and only if they're in the
  // room, aren't excused and haven't presented yet.
  claim every turn in result {
    if turn.pupil is some(pupil) {
      was_seen_using(entries, pupil.id, turn.method.id)
        and room.pupils.has(pupil)
        and is_available(pupil, entries, wishes)
    }
  }

  // Nobody is proposed twice.
  claim every later in 0..result.size {
    every earlier in 0..later {
      if result[earlier].pupil is some(a) and result[later].pupil is some(b) { a.id != b.id }
    }
  }

  // The order respects the teachers' prerequisites, and climbs unless they've changed it.
  spec proposed = result.map(turn => turn.method)
  claim every method in proposed { ladder.methods.has(method) }
  claim respects_prerequisites(proposed, entries)
  claim if wishes.order.is_empty() { climbs(proposed) }

  // Their own order adds and drops nothing, and is followed exactly if it breaks no rule.
  claim is_permutation(proposed, in_ladder_order(ladder, entries, wishes.skipped))
  claim follows(proposed, wishes.order, entries)
  claim if wishes.order.is_empty() { proposed == in_ladder_order(ladder, entries, wishes.skipped) }

  // No method is proposed twice, after it's been presented, while it's left out, or for no reason.
  claim has_no_repeats(proposed) and has_nothing_idle(proposed, entries)
  claim every method in proposed {
    not was_presented(entries, method.id) and not wishes.skipped.has(method.id)
  }

  // Leaving a method out holds back what builds on it, and nothing else.
  claim drops_no_idea(proposed, ladder.methods, entries, wishes.skipped)

  // Unless the teacher leaves something out, every method that was seen gets a hearing. The claim
  // above covers this, but by way of `is_held_back`. This stays so that a slip there can't excuse
  // dropping a child's idea.
  claim if wishes.skipped.is_empty() {
    every method in ladder.methods {
      if was_seen(entries, method.id) { was_presented(entries, method.id) or proposed.has(method) }
    }
  }

  // Each of the teacher's picks is followed, unless it would break a rule.
  claim every turn in result {
    every pick in wishes.picks {
      if pick.method == turn.method.id and is_allowed(pick, room, entries, wishes) {
        turn.pupil?.id == pick.pupil
      }
    }
  }

  // On every other turn, no child sits through the discussion while their method is shown by the
  // teacher, or by someone who's been called on more often.
  claim every turn in result {
    if every pick in wishes.picks {
      pick.method != turn.method.id or not is_allowed(pick, room, entries, wishes)
    } {
      every pupil in room.pupils {
        if is_available(pupil, entries, wishes)
            and was_seen_using(entries, pupil.id, turn.method.id) {
          is_fair_to(pupil, turn, result)
        }
      }
    }
  }

  agenda = draw_up(ladder, entries, wishes.order, wishes.skipped)
  pupils = queue(room, entries, wishes)
  cast(agenda, pupils, entries, in_force(wishes.picks, agenda, pupils, entries))
}

internal fn in_force(
  picks: [Pick],
  agenda: [Method],
  pupils: [Pupil],
  entries: [Entry],
) -> List<Pick> {
  claim every pick: Pick {
    result.has(pick)
      == (picks.has(pick)
        and is_possible(pick, agenda, pupils, entries)
        and is_uncontested(pick, picks))
  }

  picks.filter(
    pick => is_possible(pick, agenda, pupils, entries)
      and not picks.any(other => contradicts(other, pick))
  )
}

// A pick is of the teacher, or of an available pupil who was seen using the method, and no other
// pick contradicts it.
spec fn is_allowed(pick: Pick, room: Room, entries: [Entry], wishes: Wishes) -> Bool {
  if not is_uncontested(pick, wishes.picks) { return false }
  picked = pick.pupil else return true
  was_seen_using(entries, picked, pick.method)
    and any pupil in room.pupils { pupil.id == picked and is_available(pupil, entries, wishes) }
}

spec fn is_fair_to(pupil: Pupil, turn: Turn, turns: [Turn]) -> Bool {
  (any other in turns { other.pupil == pupil })
    or (turn.pupil is some(chosen) and chosen.earlier_turns <= pupil.earlier_turns)
}

internal fn cast(agenda: [Method], pupils: [Pupil], entries: [Entry], picks: [Pick]) -> List<Turn> {
  proved require pupils.is_sorted_by(pupil => pupil.earlier_turns)
  proved require every later in 0..pupils.size {
    every earlier in 0..later { pupils[earlier].id != pupils[later].id }
  }

  proved require every pick in picks { is_possible(pick, agenda, pupils, entries) }
  proved require every pick in picks { is_uncontested(pick, picks) }
  claim result.map(turn => turn.method) == agenda
  claim every turn in result {
    every pick in picks {
      if pick.method == turn.method.id { turn.pupil?.id == pick.pupil }
    }
  }

  claim every turn in result {
    if every pick in picks { pick.method != turn.method.id } {
      every pupil in pupils {
        if was_seen_using(entries, pupil.id, turn.method.id) { is_fair_to(pupil, turn, result) }
      }
    }
  }

  offers = pupils.map(pupil => offer(pupil.id, agenda, entries, picks))
  roles = matching.share_out(offers)
  turns = agenda.map(method => Turn { method, pupil: roles.find(method.id).map(at => pupils[at]) })

  // Whoever has no role is behind all those who got the methods that they offered.
  prove every at in 0..pupils.size {
    every method in offers[at] {
      if roles[at] is none {
        any ahead in 0..at { roles[ahead] == method }
      }
    }
  } by {
    went_ahead(offers, roles, at, method)
  }

  // Whoever has a role has the turn for it.
  prove every at in 0..pupils.size {
    every step in 0..turns.size {
      if roles[at] == agenda[step].id { turns[step].pupil == pupils[at] }
    }
  }

  prove every at in 0..pupils.size {
    roles[at] is none or any turn in turns { turn.pupil == pupils[at] }
  }

  turns
}

// A pupil who's been picked offers only that method, and nobody else offers it.
internal fn offer(
  pupil: PupilId,
  agenda: [Method],
  entries: [Entry],
  picks: [Pick],
) -> List<MethodId> {
  claim every id: MethodId {
    result.has(id)
      == (was_seen_using(entries, pupil, id)
        and (any method in agenda { method.id == id })
        and every pick in picks { (pick.pupil == pupil) == (pick.method == id) })
  }

  methods_used(entries, pupil).filter(
    used => agenda.any(method => method.id == used)
      and picks.all(pick => (pick.pupil == pupil) == (pick.method == used))
  )
}

internal fn is_possible(pick: Pick, agenda: [Method], pupils: [Pupil], entries: [Entry]) -> Bool {
  if not agenda.any(method => method.id == pick.method) { return false }
  picked = pick.pupil else return true
  pupils.any(pupil => pupil.id == picked) and methods_used(entries, picked).has(pick.method)
}

// The page never makes two such picks, but a file can have them.
fn contradicts(a: Pick, b: Pick) -> Bool {
  a != b and (a.method == b.method or (a.pupil is not none and a.pupil == b.pupil))
}
