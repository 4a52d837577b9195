// One lesson: its plan, its class and its record. This is what gets saved.
import json { Json }
import ./agenda
import ./census
import ./discussion { Turn, Wishes }
import ./journal {
  Entry, Event, Journal, Work, has_presented, methods_used, was_presented, was_seen, was_seen_using,
}
import ./methods { Ladder, Level, Method, MethodId }
import ./out_of_turn
import ./presentations
import ./room { Pupil, PupilId, Room }
import ./stopwatch { Stopwatch }

pub data Lesson {
  title: Text,
  problem: Text = "",
  prepared_hints: Text = "",
  room: Room,
  ladder: Ladder,
  journal: Journal = Journal(),
  wishes: Wishes = Wishes {},
  stopwatch: Stopwatch = Stopwatch {},

  // Clearing starts a new clock, so Undo has to know whether it's crossing a clear.
  times_cleared: u32 = 0,
}

pub Lesson is Json

pub fn Lesson.proposal(self) -> List<Turn> {
  discussion.propose(@ladder, @room, @journal.entries, @wishes)
}

// The methods that are still to come, in order.
pub fn Lesson.agenda(self) -> List<Method> {
  spec unordered = agenda.in_ladder_order(@ladder, @journal.entries, @wishes.skipped)
  claim if @wishes.order.is_empty() { result == unordered }
  claim every wished: [Method] {
    if is_permutation(wished, unordered)
        and agenda.names_in_turn(@wishes.order, wished)
        and agenda.respects_prerequisites(wished, @journal.entries) {
      result == wished
    }
  }

  @proposal().map(turn => turn.method)
}

// Puts the agenda in the teacher's order, or fails with the reason why it can't.
pub fn Lesson.reorder(edit self, wished: [Method]) {
  claim succeeds == agenda.respects_prerequisites(wished, @journal.entries)
  claim if fails { identical(self, old self) }

  // What the teacher then sees is what they asked for, and nothing else has changed.
  claim if succeeds and is_permutation(wished, old @agenda()) { @agenda() == wished }
  claim identical(self, Lesson {
    ..old self,
    wishes: Wishes { ..old @wishes, order: @wishes.order },
  })

  agenda.check_order(wished, @journal.entries)
  @wishes.order = wished.map(method => method.id)
  prove if agenda.has_no_repeats(wished) { agenda.names_in_turn(@wishes.order, wished) }
}

// The turns that have been taken.
pub fn Lesson.presented(self) -> List<Turn> {
  @journal.entries.filter_map(entry => {
    :presentation(method, presenter) = entry.event else return none
    pupil = if presenter is some(id) { @room.get(id) } else { none }
    some(Turn { method: try @ladder.get(method), pupil })
  })
}

// The journal has one more entry, for this event, and apart from the clock nothing else has
// changed.
spec fn Lesson.adds_just(self, before: Lesson, event: Event) -> Bool {
  count = before.journal.entries.size
  @journal.entries.size == count + 1
    and @journal.entries[..count] == before.journal.entries
    and @journal.entries[count].event == event
    and identical(self, Lesson { ..before, journal: @journal, stopwatch: @stopwatch })
}

// Recording anything sets the clock going, since that's easily forgotten as a lesson begins.
fn Lesson.record(edit self, now: Moment, event: Event, note: Str = "") {
  proved require if event.presenter() is some(pupil) { not has_presented(@journal.entries, pupil) }

  @stopwatch.run(now)
  @journal.record(@stopwatch.time(now), event, note: note.trim())
}

pub fn Lesson.observe(edit self, now: Moment, pupil: PupilId, work: Work, note: Str) {
  claim @adds_just(old self, :seen(pupil, work))

  @record(now, :seen(pupil, work), note: note)
}

// Adds a method that nobody anticipated. If its name is already on the ladder, it's that method.
pub fn Lesson.add_surprise(edit self, name: Str, level: Level) -> MethodId {
  claim identical(self, Lesson { ..old self, ladder: @ladder })
  claim @ladder.only_gains_surprises(old @ladder)

  if @ladder.named(name) is some(known) { return known.id }
  id = @ladder.unused_id()
  @ladder = @ladder.including(Method { id, name: name.trim(), level, is_surprise: true }) catch _ {
    panic("a new method with no prerequisites always fits")
  }

  id
}

pub fn Lesson.hint(edit self, now: Moment, pupils: [PupilId], words: Str) {
  claim @adds_just(old self, :hint(pupils))

  @record(now, :hint(pupils), note: words)
}

pub fn Lesson.converse(edit self, now: Moment, pupils: [PupilId], note: Str) {
  claim @adds_just(old self, :conversation(pupils))

  @record(now, :conversation(pupils), note: note)
}

// Records the next turn, if it's still the one that the teacher was looking at.
pub fn Lesson.present(edit self, now: Moment, turn: Turn) {
  spec before = old @journal.entries

  // The next turn adds one entry, and any other changes nothing.
  claim if (old @proposal()).first() == turn {
    @adds_just(old self, :presentation(turn.method.id, turn.pupil?.id))
  } else {
    identical(self, old self)
  }

  // Each child who's still to come may have been told what to show, and when.
  claim if (old @proposal()).first() == turn { @proposal() == (old @proposal())[1..] }

  // Whichever turn it's given, it records only a method that's new to the class, and whose
  // prerequisites they've heard.
  claim if @journal.entries != before {
    @ladder.methods.has(turn.method)
      and not was_presented(before, turn.method.id)
      and every need in turn.method.needs { was_presented(before, need) }
  }

  // No child is called up for a method that they weren't seen using, or twice, or while absent or
  // excused.
  claim if @journal.entries != before and turn.pupil is some(pupil) {
    was_seen_using(before, pupil.id, turn.method.id)
      and @room.pupils.has(pupil)
      and discussion.is_available(pupil, before, @wishes)
  }

  // So a record that kept the rules still does.
  claim if presentations.are_in_order(before, @ladder) {
    presentations.are_in_order(@journal.entries, @ladder)
  }

  claim if presentations.follow_sightings(before) {
    presentations.follow_sightings(@journal.entries)
  }

  claim if (old self).hangs_together() { @hangs_together() }

  if @proposal().first() != turn { return }
  spec was = @proposal()
  @record(now, :presentation(turn.method.id, turn.pupil?.id))
  prove if @proposal() returns rest { rest == was[1..] } by {
    discussion.the_rest_stay(@ladder, @room, before, @journal.entries, @wishes, was, @proposal())
  }
}

// The pupils who could still go to the board.
pub fn Lesson.free_pupils(self) -> List<Pupil> {
  discussion.queue(@room, @journal.entries, @wishes)
}

// What a pupil was last seen using, if that method is still to come.
pub fn Lesson.suggested_for(self, pupil: PupilId) -> Method? {
  claim every method: Method {
    (result == method)
      == (@agenda().has(method) and census.has_standing(@journal.entries, pupil, :using(method.id)))
  }

  latest = census.standing(@journal.entries, pupil)
  @agenda().first_where(method => latest == :using(method.id))
}

// A method's prerequisites that the class hasn't heard yet.
pub fn Lesson.unheard_needs(self, method: Method) -> List<MethodId> {
  claim result.is_empty() == every need in method.needs { was_presented(@journal.entries, need) }

  method.needs.filter(need => not was_presented(@journal.entries, need))
}

// Ids are used again, so this asks for the very pupil and method that the teacher was looking at.
pub fn Lesson.can_volunteer(self, pupil: Pupil, method: Method) -> Bool {
  @free_pupils().has(pupil) and @agenda().has(method) and @unheard_needs(method).is_empty()
}

// Sends a volunteer to the board, ahead of those who are still to come. Returns false if it can't.
pub fn Lesson.call_volunteer(edit self, now: Moment, pupil: Pupil, method: Method) -> Bool {
  spec before = old @journal.entries

  // Anyone who's here and isn't excused can take any method that's still to come, unless that would
  // give a child a second turn, or put a method ahead of its prerequisite.
  claim result
    == ((old @room.pupils).has(pupil)
      and discussion.is_available(pupil, before, old @wishes)
      and (old @agenda()).has(method)
      and every need in method.needs { was_presented(before, need) })
  claim if not result { identical(self, old self) }

  // The turn is for just that pupil and method. If nobody had seen them use it, a sighting comes
  // first, in the same second.
  spec has_sighting = was_seen_using(before, pupil.id, method.id)
  claim if result {
    @journal.entries.size == before.size + (if has_sighting { 1 } else { 2 })
      and @journal.entries.last()?.event == :presentation(method.id, pupil.id)
  }

  claim if result and not has_sighting {
    @journal.entries[before.size].event == :seen(pupil.id, :using(method.id))
      and @journal.entries[before.size].at == @journal.entries[before.size + 1].at
  }

  // No earlier entry is altered, no excuse ends, and no order is set where there was none.
  claim @journal.entries[..before.size] == before
  claim identical(self, Lesson {
    ..old self,
    journal: @journal,
    stopwatch: @stopwatch,
    wishes: Wishes { ..old @wishes, order: @wishes.order },
  })

  claim if (old @wishes.order).is_empty() { @wishes.order.is_empty() }

  // The other methods keep their order.
  claim if result {
    @agenda() == (old @agenda()).filter(other => other.id != method.id)
  }

  // Nobody else is counted as called on, such as the pupil who gave way.
  claim every other: PupilId {
    has_presented(@journal.entries, other)
      == (has_presented(before, other) or (result and other == pupil.id))
  }

  // The class never hears a method before what it builds on, or from a child who wasn't seen using
  // it, and the lesson's download still opens.
  claim if presentations.are_in_order(before, @ladder) {
    presentations.are_in_order(@journal.entries, @ladder)
  }

  claim if presentations.follow_sightings(before) {
    presentations.follow_sightings(@journal.entries)
  }

  claim if (old self).hangs_together() { @hangs_together() }

  if not @can_volunteer(pupil, method) { return false }
  spec was = @agenda()

  // An order can name a method ahead of a prerequisite that it has since gained. Left as it is,
  // that method would jump ahead once the volunteer had presented the prerequisite.
  if not @wishes.order.is_empty() {
    others = @agenda().filter(other => other.id != method.id)
    @wishes.order = agenda.order_led_by(method.id, others, @ladder.methods, @wishes.order)
  }

  @record_volunteer(now, pupil, method)

  spec rest = was.filter(other => other.id != method.id)
  proof out_of_turn.others_can_follow(
    @ladder, method, was, before, @journal.entries, @wishes.skipped,
  )
  prove if not @wishes.order.is_empty() { agenda.names_in_turn(@wishes.order, rest) }
  prove if @wishes.order.is_empty() {
    rest == agenda.in_ladder_order(@ladder, @journal.entries, @wishes.skipped)
  }

  true
}

fn Lesson.record_volunteer(edit self, now: Moment, pupil: Pupil, method: Method) {
  proved require not has_presented(@journal.entries, pupil.id)
  spec before = old @journal.entries
  spec has_sighting = was_seen_using(before, pupil.id, method.id)
  claim identical(self, Lesson { ..old self, journal: @journal, stopwatch: @stopwatch })
  claim @journal.entries.size == before.size + (if has_sighting { 1 } else { 2 })
    and @journal.entries[..before.size] == before
    and @journal.entries.last()?.event == :presentation(method.id, pupil.id)
  claim if not has_sighting {
    @journal.entries[before.size].event == :seen(pupil.id, :using(method.id))
      and @journal.entries[before.size].at == @journal.entries[before.size + 1].at
  }

  claim every id: MethodId {
    was_presented(@journal.entries, id) == (was_presented(before, id) or id == method.id)
      and was_seen(@journal.entries, id) == (was_seen(before, id) or id == method.id)
  }

  claim if presentations.are_in_order(before, @ladder)
      and @ladder.methods.has(method)
      and every need in method.needs { was_presented(before, need) } {
    presentations.are_in_order(@journal.entries, @ladder)
  }

  claim if (old self).hangs_together()
      and @ladder.methods.has(method)
      and @room.pupils.has(pupil)
      and not was_presented(before, method.id) {
    @hangs_together()
  }

  if not methods_used(@journal.entries, pupil.id).has(method.id) {
    @record(now, :seen(pupil.id, :using(method.id)))
  }

  @record(now, :presentation(method.id, pupil.id))
}

// Presentations are taken back from the end, or one could be left without its prerequisite.
pub fn Lesson.can_erase(self, entry: Entry) -> Bool {
  entry.event is not :presentation(_, _)
    or not @journal.entries.any(later => later.id > entry.id and later.event is :presentation(_, _))
}

pub fn Lesson.erase(edit self, entry: Entry) {
  spec before = old @journal.entries

  // Just that entry goes, unless it's a presentation with another after it.
  claim identical(self, Lesson {
    ..old self,
    journal: @journal,
    wishes: Wishes { ..old @wishes, order: @wishes.order },
  })

  claim if not before.has(entry) { @journal.entries == before }
  claim every at in 0..before.size {
    if before[at] == entry {
      if entry.event is :presentation(_, _)
          and any later in at + 1..before.size { before[later].event is :presentation(_, _) } {
        @journal.entries == before
      } else {
        @journal.entries == before[..at] + before[at + 1..]
      }
    }
  }

  // Only erasing a presentation changes the teacher's order, and it never sets one.
  claim if @journal.entries == before
      or entry.event is not :presentation(_, _)
      or (old @wishes.order).is_empty() {
    @wishes.order == old @wishes.order
  }

  // If there is one, the method comes back first and the others follow as they were, unless it's
  // waiting for a prerequisite, or erasing it changes which others are on the agenda.
  claim every method in @ladder.methods {
    if @journal.entries != before
        and entry.event is :presentation(shown, _)
        and shown == method.id
        and not (old @wishes.order).is_empty()
        and (every need in method.needs { was_presented(@journal.entries, need) })
        and is_permutation([method] + old @agenda(), @agenda()) {
      @agenda() == [method] + old @agenda()
    }
  }

  // No presentation is left without its prerequisites, or without its sighting unless that's the
  // very entry that the teacher erased.
  claim if presentations.are_in_order(before, @ladder) {
    presentations.are_in_order(@journal.entries, @ladder)
  }

  claim if presentations.follow_sightings(before) and not presentations.rest_on(before, entry) {
    presentations.follow_sightings(@journal.entries)
  }

  claim if (old self).hangs_together() { @hangs_together() }

  // An erased entry's id can be used again, so the id alone might name another one by now.
  if not (@journal.entries.has(entry) and @can_erase(entry)) { return }
  spec others = @agenda()

  // Erasing mends a slip of the finger, so that turn is next again.
  if entry.event is :presentation(method, _) and not @wishes.order.is_empty() {
    @wishes.order = agenda.order_led_by(method, @agenda(), @ladder.methods, @wishes.order)
  }

  @journal.erase(entry.id)

  prove every method in @ladder.methods {
    if entry.event is :presentation(shown, _)
        and shown == method.id
        and (every need in method.needs { was_presented(@journal.entries, need) }) {
      agenda.respects_prerequisites([method] + others, @journal.entries)
    }
  }
}

pub fn Lesson.mentions_pupil(self, id: PupilId) -> Bool {
  @journal.entries.any(entry => entry.event.pupils().has(id))
}

pub fn Lesson.mentions_method(self, id: MethodId) -> Bool {
  @journal.entries.any(entry => entry.event.method() == id)
}

// The lesson for looking back on. A pupil who's in the journal was there, even if they went home
// afterward and were marked absent.
pub fn Lesson.as_attended(self) -> Lesson {
  claim identical(result, Lesson { ..self, room: result.room })
  claim result.room.pupils.size == @room.pupils.size
  claim every at, pupil in @room.pupils {
    result.room.pupils[at]
      == (Pupil { ..pupil, is_absent: pupil.is_absent and not @mentions_pupil(pupil.id) })
  }

  // Nothing that was seen of a child is left out of the replay.
  claim every pupil in result.room.pupils {
    if pupil.is_absent { census.is_never_seen(@journal.entries, pupil.id) }
  }

  named = @journal.entries.flat_map(entry => entry.event.pupils())
  Lesson { ..self, room: @room.with_present(named) }
}

// Ids are used again, so nothing may be left that a newcomer would inherit.
pub fn Lesson.remove_pupil(edit self, id: PupilId) {
  claim if (old self).hangs_together() { @hangs_together() }
  claim @journal == old @journal
  claim every other in old @wishes.excused {
    @wishes.excused.has(other) or (other == id and not @has_pupil(id))
  }

  claim if not identical(self, old self) {
    not @has_pupil(id)
      and not @wishes.excused.has(id)
      and every pick in @wishes.picks { pick.pupil != id }
  }

  if @mentions_pupil(id) { return }
  @room.remove(id)
  @wishes.picks.retain(pick => pick.pupil != id)
  @wishes.excused.retain(other => other != id)
}

pub fn Lesson.remove_method(edit self, id: MethodId) {
  claim if (old self).hangs_together() { @hangs_together() }
  claim @journal == old @journal
  claim @wishes.excused == old @wishes.excused
  claim if not identical(self, old self) {
    not @has_method(id)
      and not @wishes.order.has(id)
      and not @wishes.skipped.has(id)
      and every pick in @wishes.picks { pick.method != id }
  }

  if @mentions_method(id) { return }
  @ladder = @ladder.without(id)
  @wishes.picks.retain(pick => pick.method != id)
  @wishes.order.retain(other => other != id)
  @wishes.skipped.retain(other => other != id)
}

// The journal speaks only of this lesson's pupils and methods, and has no method presented twice.
pub spec fn Lesson.hangs_together(self) -> Bool {
  presentations.never_repeat(@journal.entries)
    and every entry in @journal.entries { @knows_all_in(entry.event) }
}

pub spec fn Lesson.knows_all_in(self, event: Event) -> Bool {
  match event {
    :seen(pupil, :stuck) => @has_pupil(pupil)
    :seen(pupil, :using(method)) | :presentation(method, some(pupil)) =>
      @has_pupil(pupil) and @has_method(method)
    :hint(pupils) | :conversation(pupils) => every pupil in pupils { @has_pupil(pupil) }
    :presentation(method, none) => @has_method(method)
  }
}

spec fn Lesson.has_pupil(self, id: PupilId) -> Bool {
  any pupil in @room.pupils { pupil.id == id }
}

spec fn Lesson.has_method(self, id: MethodId) -> Bool {
  any method in @ladder.methods { method.id == id }
}

// Whether a file may be opened. It isn't asked for each presentation's prerequisites or sighting,
// since a teacher can add the one or erase the other afterward, and must get their lesson back.
pub fn Lesson.is_whole(self) -> Bool {
  claim result == @hangs_together()

  for at, entry in @journal.entries {
    if entry.event is :presentation(method, _) and was_presented(@journal.entries[..at], method) {
      return false
    }
  }

  @journal.entries.all(entry => {
    if entry.event.method() is some(id) and @ladder.get(id) is none { return false }
    entry.event.pupils().all(id => @room.get(id) is not none)
  })
}

// The lesson in a file, unless it's damaged.
pub fn Lesson.from_file(text: Str) -> Lesson? {
  var lesson = try json.try_decode<Lesson>(text)
  if not lesson.is_whole() { return none }

  // One that was edited by hand may have run out of ids, or have a clock that's behind its journal.
  lesson.journal.renumber()
  lesson.stopwatch.reading = max(lesson.stopwatch.reading, lesson.journal.length())
  lesson
}

// What Undo and Redo bring back. The time has passed all the same, and a text field has an undo of
// its own, so those stay as they are now. Only across a clear does the version's own clock return.
pub fn Lesson.restored_to(self, version: Lesson) -> Lesson {
  // These come back together, so a record is never set beside another version's class or plan.
  claim result.journal == version.journal
    and result.room == version.room
    and result.ladder == version.ladder
    and result.wishes == version.wishes
  claim if version.times_cleared == @times_cleared { result.stopwatch == @stopwatch }

  Lesson {
    ..version,
    title: @title,
    problem: @problem,
    prepared_hints: @prepared_hints,
    stopwatch: if version.times_cleared == @times_cleared { @stopwatch } else { version.stopwatch },
  }
}

// The same plan and class, with nothing recorded.
pub fn Lesson.cleared(take self) -> Lesson {
  times_cleared = @times_cleared +% 1
  Lesson { ..self, journal: Journal(), wishes: Wishes {}, stopwatch: Stopwatch {}, times_cleared }
}

// Undoing a clear loses nothing, even if the clock was started again meanwhile, and redoing it
// leaves nothing.
pub proof fn clearing_can_be_undone(lesson: Lesson, restarted: Stopwatch) {
  claim (Lesson { ..lesson.cleared(), stopwatch: restarted }).restored_to(lesson) == lesson
  claim lesson.restored_to(lesson.cleared()) == lesson.cleared()
}

pub fn Lesson.turns_with_today(self, pupil: Pupil) -> u16 {
  pupil.earlier_turns.saturating_add(if has_presented(@journal.entries, pupil.id) { 1 } else { 0 })
}

// A new lesson. If it keeps the plan, today's surprises are now among the anticipated methods.
pub fn Lesson.sequel(self, title: Str, keeps_class: Bool, keeps_plan: Bool) -> Lesson {
  claim result.journal.entries.is_empty() and result.wishes == (Wishes {})
  claim result.room.pupils.size == if keeps_class { @room.pupils.size } else { 0 }

  // Whoever presented has one more turn, if the count has room for it, and nobody else's changes.
  // Everyone is back, at the same desk.
  claim every at, next in result.room.pupils {
    pupil = @room.pupils[at]
    added = if has_presented(@journal.entries, pupil.id) { 1 } else { 0 }
    Int(next.earlier_turns) == min(Int(pupil.earlier_turns) + added, 65535)
      and next == (Pupil { ..pupil, earlier_turns: next.earlier_turns, is_absent: false })
  }

  claim result.ladder.methods.size == if keeps_plan { @ladder.methods.size } else { 0 }
  claim every at, method in result.ladder.methods {
    method == (Method { ..@ladder.methods[at], is_surprise: false })
  }

  class = if keeps_class { @room_afterward() } else { Room() }
  if not keeps_plan { return Lesson { title, room: class, ladder: Ladder() } }
  Lesson { ..@cleared(), title, room: class, ladder: @ladder.all_anticipated() }
}

// The class as it starts its next lesson: everyone is back, and today's turns have been counted.
fn Lesson.room_afterward(self) -> Room {
  var next = @room
  for pupil in @room.pupils {
    next.update(pupil.id, pupil.name, @turns_with_today(pupil), false)
  }

  next
}

// Who one of this class is in another, if their name leaves no doubt.
pub fn Lesson.match_in(self, class: Room, pupil: Pupil) -> Pupil? {
  if @room.only_named(pupil.name) is none { none } else { class.only_named(pupil.name) }
}

// Catches up on the turns that were taken in another lesson. Returns those who couldn't be matched.
pub fn Lesson.count_turns_from(edit self, other: Lesson) -> List<Pupil> {
  spec before = old @room.pupils
  spec next_class = other.sequel("", true, false).room.pupils

  // Nothing changes but the counts.
  claim identical(self, Lesson { ..old self, room: @room })
  claim @room.columns == old @room.columns and @room.pupils.size == before.size
  claim every at, pupil in @room.pupils {
    pupil == (Pupil { ..before[at], earlier_turns: pupil.earlier_turns })
  }

  // Each gets the count that the other's next lesson would have, unless their name leaves doubt.
  claim every at, pupil in before {
    if is_in_both_once(pupil.name, before, other.room.pupils) {
      every there, same in other.room.pupils {
        if same.name == pupil.name {
          @room.pupils[at].earlier_turns == next_class[there].earlier_turns
        }
      }
    } else {
      @room.pupils[at] == pupil
    }
  }

  claim result == before.filter(it => not is_in_both_once(it.name, before, other.room.pupils))

  // No child who presented there is "Never called on" here, unless the teacher is told of them.
  claim every at, pupil in before {
    every same in other.room.pupils {
      if same.name == pupil.name and has_presented(other.journal.entries, same.id) {
        @room.pupils[at].earlier_turns > 0 or result.has(pupil)
      }
    }
  }

  turns = @room.pupils.map(pupil => match @match_in(other.room, pupil) {
    some(same) => other.turns_with_today(same)
    none => pupil.earlier_turns
  })

  unmatched = @room.pupils.filter(pupil => @match_in(other.room, pupil) is none)
  @room = @room.with_turns(turns)
  unmatched
}

pub spec fn is_in_both_once(name: Str, ours: [Pupil], theirs: [Pupil]) -> Bool {
  ours.count(pupil => pupil.name == name) == 1 and theirs.count(pupil => pupil.name == name) == 1
}

// A teacher who isn't sure whether they've counted can do it again.
pub proof fn counting_twice_is_counting_once(lesson: Lesson, other: Lesson) {
  claim counted(counted(lesson, other), other) == counted(lesson, other)

  // Counting changes no name, so the same pupils are matched the second time.
  (before, after) = (lesson.room.pupils, counted(lesson, other).room.pupils)
  prove before.map(pupil => pupil.name) == after.map(pupil => pupil.name)
  prove every pupil in before {
    before.count(it => it.name == pupil.name) == after.count(it => it.name == pupil.name)
  }
}

// A claim can't call a function that edits, so this gives the lesson afterward.
fn counted(take lesson: Lesson, other: Lesson) -> Lesson {
  _ = lesson.count_turns_from(other)
  lesson
}
