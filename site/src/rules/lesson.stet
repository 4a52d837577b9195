// One lesson: its plan, its class and its record. This is what gets saved.
import json { Json }
import ./agenda
import ./discussion { Turn, Wishes }
import ./journal { Entry, Event, Journal, Work, has_presented }
import ./methods { Ladder, Level, Method, MethodId }
import ./room { Pupil, PupilId, Room }
import ./stopwatch { Stopwatch }

pub data Lesson {
  title: Text,
  problem: Text = "",
  prepared_hints: Text = "",
  room: Room,
  ladder: Ladder,
  journal: Journal = Journal(),
  wishes: Wishes = Wishes {},
  stopwatch: Stopwatch = Stopwatch {},
}

pub Lesson is Json

pub fn Lesson.proposal(self) -> List<Turn> {
  discussion.propose(@ladder, @room, @journal.entries, @wishes)
}

// The methods that are still to come, in order.
pub fn Lesson.waiting(self) -> List<Method> { @proposal().map(turn => turn.method) }

// Puts the waiting methods in the teacher's order, or fails with the reason why it can't.
pub fn Lesson.reorder(edit self, wished: [Method]) {
  claim succeeds == agenda.respects_prerequisites(wished, @journal.entries)
  claim if fails { identical(self, old self) }

  // What the teacher then sees is what they asked for, and nothing else has changed.
  claim if succeeds and is_permutation(wished, old @waiting()) { @waiting() == wished }
  claim identical(self, Lesson {
    ..old self,
    wishes: Wishes { ..old @wishes, order: @wishes.order },
  })

  agenda.check_order(wished, @journal.entries)
  @wishes.order = wished.map(method => method.id)
}

// The turns that have been taken.
pub fn Lesson.presented(self) -> List<Turn> {
  @journal.entries.filter_map(entry => {
    :presentation(method, presenter) = entry.event else return none
    pupil = if presenter is some(id) { @room.get(id) } else { none }
    some(Turn { method: try @ladder.get(method), pupil })
  })
}

// Recording anything sets the clock going, since that's easily forgotten as a lesson begins.
fn Lesson.record(edit self, now: Moment, event: Event, note: Str = "") {
  proved require if event.presenter() is some(pupil) { not has_presented(@journal.entries, pupil) }

  @stopwatch.run(now)
  @journal.record(@stopwatch.time(now), event, note: note.trim())
}

pub fn Lesson.observe(edit self, now: Moment, pupil: PupilId, work: Work, note: Str) {
  @record(now, :seen(pupil, work), note: note)
}

// Adds a method that nobody anticipated. If its name is already on the ladder, it's that method.
pub fn Lesson.add_surprise(edit self, name: Str, level: Level) -> MethodId {
  if @ladder.named(name) is some(known) { return known.id }
  id = @ladder.unused_id()
  @ladder = @ladder.including(Method { id, name: name.trim(), level, is_surprise: true }) catch _ {
    panic("a new method with no prerequisites always fits")
  }

  id
}

pub fn Lesson.hint(edit self, now: Moment, pupils: [PupilId], words: Str) {
  @record(now, :hint(pupils), note: words)
}

pub fn Lesson.converse(edit self, now: Moment, pupils: [PupilId], note: Str) {
  @record(now, :conversation(pupils), note: note)
}

// Records the next turn, if it's still the one that the teacher was looking at.
pub fn Lesson.present(edit self, now: Moment, turn: Turn) {
  if @proposal().first() != turn { return }
  @record(now, :presentation(turn.method.id, turn.pupil?.id))
}

// Presentations are taken back from the end, or one could be left without its prerequisite.
pub fn Lesson.can_erase(self, entry: Entry) -> Bool {
  entry.event is not :presentation(_, _)
    or not @journal.entries.any(later => later.id > entry.id and later.event is :presentation(_, _))
}

pub fn Lesson.erase(edit self, entry: Entry) {
  if @can_erase(entry) { @journal.erase(entry.id) }
}

pub fn Lesson.mentions_pupil(self, id: PupilId) -> Bool {
  @journal.entries.any(entry => entry.event.pupils().has(id))
}

pub fn Lesson.mentions_method(self, id: MethodId) -> Bool {
  @journal.entries.any(entry => entry.event.method() == id)
}

// Ids are used again, so nothing may be left that a newcomer would inherit.
pub fn Lesson.remove_pupil(edit self, id: PupilId) {
  if @mentions_pupil(id) { return }
  @room.remove(id)
  @wishes.picks.retain(pick => pick.pupil != id)
  @wishes.excused.retain(other => other != id)
}

pub fn Lesson.remove_method(edit self, id: MethodId) {
  if @mentions_method(id) { return }
  @ladder = @ladder.without(id)
  @wishes.picks.retain(pick => pick.method != id)
  @wishes.order.retain(other => other != id)
  @wishes.skipped.retain(other => other != id)
}

// Whether the journal speaks only of this lesson's pupils and methods. A file might not.
pub fn Lesson.is_whole(self) -> Bool {
  @journal.entries.all(entry => {
    if entry.event.method() is some(id) and @ladder.get(id) is none { return false }
    entry.event.pupils().all(id => @room.get(id) is not none)
  })
}

// What Undo and Redo bring back. The time has passed all the same, and a text field has an undo of
// its own, so those stay as they are now.
pub fn Lesson.restored_to(self, version: Lesson) -> Lesson {
  Lesson {
    ..version,
    title: @title,
    problem: @problem,
    prepared_hints: @prepared_hints,
    stopwatch: Stopwatch {
      ..@stopwatch,
      reading: max(@stopwatch.reading, version.journal.length()),
    },
  }
}

// The same plan and class, with nothing recorded.
pub fn Lesson.cleared(take self) -> Lesson {
  Lesson { ..self, journal: Journal(), wishes: Wishes {}, stopwatch: Stopwatch {} }
}

pub fn Lesson.turns_with_today(self, pupil: Pupil) -> u16 {
  pupil.earlier_turns.saturating_add(if has_presented(@journal.entries, pupil.id) { 1 } else { 0 })
}

// A new lesson. If it keeps the plan, today's surprises are now among the anticipated methods.
pub fn Lesson.sequel(self, title: Str, keeps_class: Bool, keeps_plan: Bool) -> Lesson {
  class = if keeps_class { @room_afterward() } else { Room() }
  if not keeps_plan { return Lesson { title, room: class, ladder: Ladder() } }
  Lesson { ..@cleared(), title, room: class, ladder: @ladder.all_anticipated() }
}

// The class as it starts its next lesson: everyone is back, and today's turns have been counted.
fn Lesson.room_afterward(self) -> Room {
  var next = @room
  for pupil in @room.pupils {
    next.update(pupil.id, pupil.name, @turns_with_today(pupil), false)
  }

  next
}
