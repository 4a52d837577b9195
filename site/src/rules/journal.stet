// What the observer saw, in the order that it happened.
import json { Json }
import ./methods { MethodId }
import ./room { PupilId }

// Time on the lesson's own clock.
pub type Seconds = u32

// What a pupil was seen doing. Being stuck is something that an observer saw, like any method.
pub type Work = stuck | using(MethodId)
pub Work is Json

pub type Event =
  | seen(PupilId, Work)
  | hint(List<PupilId>)  // With no pupils, it was for the whole class.
  | conversation(List<PupilId>)
  | presentation(MethodId, PupilId?)  // With no pupil, the teacher showed it.

pub Event is Json

pub data Entry { key id: u32, at: Seconds, event: Event, note: Text = "" }
pub Entry is Json

// What this entry saw the pupil doing, if it's a sighting of them.
pub fn Entry.work_of(self, pupil: PupilId) -> Work? {
  if @event is :seen(who, work) and who == pupil { work } else { none }
}

pub fn Event.presenter(self) -> PupilId? {
  claim every pupil: PupilId {
    (result == pupil) == any method: MethodId { self == :presentation(method, pupil) }
  }

  if self is :presentation(_, pupil) { pupil } else { none }
}

pub fn Event.pupils(self) -> List<PupilId> {
  match self {
    :seen(pupil, _) | :presentation(_, some(pupil)) => [pupil]
    :hint(pupils) | :conversation(pupils) => pupils
    :presentation(_, none) => []
  }
}

pub fn Event.involves(self, pupil: PupilId) -> Bool { self is :hint([]) or @pupils().has(pupil) }

pub fn Event.method(self) -> MethodId? {
  match self {
    :seen(_, :using(method)) | :presentation(method, _) => method
    else => none
  }
}

pub type Journal { pub readonly entries: List<Entry> }
  // Time never runs backward.
  // allow(slow-guard): a lesson has a few hundred entries.
  claim every later in 0..@entries.size {
    every earlier in 0..later {
      @entries[earlier].at <= @entries[later].at and @entries[earlier].id < @entries[later].id
    }
  }
  // Nobody presents twice.
  // allow(slow-guard): a lesson has a few hundred entries.
  claim every later in 0..@entries.size {
    if @entries[later].event.presenter() is some(pupil) {
      every earlier in 0..later { @entries[earlier].event.presenter() != pupil }
    }
  }

pub Journal is Json

pub fn Journal.new() -> Journal { Journal { entries: [] } }

pub fn Journal.record(edit self, at: Seconds, event: Event, note: Str = "") {
  proved require if event.presenter() is some(pupil) { not has_presented(@entries, pupil) }
  claim @entries.size == old @entries.size + 1 and @entries[..old @entries.size] == old @entries
  claim @entries.last()?.event == event

  id = if @entries.last() is some(last) { last.id + 1 } else { 0 }
  @entries.push(Entry { id, at: max(at, @length()), event, note })
}

pub fn Journal.erase(edit self, id: u32) {
  claim every at, entry in old @entries {
    if entry.id == id { @entries == (old @entries)[..at] + (old @entries)[at + 1..] }
  }

  if @entries.find_where(entry => entry.id == id) is some(at) { _ = @entries.remove(at) }
}

// Gives the entries the ids 0, 1, 2 and so on.
pub fn Journal.renumber(edit self) {
  claim @entries.size == old @entries.size
  claim every at, entry in @entries {
    Int(entry.id) == at and entry == (Entry { ..(old @entries)[at], id: entry.id })
  }

  @entries = List.filled_by(@entries.size, at => Entry { ..@entries[at], id: u32(at) })
}

// The time of the last entry.
pub fn Journal.length(self) -> Seconds { @entries.last()?.at else 0 }

// The entries that had been made by a time.
pub fn Journal.until(self, time: Int) -> [Entry] {
  claim result == @entries.filter(entry => entry.at <= time)

  @entries[..@entries.partition_point(entry => entry.at <= time)]
}

pub fn has_presented(entries: [Entry], pupil: PupilId) -> Bool {
  claim result
    == any entry in entries { entry.event is :presentation(_, some(who)) and who == pupil }

  entries.any(entry => entry.event.presenter() == pupil)
}

pub fn last_sighting(entries: [Entry], pupil: PupilId) -> read Entry? {
  entries.last_where(entry => entry.work_of(pupil) is not none)
}
