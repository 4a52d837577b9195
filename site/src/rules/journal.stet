// What the observers saw, in the order that it happened.
import json { Json }
import ./alphabet { alphabetical_key }
import ./methods { MethodId }
import ./presentations
import ./room { PupilId }

// Time on the lesson's own clock.
pub type Seconds = u32

// What a pupil was seen doing. Being stuck is something that an observer saw, like any method.
pub type Work = stuck | using(MethodId)
pub Work is Json

pub type Event =
  | seen(PupilId, Work)
  | hint(List<PupilId>)  // With no pupils, it was for the whole class.
  | conversation(List<PupilId>)
  | presentation(MethodId, PupilId?)  // With no pupil, the teacher showed it.

pub Event is Json

// `observer` is the colleague whose file it came from. With none, it was recorded in this lesson.
pub data Entry { key id: u32, at: Seconds, event: Event, note: Text = "", observer: Text? = none }
pub Entry is Json

// An id only gives an entry's place in the journal, so it changes as observers come and go.
pub fn Entry.unnumbered(self) -> Entry {
  claim (Entry { ..result, id: @id }) == self

  Entry { ..self, id: 0 }
}

// Within one second, observers come in alphabetical order, and the lesson's own entries last.
fn Entry.comes_before(self, other: Entry) -> Bool {
  if @at != other.at { return @at < other.at }
  name = @observer else return false
  other_name = other.observer else return true
  alphabetical_key(name) < alphabetical_key(other_name)
}

// What this entry saw the pupil doing, if it's a sighting of them.
pub fn Entry.work_of(self, pupil: PupilId) -> Work? {
  if @event is :seen(who, work) and who == pupil { work } else { none }
}

pub fn Event.presenter(self) -> PupilId? {
  claim every pupil: PupilId {
    (result == pupil) == any method: MethodId { self == :presentation(method, pupil) }
  }

  if self is :presentation(_, pupil) { pupil } else { none }
}

pub fn Event.pupils(self) -> List<PupilId> {
  match self {
    :seen(pupil, _) | :presentation(_, some(pupil)) => [pupil]
    :hint(pupils) | :conversation(pupils) => pupils
    :presentation(_, none) => []
  }
}

pub fn Event.involves(self, pupil: PupilId) -> Bool { self is :hint([]) or @pupils().has(pupil) }

pub fn Event.method(self) -> MethodId? {
  match self {
    :seen(_, :using(method)) | :presentation(method, _) => method
    else => none
  }
}

pub type Journal { pub readonly entries: List<Entry> }
  // Time never runs backward.
  // allow(slow-guard): a lesson has a few hundred entries.
  claim every later in 0..@entries.size {
    every earlier in 0..later {
      @entries[earlier].at <= @entries[later].at and @entries[earlier].id < @entries[later].id
    }
  }
  // Nobody presents twice.
  // allow(slow-guard): a lesson has a few hundred entries.
  claim every later in 0..@entries.size {
    if @entries[later].event.presenter() is some(pupil) {
      every earlier in 0..later { @entries[earlier].event.presenter() != pupil }
    }
  }

pub Journal is Json

pub fn Journal.new() -> Journal { Journal { entries: [] } }

pub fn Journal.record(edit self, at: Seconds, event: Event, note: Str = "") {
  proved require if event.presenter() is some(pupil) { not has_presented(@entries, pupil) }
  claim @entries.size == old @entries.size + 1 and @entries[..old @entries.size] == old @entries
  claim @entries.last()?.event == event

  id = if @entries.last() is some(last) { last.id + 1 } else { 0 }
  @entries.push(Entry { id, at: max(at, @length()), event, note })
}

pub fn Journal.erase(edit self, id: u32) {
  claim every at, entry in old @entries {
    if entry.id == id { @entries == (old @entries)[..at] + (old @entries)[at + 1..] }
  }

  if @entries.find_where(entry => entry.id == id) is some(at) { _ = @entries.remove(at) }
}

// Gives the entries the ids 0, 1, 2 and so on.
pub fn Journal.renumber(edit self) {
  claim @entries.size == old @entries.size
  claim every at, entry in @entries {
    Int(entry.id) == at and entry == (Entry { ..(old @entries)[at], id: entry.id })
  }

  @entries = List.filled_by(@entries.size, at => Entry { ..@entries[at], id: u32(at) })
}

pub fn Journal.unnumbered(self) -> List<Entry> { @entries.map(entry => entry.unnumbered()) }

// One observer's entries, and everyone else's, without their ids.
pub fn Journal.by(self, name: Str) -> List<Entry> {
  @unnumbered().filter(entry => entry.observer == name)
}

pub fn Journal.not_by(self, name: Str) -> List<Entry> {
  // The claims about pooling rest on this, so it mustn't lose or reorder anything itself.
  claim result
    == @entries.map(entry => Entry { ..entry, id: 0 }).filter(entry => entry.observer != name)

  @unnumbered().filter(entry => entry.observer != name)
}

// These could be all of an observer's entries.
pub spec fn are_all_by(entries: [Entry], name: Str) -> Bool {
  entries.is_sorted_by(entry => entry.at) and every entry in entries {
    entry.id == 0 and entry.observer == name and entry.event is not :presentation(_, _)
  }
}

spec fn presents_once(entries: [Entry]) -> Bool {
  every later in 0..entries.size {
    if entries[later].event.presenter() is some(pupil) {
      every earlier in 0..later { entries[earlier].event.presenter() != pupil }
    }
  }
}

// Puts these entries in place of all that an observer has.
pub fn Journal.replace_observer(edit self, name: Str, added: [Entry]) {
  proved require are_all_by(added, name)
  claim @by(name) == added and @not_by(name) == old @not_by(name)
  claim if old @by(name) == added { identical(self, old self) }
  claim every entry in @entries {
    added.has(entry.unnumbered()) or any before in old @entries { before.event == entry.event }
  }

  claim if presentations.never_repeat(old @entries) { presentations.never_repeat(@entries) }

  // New ids alone would be a step for Undo in which nothing seems to happen.
  if @by(name) == added { return }
  pooled = @merged(name, added)
  prove if presentations.never_repeat(@entries) { presentations.never_repeat(@unnumbered()) }
  proof presentations.others_decide_repeats(@unnumbered(), name)
  prove every entry in pooled { entry.observer != name or added.has(entry) }
  proof presentations.others_decide_repeats(pooled, name)
  prove if presentations.never_repeat(@entries) { presentations.never_repeat(pooled) }
  @entries = List.filled_by(pooled.size, at => Entry { ..pooled[at], id: u32(at) })
  prove @unnumbered() == pooled
}

// Unlike a sort, this keeps each list's own order, whatever a file has in one second.
fn Journal.merged(self, name: Str, added: [Entry]) -> List<Entry> {
  proved require are_all_by(added, name)
  claim result.filter(entry => entry.observer == name) == added
  claim result.filter(entry => entry.observer != name) == @not_by(name)
  claim result.is_sorted_by(entry => entry.at)
  claim presents_once(result)
  claim every entry in result { entry.id == 0 }

  kept = @not_by(name)
  prove presents_once(kept) and kept.is_sorted_by(entry => entry.at)
  var pooled = List<Entry>(), next = 0
  for done, entry in added {
    invariant 0 <= next <= kept.size and is_part_merged(pooled, name, added, done, kept, next)

    while next < kept.size and kept[next].comes_before(entry) {
      invariant 0 <= next <= kept.size and is_part_merged(pooled, name, added, done, kept, next)

      pooled.push(kept[next])
      next += 1
    }

    pooled.push(entry)
  }

  prove kept[next..].filter(entry => entry.observer == name).is_empty()
  prove kept[next..].filter(entry => entry.observer != name) == kept[next..]
  prove kept[..next] + kept[next..] == kept
  pooled + kept[next..]
}

// `pooled` has the first `done` of `added` and the first `next` of `kept`, and the rest can follow.
spec fn is_part_merged(
  pooled: [Entry],
  name: Str,
  added: [Entry],
  done: Int,
  kept: [Entry],
  next: Int,
) -> Bool {
  pooled.filter(entry => entry.observer == name) == added[..done]
    and pooled.filter(entry => entry.observer != name) == kept[..next]
    and pooled.is_sorted_by(entry => entry.at)
    and presents_once(pooled)
    and every entry in pooled {
      entry.id == 0
        and (done == added.size or entry.at <= added[done].at)
        and every at in next..kept.size {
          entry.at <= kept[at].at
            and (entry.event.presenter() is none
              or entry.event.presenter() != kept[at].event.presenter())
        }
    }
}

// The time of the last entry.
pub fn Journal.length(self) -> Seconds { @entries.last()?.at else 0 }

// The entries that had been made by a time.
pub fn Journal.until(self, time: Int) -> [Entry] {
  claim result == @entries.filter(entry => entry.at <= time)

  @entries[..@entries.partition_point(entry => entry.at <= time)]
}

// Questions about the journal. Each takes entries, so that it can be asked of any stretch of one.

pub fn has_presented(entries: [Entry], pupil: PupilId) -> Bool {
  claim result
    == any entry in entries { entry.event is :presentation(_, some(who)) and who == pupil }

  entries.any(entry => entry.event.presenter() == pupil)
}

pub fn was_presented(entries: [Entry], method: MethodId) -> Bool {
  claim result == any entry in entries {
    any by: PupilId? { entry.event == :presentation(method, by) }
  }

  entries.any(entry => entry.event is :presentation(shown, _) and shown == method)
}

pub fn was_seen(entries: [Entry], method: MethodId) -> Bool {
  claim result == any entry in entries {
    any pupil: PupilId { entry.event == :seen(pupil, :using(method)) }
  }

  entries.any(entry => entry.event is :seen(_, :using(used)) and used == method)
}

pub spec fn was_seen_using(entries: [Entry], pupil: PupilId, method: MethodId) -> Bool {
  any entry in entries { entry.event == :seen(pupil, :using(method)) }
}

// The methods that a pupil was seen using, with the latest first. One may be there several times.
pub fn methods_used(entries: [Entry], pupil: PupilId) -> List<MethodId> {
  claim every method: MethodId { result.has(method) == was_seen_using(entries, pupil, method) }

  used = entries.filter_map(entry => if entry.work_of(pupil) is some(:using(method)) {
    some(method)
  } else {
    none
  })

  used.reversed()
}

pub fn last_sighting(entries: [Entry], pupil: PupilId) -> read Entry? {
  entries.last_where(entry => entry.work_of(pupil) is not none)
}
