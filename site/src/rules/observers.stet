// Pooling what a team saw. `ours` is the open lesson, and `file` is the one that a colleague sent.
import unicode
import ./alphabet { alphabetical_key }
import ./journal { Entry, Event, Journal, Seconds }
import ./lesson { Lesson, is_in_both_once }
import ./methods { Method, MethodId }
import ./room { Pupil, PupilId }

pub data Observer { key name: Text, entry_count: Int }

// Those who have entries in the journal, in alphabetical order.
pub fn listed(record: Journal) -> List<Observer> {
  names = record.entries.filter_map(entry => entry.observer)
  Set.of(names)
    .keys()
    .sorted_by(name => alphabetical_key(name))
    .map(name => Observer { name, entry_count: names.count(other => other == name) })
}

// The seconds that are added to each of a file's times.
pub type TimeShift = Int where -3599 <= it <= 3599

// Reads a shift such as "1:00" or "-0:30".
pub fn read_shift(typed: Str) -> TimeShift? {
  text = unicode.trim(typed)
  unsigned = text.strip_prefix("-") else text.strip_prefix("+") else text
  (left, some(right)) = unsigned.cut(':') else return none
  (minutes, seconds) = (try left.bytes.parse_digits(10), try right.bytes.parse_digits(10))
  if minutes > 59 or seconds > 59 or right.size != 2 { return none }
  length = minutes * 60 + seconds
  if text.starts_with("-") { -length } else { length }
}

// The shift that lines up the two lessons' own first hints to the whole class, if one does.
pub fn suggested_shift(ours: Lesson, file: Lesson) -> TimeShift {
  (some(here), some(there)) = (first_class_hint(ours), first_class_hint(file)) else return 0
  TimeShift.of(Int(here) - Int(there)) else 0
}

fn first_class_hint(taught: Lesson) -> Seconds? {
  taught.journal.entries.first_where(
    entry => entry.observer is none and entry.event is :hint([])
  )?.at
}

// A clock runs from 0:00, and stops at its largest reading.
pub fn shifted(at: Seconds, shift: TimeShift) -> Seconds {
  Seconds((Int(at) + shift).clamp(0, Seconds.max_value()))
}

// Why one of a file's entries won't come.
pub type Reason = presentation | from_another_observer | names_unmatched

pub fn why_left_out(ours: Lesson, file: Lesson, entry: Entry) -> Reason? {
  if entry.event is :presentation(_, _) { return :presentation }
  if entry.observer is not none { return :from_another_observer }
  if entry.event.pupils().any(id => our_pupil(ours, file, id) is none) { return :names_unmatched }
  none
}

// The entries that will come, as they are in the file.
pub fn coming(ours: Lesson, file: Lesson) -> List<Entry> {
  claim result == file.journal.entries.filter(
    entry => entry.observer is none
      and entry.event is not :presentation(_, _)
      and every id in entry.event.pupils() {
        file.room.get(id) is some(pupil)
          and is_in_both_once(pupil.name, ours.room.pupils, file.room.pupils)
      }
  )

  file.journal.entries.filter(entry => why_left_out(ours, file, entry) is none)
}

pub fn unmatched(ours: Lesson, file: Lesson) -> List<Pupil> {
  file.room.pupils.filter(pupil => file.match_in(ours.room, pupil) is none)
}

// The file's methods that we lack, and that a sighting which comes uses.
pub fn new_methods(ours: Lesson, file: Lesson) -> List<Method> {
  claim every method in file.ladder.methods {
    result.has(method)
      == (our_method(ours, file, method.id) is none
        and any entry in coming(ours, file) { entry.event.method() == method.id })
  }

  used = coming(ours, file).filter_map(entry => entry.event.method())
  file.ladder.methods.filter(
    method => used.has(method.id) and our_method(ours, file, method.id) is none
  )
}

fn our_pupil(ours: Lesson, file: Lesson, id: PupilId) -> PupilId? {
  file.match_in(ours.room, try file.room.get(id))?.id
}

fn our_method(ours: Lesson, file: Lesson, id: MethodId) -> MethodId? {
  ours.ladder.named((try file.ladder.get(id)).name)?.id
}

// One of the file's events with our ids in place of its own, if we have all that it names.
fn translated(ours: Lesson, file: Lesson, event: Event) -> Event? {
  claim if result is some(here) { means_the_same(ours, here, file, event) }

  match event {
    :seen(id, :stuck) => :seen(try our_pupil(ours, file, id), :stuck)
    :seen(id, :using(method)) =>
      :seen(try our_pupil(ours, file, id), :using(try our_method(ours, file, method)))
    :hint(ids) => :hint(try our_pupils(ours, file, ids))
    :conversation(ids) => :conversation(try our_pupils(ours, file, ids))
    :presentation(_, _) => none
  }
}

fn our_pupils(ours: Lesson, file: Lesson, ids: [PupilId]) -> List<PupilId>? {
  var found = List<PupilId>()
  for id in ids { found.push(try our_pupil(ours, file, id)) }

  found
}

// An entry as it will be in our journal.
fn copied(ours: Lesson, file: Lesson, entry: Entry, observer: Str, shift: TimeShift) -> Entry? {
  event = try translated(ours, file, entry.event)
  Entry { id: 0, at: shifted(entry.at, shift), event, note: entry.note, observer }
}

// The same kind of event, about the same children and method by name.
spec fn means_the_same(ours: Lesson, here: Event, file: Lesson, there: Event) -> Bool {
  match (here, there) {
    (:seen(a, :stuck), :seen(b, :stuck)) => is_same_child(ours, a, file, b)
    (:seen(a, :using(used_here)), :seen(b, :using(used_there))) =>
      is_same_child(ours, a, file, b) and is_same_method(ours, used_here, file, used_there)
    (:hint(these), :hint(those)) | (:conversation(these), :conversation(those)) => {
      count = those.size
      these.size == count
        and every at in 0..count { is_same_child(ours, these[at], file, those[at]) }
    }
    else => false
  }
}

spec fn is_same_child(ours: Lesson, here: PupilId, file: Lesson, there: PupilId) -> Bool {
  ours.room.get(here) is some(a) and file.room.get(there) is some(b) and a.name == b.name
}

spec fn is_same_method(ours: Lesson, here: MethodId, file: Lesson, there: MethodId) -> Bool {
  ours.ladder.get(here) is some(a)
    and file.ladder.get(there) is some(b)
    and unicode.name_key(a.name) == unicode.name_key(b.name)
}

// Adds a colleague's entries, in place of any that are there under that name, ignoring case.
pub fn add(edit ours: Lesson, now: Moment, file: Lesson, typed: Str, shift: TimeShift) {
  if unicode.trim(typed).is_empty() { return }
  pool(edit ours, now, file, spelling(ours.journal, unicode.trim(typed)), shift)
}

// `name` is spelled as it will be in the journal.
fn pool(edit ours: Lesson, now: Moment, file: Lesson, name: Str, shift: TimeShift) {
  spec before = old ours
  spec originals = coming(before, file)
  spec is_refused = originals.is_empty()
  claim if is_refused { identical(ours, before) }

  // Nobody else's entries are lost, altered or reordered, and no seat, turn or wish comes over.
  claim ours.journal.not_by(name) == before.journal.not_by(name)
  claim identical(ours, Lesson {
    ..before,
    journal: ours.journal,
    ladder: ours.ladder,
    stopwatch: ours.stopwatch,
  })

  // The observer has just the entries that come, in the file's order.
  claim if not is_refused {
    added = ours.journal.by(name)
    added.size == originals.size and every at in 0..added.size {
      means_the_same(ours, added[at].event, file, originals[at].event)
        and added[at].note == originals[at].note
        and Int(added[at].at) == min(max(0, originals[at].at + shift), Seconds.max_value())
    }
  }

  claim ours.ladder.only_gains_surprises(before.ladder)

  // The clock moves up to their last entry, and no further.
  claim if not is_refused and originals.last() is some(last) {
    ours.stopwatch.time(now) == max(before.stopwatch.time(now), shifted(last.at, shift))
  }

  // A download that opened before still does.
  claim if before.hangs_together() { ours.hangs_together() }

  // It leaves nothing more to do, and does nothing if that was so already.
  claim is_refused or is_pooled(ours, file, name, shift)
  claim if is_pooled(before, file, name, shift) { identical(ours, before) }

  entries = coming(ours, file)
  if entries.is_empty() { return }

  // If every entry has been copied already, its method is here too.
  spec was_pooled = is_pooled(before, file, name, shift)
  prove if was_pooled { new_methods(ours, file).is_empty() } by {
    prove every entry in entries { translated(ours, file, entry.event) is not none }
    prove every entry in entries {
      if entry.event.method() is some(id) { our_method(ours, file, id) is not none }
    }
  }

  add_methods(edit ours, new_methods(ours, file))

  var copies = List<Entry>()
  for done, entry in entries {
    invariant copies.size == done
    invariant every at in 0..done { copied(ours, file, entries[at], name, shift) == copies[at] }

    copies.push(copied(ours, file, entry, name, shift) else panic("we have all that it names"))
  }

  prove every at in 0..copies.size { copies[at].at == shifted(entries[at].at, shift) }
  prove every entry in copies { entry.at <= copies[copies.size - 1].at }
  prove every entry in copies { ours.knows_all_in(entry.event) }
  prove if before.hangs_together() { ours.hangs_together() }
  prove if was_pooled { ours.journal.by(name) == copies }
  ours.journal.replace_observer(name, copies)
  ours.stopwatch.catch_up(now, copies[copies.size - 1].at)
}

fn add_methods(edit ours: Lesson, lacking: [Method]) {
  claim identical(ours, Lesson { ..old ours, ladder: ours.ladder })
  claim ours.ladder.only_gains_surprises((old ours).ladder)
  claim if lacking.is_empty() { identical(ours, old ours) }

  for method in lacking { _ = ours.add_surprise(method.name, method.level) }
}

// The name as the journal has it already, ignoring case, or else as it was typed.
pub fn spelling(record: Journal, typed: Str) -> Text {
  claim unicode.name_key(result) == unicode.name_key(typed)

  for entry in record.entries {
    if entry.observer is some(known) and unicode.name_key(known) == unicode.name_key(typed) {
      return known
    }
  }

  typed
}

// The observer already has just what this file and this shift would give them.
spec fn is_pooled(ours: Lesson, file: Lesson, name: Str, shift: TimeShift) -> Bool {
  (originals, added) = (coming(ours, file), ours.journal.by(name))
  added.size == originals.size and every at in 0..added.size {
    copied(ours, file, originals[at], name, shift) == added[at]
      and added[at].at <= ours.stopwatch.reading
  }
}

pub fn remove(edit ours: Lesson, name: Str) {
  claim every entry in ours.journal.entries { entry.observer != name }
  claim ours.journal.not_by(name) == (old ours).journal.not_by(name)
  claim identical(ours, Lesson { ..old ours, journal: ours.journal })
  claim if (old ours).hangs_together() { ours.hangs_together() }

  ours.journal.replace_observer(name, [])
}

// A colleague can send their file again, however much later.
pub proof fn adding_again_changes_nothing(
  ours: Lesson,
  file: Lesson,
  name: Str,
  shift: TimeShift,
  now: Moment,
  later: Moment,
) {
  claim if with_added(ours, now, file, name, shift) returns once {
    if with_added(once, later, file, name, shift) returns twice { twice == once }
  }
}

// A claim can't call a function that edits, so this gives the lesson afterward.
fn with_added(take ours: Lesson, now: Moment, file: Lesson, name: Str, shift: TimeShift) -> Lesson {
  pool(edit ours, now, file, name, shift)
  ours
}
