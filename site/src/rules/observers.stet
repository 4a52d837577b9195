// Pooling what a team saw. `ours` is the open lesson, and `file` is the one that a colleague sent.
import unicode
import ./journal { Entry, Event, Journal, Seconds }
import ./lesson { Lesson }
import ./methods { Method, MethodId }
import ./room { Pupil, PupilId }

pub data Observer { key name: Text, entry_count: Int }

// Those who have entries in the journal, in alphabetical order.
pub fn listed(record: Journal) -> List<Observer> {
  var found = Map<Text, Observer>()
  for entry in record.entries {
    name = entry.observer else continue
    found.get_or_insert(unicode.name_key(name), Observer { name, entry_count: 0 }).entry_count += 1
  }

  found.values().sorted_by(observer => journal.alphabetical_key(observer.name))
}

// The seconds that are added to each of a file's times.
pub type TimeShift = Int where -3599 <= it <= 3599

// Reads a shift such as "1:00" or "-0:30".
pub fn read_shift(typed: Str) -> TimeShift? {
  text = unicode.trim(typed)
  unsigned = text.strip_prefix("-") else text.strip_prefix("+") else text
  (left, some(right)) = unsigned.cut(':') else return none
  (minutes, seconds) = (try left.bytes.parse_digits(10), try right.bytes.parse_digits(10))
  if minutes > 59 or seconds > 59 or right.size != 2 { return none }
  length = minutes * 60 + seconds
  if text.starts_with("-") { -length } else { length }
}

// The shift that lines up the two lessons' own first hints to the whole class, if one does.
pub fn suggested_shift(ours: Lesson, file: Lesson) -> TimeShift {
  (some(here), some(there)) = (first_class_hint(ours), first_class_hint(file)) else return 0
  TimeShift.of(Int(here) - Int(there)) else 0
}

fn first_class_hint(taught: Lesson) -> Seconds? {
  taught.journal.entries.first_where(
    entry => entry.observer is none and entry.event is :hint([])
  )?.at
}

// A clock runs from 0:00, and stops at its largest reading.
pub fn shifted(at: Seconds, shift: TimeShift) -> Seconds {
  Seconds((Int(at) + shift).clamp(0, Seconds.max_value()))
}

// Why one of a file's entries won't come.
pub type Reason = presentation | from_another_observer | names_unmatched

pub fn why_left_out(ours: Lesson, file: Lesson, entry: Entry) -> Reason? {
  if entry.event is :presentation(_, _) { return :presentation }
  if entry.observer is not none { return :from_another_observer }
  if entry.event.pupils().any(id => our_pupil(ours, file, id) is none) { return :names_unmatched }
  none
}

// The entries that will come, as they are in the file.
pub fn coming(ours: Lesson, file: Lesson) -> List<Entry> {
  file.journal.entries.filter(entry => why_left_out(ours, file, entry) is none)
}

pub fn unmatched(ours: Lesson, file: Lesson) -> List<Pupil> {
  file.room.pupils.filter(pupil => file.match_in(ours.room, pupil) is none)
}

// The file's methods that we lack, and that a sighting which comes uses.
pub fn new_methods(ours: Lesson, file: Lesson) -> List<Method> {
  used = coming(ours, file).filter_map(entry => entry.event.method())
  file.ladder.methods.filter(
    method => used.has(method.id) and ours.ladder.named(method.name) is none
  )
}

fn our_pupil(ours: Lesson, file: Lesson, id: PupilId) -> PupilId? {
  file.match_in(ours.room, try file.room.get(id))?.id
}

fn our_method(ours: Lesson, file: Lesson, id: MethodId) -> MethodId? {
  ours.ladder.named((try file.ladder.get(id)).name)?.id
}

// One of the file's events, with our ids in place of its own.
fn translated(ours: Lesson, file: Lesson, event: Event) -> Event {
  pupils = event.pupils().map(id => our_pupil(ours, file, id) else panic("its pupils were matched"))
  match event {
    :seen(_, :stuck) => :seen(pupils[0], :stuck)
    :seen(_, :using(id)) =>
      :seen(pupils[0], :using(our_method(ours, file, id) else panic("its method has joined ours")))
    :hint(_) => :hint(pupils)
    :conversation(_) => :conversation(pupils)
    :presentation(_, _) => panic("presentations don't come")
  }
}

// The name as the journal has it already, or else as it was typed.
pub fn spelling(record: Journal, typed: Str) -> Text {
  record.by(typed).first()?.observer else unicode.trim(typed)
}

// Adds a colleague's entries, in place of any that are there under that name. With a blank name, or
// with nothing to add, it changes nothing.
pub fn add(edit ours: Lesson, now: Moment, file: Lesson, typed_name: Str, shift: TimeShift) {
  entries = coming(ours, file)
  last = entries.last() else return
  if unicode.trim(typed_name).is_empty() { return }

  for method in new_methods(ours, file) { _ = ours.add_surprise(method.name, method.level) }

  name = spelling(ours.journal, typed_name)
  added = entries.map(entry => Entry {
    id: 0,
    at: shifted(entry.at, shift),
    event: translated(ours, file, entry.event),
    note: entry.note,
    observer: name,
  })

  ours.journal.replace_observer(name, added)
  ours.stopwatch.catch_up(now, shifted(last.at, shift))
}

pub fn remove(edit ours: Lesson, name: Str) { ours.journal.replace_observer(name, []) }
