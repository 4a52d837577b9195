// The replay's moments. Several people may have noted the same hint or conversation.
import ./changes { is_moment }
import ./journal { Entry, Event }
import ./room { PupilId }

// A moment can be joined for this many seconds after its first entry.
const longest_gap = 30

// One moment, which stands at its first entry. `Moment` is the name of the clock's type.
pub data Occasion { first: Entry, repeats: List<Entry> = [] }

pub fn Occasion.entries(self) -> List<Entry> { [@first] + @repeats }

pub fn of(entries: [Entry]) -> List<Occasion> {
  // Every hint, conversation and presentation is in a moment, and nothing else is.
  claim every entry: Entry {
    (any occasion in result { occasion.first == entry or occasion.repeats.has(entry) })
      == (entries.has(entry) and entry.event is not :seen(_, _))
  }

  // Only the same thing is joined, within the time, and never two entries by one person.
  claim every occasion in result { occasion.is_one_moment() }

  var found = List<Occasion>()
  for entry in entries {
    if not is_moment(entry) { continue }
    if found.find_where(occasion => occasion.takes_in(entry)) is some(earliest) {
      found[earliest].repeats.push(entry)
    } else {
      found.push(Occasion { first: entry })
    }
  }

  found
}

spec fn Occasion.is_one_moment(self) -> Bool {
  every at, entry in @repeats {
    is_the_same_exchange(@first.event, entry.event)
      and entry.at <= @first.at + 30
      and entry.observer != @first.observer
      and every earlier in 0..at { @repeats[earlier].observer != entry.observer }
  }
}

spec fn is_the_same_exchange(a: Event, b: Event) -> Bool {
  ((a is :hint(_) and b is :hint(_)) or (a is :conversation(_) and b is :conversation(_)))
    and every pupil: PupilId { a.pupils().has(pupil) == b.pupils().has(pupil) }
}

fn Occasion.takes_in(self, entry: Entry) -> Bool {
  Int(entry.at) - Int(@first.at) <= longest_gap
    and are_alike(@first.event, entry.event)
    and not @entries().any(other => other.observer == entry.observer)
}

fn are_alike(a: Event, b: Event) -> Bool {
  match (a, b) {
    (:hint(these), :hint(those)) | (:conversation(these), :conversation(those)) =>
      these.all(pupil => those.has(pupil)) and those.all(pupil => these.has(pupil))
    else => false
  }
}

// The moment that has this entry, even if observers have come or gone and its id has changed.
pub fn holding(occasions: [Occasion], entry: Entry) -> Occasion? {
  if occasions.first_where(it => it.first == entry) is some(found) { return found }
  occasions.first_where(it => it.entries().any(other => other.unnumbered() == entry.unnumbered()))
}

// The other entries of the moment that begins with this one, if one does.
pub fn repeats_of(occasions: [Occasion], entry: Entry) -> List<Entry> {
  occasions.first_where(it => it.first == entry)?.repeats else []
}
