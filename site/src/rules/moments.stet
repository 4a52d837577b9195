// The replay's moments. Several people may have noted the same hint or conversation.
import ./changes { is_moment }
import ./journal { Entry, Event }

// A moment can be joined for this many seconds after its first entry.
const longest_gap = 30

// One moment, which stands at its first entry. `Moment` is the name of the clock's type.
pub data Occasion { first: Entry, repeats: List<Entry> = [] }

pub fn Occasion.entries(self) -> List<Entry> { [@first] + @repeats }

pub fn of(entries: [Entry]) -> List<Occasion> {
  var found = List<Occasion>()
  for entry in entries {
    if not is_moment(entry) { continue }
    if found.find_where(occasion => occasion.takes_in(entry)) is some(earliest) {
      found[earliest].repeats.push(entry)
    } else {
      found.push(Occasion { first: entry })
    }
  }

  found
}

fn Occasion.takes_in(self, entry: Entry) -> Bool {
  Int(entry.at) - Int(@first.at) <= longest_gap
    and are_alike(@first.event, entry.event)
    and not @entries().any(other => other.observer == entry.observer)
}

fn are_alike(a: Event, b: Event) -> Bool {
  match (a, b) {
    (:hint(these), :hint(those)) | (:conversation(these), :conversation(those)) =>
      these.all(pupil => those.has(pupil)) and those.all(pupil => these.has(pupil))
    else => false
  }
}

// The moment that has this entry, even if observers have come or gone and its id has changed.
pub fn holding(occasions: [Occasion], entry: Entry) -> Occasion? {
  if occasions.first_where(it => it.first == entry) is some(found) { return found }
  occasions.first_where(it => it.entries().any(other => other.unnumbered() == entry.unnumbered()))
}

// The other entries of the moment that begins with this one, if one does.
pub fn repeats_of(occasions: [Occasion], entry: Entry) -> List<Entry> {
  occasions.first_where(it => it.first == entry)?.repeats else []
}
