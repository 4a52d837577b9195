// How methods changed around a moment, which is a hint, a conversation or a presentation.
import ./census { Standing, has_standing, is_never_seen }
import ./journal { Entry, Event, Journal }
import ./room { Pupil, PupilId }

pub fn is_moment(entry: Entry) -> Bool { entry.event is not :seen(_, _) }

// `before` is what the pupil was last seen doing before the moment. `after` is what they were last
// seen doing in the time just after it, and is :unobserved if nobody looked then.
pub data Comparison { pupil: Pupil, before: Standing, after: Standing }

pub type Outcome = changed | same | first_seen | not_seen

pub table outcome(before: Standing, after: Standing) -> Outcome {
  _           | :unobserved => :not_seen
  :unobserved | _           => :first_seen
  _           | _           => if before == after { :same } else { :changed }
}

pub fn Comparison.outcome(self) -> Outcome {
  spec is_seen_twice = @before != :unobserved and @after != :unobserved
  claim (result == :changed) == (is_seen_twice and @before != @after)
  claim (result == :same) == (is_seen_twice and @before == @after)
  claim (result == :not_seen) == (@after == :unobserved)

  outcome(@before, @after)
}

spec fn is_in_audience(event: Event, pupil: PupilId) -> Bool {
  match event {
    :hint(given_to) => given_to.is_empty() or given_to.has(pupil)
    :conversation(talkers) => talkers.has(pupil)
    :presentation(_, presenter) => presenter != pupil
    :seen(who, _) => who == pupil
  }
}

// The pupils who could have been moved by it. A presenter isn't in their own audience.
fn audience(event: Event, pupils: [Pupil]) -> List<Pupil> {
  match event {
    :presentation(_, presenter) => pupils.filter(pupil => pupil.id != presenter)
    else => pupils.filter(pupil => event.involves(pupil.id))
  }
}

// A comparison for each pupil in the audience of the entry at a position, over the next `seconds`.
pub fn around(entries: [Entry], position: Size, pupils: [Pupil], seconds: u32) -> List<Comparison> {
  require position < entries.size

  // Everyone in the audience is listed once, and nobody else is.
  claim result.map(comparison => comparison.pupil)
    == pupils.filter(pupil => is_in_audience(entries[position].event, pupil.id))

  // Each is shown with their last sighting before the moment, and their last one in the window.
  // That runs from the next entry, even in the same second, and includes its own last second.
  spec window =
    entries[position + 1..].filter(entry => Int(entry.at) - Int(entries[position].at) <= seconds)
  claim every comparison in result {
    has_standing(entries[..position], comparison.pupil.id, comparison.before)
      and has_standing(window, comparison.pupil.id, comparison.after)
  }

  // No child is shown as stuck after a moment unless someone saw that within the time.
  claim every comparison in result {
    if comparison.after == :stuck {
      any entry in entries[position + 1..] {
        entry.event == :seen(comparison.pupil.id, :stuck)
          and entry.at <= entries[position].at + seconds
      }
    }
  }

  // Nobody is said to have changed, or to have stayed the same, unless they were seen on both
  // sides.
  claim every comparison in result {
    if comparison.outcome() is :changed | :same {
      not is_never_seen(entries[..position], comparison.pupil.id)
        and not is_never_seen(entries[position + 1..], comparison.pupil.id)
    }
  }

  moment = entries[position]
  afterward = entries[position + 1..].filter(entry => entry.at <= Int(moment.at) + seconds)
  audience(moment.event, pupils).map(pupil => Comparison {
    pupil,
    before: census.standing(entries[..position], pupil.id),
    after: census.standing(afterward, pupil.id),
  })
}

// What the replay shows at a time. If it's stopped on a moment, that leaves out whatever came after
// the moment in the same second.
pub fn replayed(record: Journal, time: Int, chosen: Entry?) -> List<Entry> {
  claim if not (chosen is some(stop) and stop.at == time) {
    result == record.entries.filter(entry => entry.at <= time)
  }

  claim if chosen is some(stop) and stop.at == time and record.entries.has(stop) {
    result == record.entries.filter(entry => entry.id <= stop.id)
  }

  record.until(time)
    .filter(entry => not (chosen is some(moment) and moment.at == time and entry.id > moment.id))
}
