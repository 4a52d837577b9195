// What the brief's rules say of the presentations that are on record. lesson.stet joins these
// into the claim that a record keeps its rules.
import ./journal { Entry, was_presented, was_seen_using }
import ./methods { Ladder }

// Each presentation came after those of its method's prerequisites.
pub spec fn are_in_order(entries: [Entry], ladder: Ladder) -> Bool {
  every at in 0..entries.size {
    every method in ladder.methods {
      if entries[at].event is :presentation(shown, _) and shown == method.id {
        every need in method.needs { was_presented(entries[..at], need) }
      }
    }
  }
}

// Each pupil who presented had been seen using that method by then.
pub spec fn follow_sightings(entries: [Entry]) -> Bool {
  every at in 0..entries.size {
    if entries[at].event is :presentation(method, some(pupil)) {
      was_seen_using(entries[..at], pupil, method)
    }
  }
}

// This entry is a sighting of a pupil using the method that they presented.
pub spec fn rest_on(entries: [Entry], sighting: Entry) -> Bool {
  sighting.event is :seen(pupil, :using(method))
    and any entry in entries { entry.event == :presentation(method, pupil) }
}

// No method was presented twice.
pub spec fn never_repeat(entries: [Entry]) -> Bool {
  every at in 0..entries.size {
    if entries[at].event is :presentation(method, _) { not was_presented(entries[..at], method) }
  }
}

// Taking out an observer's entries repeats no method, and nor does putting in any that aren't
// presentations.
pub proof fn others_decide_repeats(entries: [Entry], name: Str) {
  spec others = entries.filter(entry => entry.observer != name)
  claim if never_repeat(entries) { never_repeat(others) }
  claim if never_repeat(others) and every entry in entries {
    entry.observer != name or entry.event is not :presentation(_, _)
  } {
    never_repeat(entries)
  }

  if entries.size > 0 { others_decide_repeats(entries[..entries.size - 1], name) }
}
