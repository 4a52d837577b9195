// One lesson: its plan, its class and its record. This is what gets saved.
//
// Each job that's done to a lesson is a part in lesson/, with its claims, and its tests beside it.
// This file has the type, and the phrases that those claims share.
import json { Json }
import ./agenda
import ./census
import ./discussion { Turn, Wishes }
import ./journal {
  Entry, Event, Journal, Work, has_presented, methods_used, was_presented, was_seen, was_seen_using,
}
import ./lemmas/calling_up
import ./lemmas/same_order
import ./methods { Ladder, Level, Method, MethodId }
import ./presentations
import ./room { Pupil, PupilId, Room }
import ./stopwatch { Stopwatch }

part lesson/recording, lesson/presenting, lesson/volunteering, lesson/erasing
part lesson/removing, lesson/attendance, lesson/undoing
part lesson/opening, lesson/next_lesson, lesson/counting_turns

pub data Lesson {
  title: Text,
  problem: Text = "",
  prepared_hints: Text = "",
  room: Room,
  ladder: Ladder,
  journal: Journal = Journal(),
  wishes: Wishes = Wishes {},
  stopwatch: Stopwatch = Stopwatch {},

  // Clearing starts a new clock, so Undo has to know whether it's crossing a clear.
  times_cleared: u32 = 0,
}

pub Lesson is Json

// The journal has one more entry, for this event, and apart from the clock nothing else has
// changed.
spec fn Lesson.adds_just(self, before: Lesson, event: Event) -> Bool {
  count = before.journal.entries.size
  @journal.entries.size == count + 1
    and @journal.entries[..count] == before.journal.entries
    and @journal.entries[count].event == event
    and identical(self, Lesson { ..before, journal: @journal, stopwatch: @stopwatch })
}

// No wish but the teacher's order is different, and nor is anything else in the lesson.
spec fn Lesson.differs_only_in_order(self, other: Lesson) -> Bool {
  identical(self, Lesson { ..other, wishes: Wishes { ..other.wishes, order: @wishes.order } })
}

// Each of these that held before still does: every presentation came after its prerequisites, every
// presenter had been seen using their method, and the lesson's download opens. The second may lapse
// if the entry that was `erased` is a presenter's sighting.
spec fn Lesson.keeps_the_rules_of(self, before: Lesson, erased: Entry?) -> Bool {
  (was, now) = (before.journal.entries, @journal.entries)
  is_sighting_lost = erased is some(entry) and presentations.rest_on(was, entry)
  (if presentations.are_in_order(was, @ladder) { presentations.are_in_order(now, @ladder) })
    and (if presentations.follow_sightings(was) and not is_sighting_lost {
      presentations.follow_sightings(now)
    })
    and (if before.hangs_together() { @hangs_together() })
}

// The journal speaks only of this lesson's pupils and methods, and has no method presented twice.
pub spec fn Lesson.hangs_together(self) -> Bool {
  presentations.never_repeat(@journal.entries)
    and every entry in @journal.entries { @knows_all_in(entry.event) }
}

pub spec fn Lesson.knows_all_in(self, event: Event) -> Bool {
  match event {
    :seen(pupil, :stuck) => @has_pupil(pupil)
    :seen(pupil, :using(method)) | :presentation(method, some(pupil)) =>
      @has_pupil(pupil) and @has_method(method)
    :hint(pupils) | :conversation(pupils) => every pupil in pupils { @has_pupil(pupil) }
    :presentation(method, none) => @has_method(method)
  }
}

spec fn Lesson.has_pupil(self, id: PupilId) -> Bool {
  any pupil in @room.pupils { pupil.id == id }
}

spec fn Lesson.has_method(self, id: MethodId) -> Bool {
  any method in @ladder.methods { method.id == id }
}
