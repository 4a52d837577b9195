// Taking an entry back out of the journal.
part of lesson

// Presentations are taken back from the end, or one could be left without its prerequisite.
pub fn Lesson.can_erase(self, entry: Entry) -> Bool {
  entry.event is not :presentation(_, _)
    or not @journal.entries.any(later => later.id > entry.id and later.event is :presentation(_, _))
}

pub fn Lesson.erase(edit self, entry: Entry) {
  spec before = old @journal.entries

  // Just that entry goes, unless it's a presentation with another after it.
  claim @differs_only_in_order(Lesson { ..old self, journal: @journal })
  claim if not before.has(entry) { @journal.entries == before }
  claim every at in 0..before.size {
    if before[at] == entry {
      if entry.event is :presentation(_, _)
          and any later in at + 1..before.size { before[later].event is :presentation(_, _) } {
        @journal.entries == before
      } else {
        @journal.entries == before[..at] + before[at + 1..]
      }
    }
  }

  // Only erasing a presentation changes the teacher's order, and it never sets one.
  claim if @journal.entries == before
      or entry.event is not :presentation(_, _)
      or (old @wishes.order).is_empty() {
    @wishes.order == old @wishes.order
  }

  // If there is one, the method comes back first and the others follow as they were, unless it's
  // waiting for a prerequisite, or erasing it changes which others are on the agenda.
  claim every method in @ladder.methods {
    if @journal.entries != before
        and entry.event is :presentation(shown, _)
        and shown == method.id
        and not (old @wishes.order).is_empty()
        and (every need in method.needs { was_presented(@journal.entries, need) })
        and is_permutation([method] + old @agenda(), @agenda()) {
      @agenda() == [method] + old @agenda()
    }
  }

  // No presentation is left without its prerequisites, or without its sighting unless that's the
  // very entry that the teacher erased.
  claim @keeps_the_rules_of(old self, erased: entry)

  // An erased entry's id can be used again, so the id alone might name another one by now.
  if not (@journal.entries.has(entry) and @can_erase(entry)) { return }
  spec others = @agenda()

  // Erasing mends a slip of the finger, so that turn is next again.
  if entry.event is :presentation(method, _) and not @wishes.order.is_empty() {
    @wishes.order = agenda.order_led_by(method, @agenda(), @ladder.methods, @wishes.order)
  }

  @journal.erase(entry.id)

  prove every method in @ladder.methods {
    if entry.event is :presentation(shown, _)
        and shown == method.id
        and (every need in method.needs { was_presented(@journal.entries, need) }) {
      agenda.respects_prerequisites([method] + others, @journal.entries)
    }
  }
}
