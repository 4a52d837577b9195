// Calling a pupil to the board out of turn.
part of lesson

// What a pupil was last seen using, if that method is still to come.
pub fn Lesson.suggested_for(self, pupil: PupilId) -> Method? {
  claim every method: Method {
    (result == method)
      == (@agenda().has(method) and census.has_standing(@journal.entries, pupil, :using(method.id)))
  }

  latest = census.standing(@journal.entries, pupil)
  @agenda().first_where(method => latest == :using(method.id))
}

// A method's prerequisites that the class hasn't heard yet.
pub fn Lesson.unheard_needs(self, method: Method) -> List<MethodId> {
  claim result.is_empty() == every need in method.needs { was_presented(@journal.entries, need) }

  method.needs.filter(need => not was_presented(@journal.entries, need))
}

// Ids are used again, so this asks for the very pupil and method that the teacher was looking at.
pub fn Lesson.can_volunteer(self, pupil: Pupil, method: Method) -> Bool {
  @free_pupils().has(pupil) and @agenda().has(method) and @unheard_needs(method).is_empty()
}

// Sends a volunteer to the board, ahead of those who are still to come. Returns false if it can't.
pub fn Lesson.call_volunteer(edit self, now: Moment, pupil: Pupil, method: Method) -> Bool {
  spec before = old @journal.entries

  // Anyone who's here and isn't excused can take any method that's still to come, unless that would
  // give a child a second turn, or put a method ahead of its prerequisite.
  claim result
    == ((old @room.pupils).has(pupil)
      and discussion.is_available(pupil, before, old @wishes)
      and (old @agenda()).has(method)
      and every need in method.needs { was_presented(before, need) })
  claim if not result { identical(self, old self) }
  claim if result { adds_a_turn(@journal.entries, before, pupil.id, method.id) }

  // No excuse ends, and no order is set where there was none.
  claim @differs_only_in_order(Lesson { ..old self, journal: @journal, stopwatch: @stopwatch })
  claim if (old @wishes.order).is_empty() { @wishes.order.is_empty() }

  // The other methods keep their order.
  claim if result {
    @agenda() == (old @agenda()).filter(other => other.id != method.id)
  }

  // Nobody else is counted as called on, such as the pupil who gave way.
  claim every other: PupilId {
    has_presented(@journal.entries, other)
      == (has_presented(before, other) or (result and other == pupil.id))
  }

  // The class never hears a method before what it builds on, or from a child who wasn't seen using
  // it, and the lesson's download still opens.
  claim @keeps_the_rules_of(old self, erased: none)

  if not @can_volunteer(pupil, method) { return false }
  spec was = @agenda()

  // An order can name a method ahead of a prerequisite that it has since gained. Left as it is,
  // that method would jump ahead once the volunteer had presented the prerequisite.
  if not @wishes.order.is_empty() {
    others = @agenda().filter(other => other.id != method.id)
    @wishes.order = agenda.order_led_by(method.id, others, @ladder.methods, @wishes.order)
  }

  prove @ladder.methods.has(method)
    and @room.pupils.has(pupil)
    and not was_presented(before, method.id)
  @record_volunteer(now, pupil, method)
  prove if (old self).hangs_together() { @hangs_together() }

  spec rest = was.filter(other => other.id != method.id)
  proof same_order.others_can_follow(
    @ladder, method, was, before, @journal.entries, @wishes.skipped,
  )
  prove if not @wishes.order.is_empty() { agenda.names_in_turn(@wishes.order, rest) }
  prove if @wishes.order.is_empty() {
    rest == agenda.in_ladder_order(@ladder, @journal.entries, @wishes.skipped)
  }

  true
}

// No earlier entry is altered, and the turn is for just this pupil and method. If nobody had seen
// them use it, a sighting comes first, in the same second.
spec fn adds_a_turn(after: [Entry], before: [Entry], pupil: PupilId, method: MethodId) -> Bool {
  has_sighting = was_seen_using(before, pupil, method)
  after.size == before.size + (if has_sighting { 1 } else { 2 })
    and after[..before.size] == before
    and after.last()?.event == :presentation(method, pupil)
    and if not has_sighting {
      after[before.size].event == :seen(pupil, :using(method))
        and after[before.size].at == after[before.size + 1].at
    }
}

fn Lesson.record_volunteer(edit self, now: Moment, pupil: Pupil, method: Method) {
  proved require not has_presented(@journal.entries, pupil.id)

  if not methods_used(@journal.entries, pupil.id).has(method.id) {
    @record(now, :seen(pupil.id, :using(method.id)))
  }

  @record(now, :presentation(method.id, pupil.id))
}
