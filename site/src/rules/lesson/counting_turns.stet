// Letting a lesson that was planned ahead catch up on the turns that were taken in another.
part of lesson

// Catches up on the turns that were taken in another lesson. Returns those who couldn't be matched.
pub fn Lesson.count_turns_from(edit self, other: Lesson) -> List<Pupil> {
  spec before = old @room.pupils
  spec next_class = other.sequel("", true, false).room.pupils

  // Nothing changes but the counts.
  claim identical(self, Lesson { ..old self, room: @room })
  claim @room.columns == old @room.columns and @room.pupils.size == before.size
  claim every at, pupil in @room.pupils {
    pupil == (Pupil { ..before[at], earlier_turns: pupil.earlier_turns })
  }

  // Each gets the count that the other's next lesson would have, unless their name leaves doubt.
  claim every at, pupil in before {
    if is_in_both_once(pupil.name, before, other.room.pupils) {
      every there, same in other.room.pupils {
        if same.name == pupil.name {
          @room.pupils[at].earlier_turns == next_class[there].earlier_turns
        }
      }
    } else {
      @room.pupils[at] == pupil
    }
  }

  claim result == before.filter(it => not is_in_both_once(it.name, before, other.room.pupils))

  // No child who presented there is "Never called on" here, unless the teacher is told of them.
  claim every at, pupil in before {
    every same in other.room.pupils {
      if same.name == pupil.name and has_presented(other.journal.entries, same.id) {
        @room.pupils[at].earlier_turns > 0 or result.has(pupil)
      }
    }
  }

  turns = @room.pupils.map(pupil => match @match_in(other.room, pupil) {
    some(same) => other.turns_with_today(same)
    none => pupil.earlier_turns
  })

  unmatched = @room.pupils.filter(pupil => @match_in(other.room, pupil) is none)
  @room = @room.with_turns(turns)
  unmatched
}

// Who one of this class is in another, if their name leaves no doubt.
pub fn Lesson.match_in(self, class: Room, pupil: Pupil) -> Pupil? {
  if @room.only_named(pupil.name) is none { none } else { class.only_named(pupil.name) }
}

pub spec fn is_in_both_once(name: Str, ours: [Pupil], theirs: [Pupil]) -> Bool {
  ours.count(pupil => pupil.name == name) == 1 and theirs.count(pupil => pupil.name == name) == 1
}

// A teacher who isn't sure whether they've counted can do it again.
pub proof fn counting_twice_is_counting_once(lesson: Lesson, other: Lesson) {
  claim counted(counted(lesson, other), other) == counted(lesson, other)

  // Counting changes no name, so the same pupils are matched the second time.
  (before, after) = (lesson.room.pupils, counted(lesson, other).room.pupils)
  prove before.map(pupil => pupil.name) == after.map(pupil => pupil.name)
  prove every pupil in before {
    before.count(it => it.name == pupil.name) == after.count(it => it.name == pupil.name)
  }
}

// A claim can't call a function that edits, so this gives the lesson afterward.
fn counted(take lesson: Lesson, other: Lesson) -> Lesson {
  _ = lesson.count_turns_from(other)
  lesson
}
