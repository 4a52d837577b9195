import ../samples { small_lesson }

test "what the journal mentions can't be removed, and what's removed leaves no wish behind" {
  var lesson = small_lesson()
  lesson.wishes = Wishes { order: [MethodId(2)], skipped: [MethodId(2)], excused: [PupilId(2)] }
  for id in [u16(1), 2] {
    lesson.remove_pupil(PupilId(id))
    lesson.remove_method(MethodId(id))
  }

  expect lesson.room.pupils.size == 2 and lesson.ladder.methods.size == 2
  expect lesson.wishes == Wishes {} and lesson.is_whole()
}
