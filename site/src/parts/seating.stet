// The seating chart, as seen from the back of the room.
import ../rules/census { Standing }
import ../rules/journal { Entry }
import ../rules/lesson { Lesson }
import ../rules/room { Pupil }
import ./marks { Mark }
import ./words

// `desk` draws a pupil's place, `vacancy` draws a free one, and `board` adds to the blackboard.
pub view Classroom(
  lesson: Lesson,
  rows: Int,
  desk: view(Pupil),
  vacancy: view(Int),
  board: view(),
) {
  columns = lesson.room.columns

  <div class="classroom">
    <p class="blackboard">
      {if lesson.problem.is_blank() { lesson.title } else { lesson.problem }}
      board()
    </p>
    <div class="floor" role="group" aria-label="Seating chart" style.--columns={columns}>
      for number in 0..rows * columns {
        <div class="place" class.left-of-pair={number % columns % 2 == 0}>
          if lesson.room.at(number) is some(pupil) { desk(pupil) } else { vacancy(number) }
        </div>
      }
    </div>
  </div>
}

// A desk in the color of what its pupil was last seen doing in these entries.
pub view PupilDesk(lesson: Lesson, entries: [Entry], pupil: Pupil, ...button) {
  standing: Standing = if pupil.is_absent {
    :unobserved
  } else {
    census.standing(entries, pupil.id)
  }
  caption: Text = if pupil.is_absent { "Absent" } else { words.standing_name(lesson, standing) }
  <button
    type="button"
    class="plain desk {marks.tone(standing)}"
    class.absent={pupil.is_absent}
    disabled={pupil.is_absent}
    aria-label="{pupil.name}: {caption}"
    ...
  >
    <strong>{pupil.name}</strong>
    if standing != :unobserved { <Mark standing={standing}/> }
    <small>{caption}</small>
  </button>
}
