// The screen that's carried round the room.
import ../parts/seating { Classroom, PupilDesk }
import ../parts/tally { Tally }
import ../rules/lesson { Lesson }

pub view Walk(lesson: Lesson) {
  entries = lesson.journal.entries

  <div class="with-sidebar">
    <Classroom lesson={lesson} rows={lesson.room.rows()}>
      view desk(pupil) {
        <PupilDesk lesson={lesson} entries={entries} pupil={pupil}/>
      }
    </Classroom>
    <Tally lesson={lesson} entries={entries} title="Last seen"/>
  </div>
}
