// The screen that's carried round the room.
import ../parts/seating { Classroom, PupilDesk }
import ../parts/tally { Tally }
import ../rules/census
import ../rules/lesson { Lesson }
import ../rules/room { PupilId }
import ./visit { Visit }

const suggested_visits = 4

pub view Walk(lesson: Lesson) {
  var visiting: PupilId? = none

  entries = lesson.journal.entries

  <div class="with-sidebar">
    <div class="pile">
      <Classroom lesson={lesson} rows={lesson.room.rows()}>
        view desk(pupil) {
          <PupilDesk
            lesson={lesson}
            entries={entries}
            pupil={pupil}
            on.click={@visiting = pupil.id}
          />
        }
      </Classroom>
    </div>
    <aside class="pile">
      <Tally lesson={lesson} entries={entries} title="Last seen"/>
      <VisitNext lesson={lesson} on.visit={@visiting = value}/>
    </aside>
  </div>
  if @visiting is some(id) and lesson.room.get(id) is some(pupil) {
    <Visit lesson={lesson} pupil={pupil} on.close={@visiting = none}/>
  }
}

view VisitNext(lesson: Lesson, on.visit: PupilId) {
  overdue = census.most_overdue_first(lesson.room.present(), lesson.journal.entries)

  <section class="panel">
    <header><h2>"Visit next"</h2><small>"Longest without a look"</small></header>
    <div class="row overdue">
      for pupil in overdue.first_items(suggested_visits) {
        <button aria-label="Visit {pupil.name}" on.click={on.visit(pupil.id)}>{pupil.name}</button>
      }
    </div>
  </section>
}
