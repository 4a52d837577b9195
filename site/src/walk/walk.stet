// The screen that's carried round the room.
import icons { Icon }
import ../parts/seating { Classroom, PupilDesk }
import ../parts/tally { Tally }
import ../rules/census
import ../rules/lesson { Lesson }
import ../rules/room { Pupil }
import ./exchange { ExchangeForm, Noting }
import ./journal_list { JournalList }
import ./visit { Visit }

const suggested_visits = 4

pub view Walk(lesson: Lesson, edit noting: Noting) {
  var visiting: Pupil? = none

  // A pupil may have been marked absent since they were tapped.
  live involved = @noting.pupils.filter(id => lesson.room.get(id)?.is_absent == false)

  fn tap(pupil: Pupil) {
    if @noting.kind is none {
      @visiting = pupil
    } else if @noting.pupils.has(pupil.id) {
      @noting.pupils.retain(other => other != pupil.id)
    } else {
      @noting.pupils.push(pupil.id)
    }
  }

  entries = lesson.journal.entries

  <div class="with-sidebar">
    <div class="pile">
      if lesson.room.pupils.is_empty() {
        <p class="alert">"Nobody is seated yet. Add your class under Plan."</p>
      } else if @noting.kind is some(kind) {
        <ExchangeForm
          lesson={lesson}
          kind={kind}
          pupils={@involved}
          said={edit @noting.said}
          on.close={@noting = Noting {}}
        />
      } else {
        <div class="toolbar">
          <p>"Tap a pupil, then the method they're trying."</p>
          <button on.click={@noting.kind = :hint}><Icon name={icons.lightbulb}/>"Hint"</button>
          <button on.click={@noting.kind = :conversation}>
            <Icon name={icons.messages_square}/>"Conversation"
          </button>
        </div>
      }
      <Classroom lesson={lesson} rows={lesson.room.rows()}>
        view desk(pupil) {
          <PupilDesk
            lesson={lesson}
            entries={entries}
            pupil={pupil}
            aria-pressed={if @noting.kind is not none { @involved.has(pupil.id) }}
            on.click={tap(pupil)}
          />
        }
      </Classroom>
    </div>
    <aside class="pile">
      <Tally lesson={lesson} entries={entries} title="Last seen"/>
      <VisitNext lesson={lesson} on.visit={@visiting = value}/>
      <JournalList lesson={lesson}/>
    </aside>
  </div>
  if @visiting is some(pupil) {
    <Visit lesson={lesson} pupil={pupil} on.close={@visiting = none}/>
  }
}

view VisitNext(lesson: Lesson, on.visit: Pupil) {
  overdue = census.most_overdue_first(lesson.room.present(), lesson.journal.entries)

  <section class="panel">
    <header><h2>"Visit next"</h2><small>"Longest without a look"</small></header>
    <div class="row overdue">
      for pupil in overdue.first_items(suggested_visits) {
        <button aria-label="Visit {pupil.name}" on.click={on.visit(pupil)}>{pupil.name}</button>
      }
    </div>
  </section>
}
