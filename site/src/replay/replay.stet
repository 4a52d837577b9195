// The screen for looking back over the lesson.
import icons { Icon }
import ../parts/seating { Classroom, PupilDesk }
import ../parts/tally { Tally }
import ../parts/words
import ../rules/lesson { Lesson }
import ./playhead
import ./timeline { Timeline }

// The replay runs on for this many seconds, so that the last sighting has room on the timeline.
const tail = 30

pub view Replay(lesson: Lesson) {
  if lesson.journal.entries.is_empty() {
    <div class="empty">
      <h2>"Nothing to replay yet"</h2>
      <p>"Once you've walked the room, you can watch here how the ideas spread."</p>
    </div>
  } else {
    <Player lesson={lesson} end={Int(lesson.journal.length()) + tail}/>
  }
}

view Player(lesson: Lesson, end: Int) {
  live head = playhead.playhead(end)
  live shown_count = lesson.journal.until(@head.time).size
  live shown = lesson.journal.entries[..@shown_count].list()

  <div class="pile" style.--row-height="5.6rem">
    <section class="panel">
      <div class="toolbar">
        <button
          class="primary"
          on.click={if @head.is_playing { @head.pause() } else { @head.play() }}
        >
          if @head.is_playing {
            <Icon name={icons.pause}/>"Pause"
          } else {
            <Icon name={icons.play}/>"Play"
          }
        </button>
        <strong class="number played">{words.clock(@head.time)}</strong>
        <p>"The class's methods over time, with the more general ones higher."</p>
      </div>
      <Timeline lesson={lesson} time={@head.time} end={end} on.seek={@head.seek(value)}/>
    </section>
    <div class="with-sidebar">
      <Classroom lesson={lesson} rows={lesson.room.rows()}>
        view desk(pupil) {
          <PupilDesk lesson={lesson} entries={@shown} pupil={pupil}/>
        }
      </Classroom>
      <aside class="pile">
        <Tally lesson={lesson} entries={@shown} title="By {words.clock(@head.time)}"/>
      </aside>
    </div>
  </div>
}
