// The screen for looking back over the lesson.
import icons { Icon }
import ../parts/marks { EventMark }
import ../parts/seating { Classroom, PupilDesk }
import ../parts/tally { Tally }
import ../parts/words
import ../rules/changes
import ../rules/journal { Entry }
import ../rules/lesson { Lesson }
import ../rules/moments
import ../rules/room { Pupil }
import ./moment { MomentPanel }
import ./paths { PathTable, Story }
import ./playhead
import ./timeline { Timeline }

// The replay runs on for this many seconds, so that the last sighting has room on the timeline.
const tail = 30

// A moment lights up its pupils for this many seconds as the replay passes it.
const glow = 45

pub view Replay(lesson: Lesson) {
  if lesson.journal.entries.is_empty() {
    <div class="empty">
      <h2>"Nothing to replay yet"</h2>
      <p>"Once you've walked the room, you can watch here how the ideas spread."</p>
    </div>
  } else {
    <Player lesson={lesson.as_attended()} end={Int(lesson.journal.length()) + tail}/>
  }
}

view Player(lesson: Lesson, end: Int) {
  // The moment that was picked. It stays in view while the replay runs on past others.
  var picked: Entry? = lesson.journal.entries.first_where(changes.is_moment)

  live occasions = moments.of(lesson.journal.entries)
  live starts = @occasions.map(occasion => occasion.first)
  live head = playhead.playhead(@starts.first()?.at else 0, end)
  live chosen: Entry? = if @picked is some(entry) {
    moments.holding(@occasions, entry)?.first
  } else {
    none
  }

  live current: Entry? = @chosen else @starts.last_where(entry => entry.at <= @head.time)
  live lit: Entry? = if @current is some(entry)
      and (@chosen is not none or @head.time - entry.at <= glow) {
    entry
  } else {
    none
  }

  live shown = changes.replayed(lesson.journal, @head.time, @chosen)

  fn choose(entry: Entry) {
    @picked = entry
    @head.seek(entry.at)
  }

  fn seek(time: Int) {
    @picked = none
    @head.seek(time)
  }

  fn play_or_pause() {
    if @head.is_playing { return @head.pause() }
    @picked = none
    @head.play()
  }

  fn watch(seconds: u32) {
    entry = copy (@current else return)
    @picked = entry
    @head.play_stretch(entry.at, Int(entry.at) + seconds)
  }

  <div class="pile" style.--row-height="6rem" style.--board-margin="2.6rem">
    <section class="panel">
      <Transport time={@head.time} is_playing={@head.is_playing} on.toggle={play_or_pause()}/>
      <Timeline
        lesson={lesson}
        occasions={@occasions}
        time={@head.time}
        end={end}
        current={@current}
        on.seek={seek(value)}
        on.choose={choose(value)}
      />
    </section>
    <div class="with-sidebar">
      <Scene lesson={lesson} entries={@shown} lit={@lit}/>
      <aside class="pile">
        <MomentPanel
          lesson={lesson}
          occasions={@occasions}
          current={@current}
          on.choose={choose(value)}
          on.watch={watch(value)}
        />
        <Tally lesson={lesson} entries={@shown} title="By {words.clock(@head.time)}"/>
      </aside>
    </div>
    <PathTable lesson={lesson} end={end}/>
  </div>
}

view Transport(time: Int, is_playing: Bool, on.toggle) {
  <div class="toolbar">
    <button class="primary" on.click={on.toggle()}>
      <Icon name={if is_playing { icons.pause } else { icons.play }}/>
      if is_playing { "Pause" } else { "Play" }
    </button>
    <strong class="played">{words.clock(time)}</strong>
    <p>
      "Drag along the lesson. The more general methods lie higher, and the unobserved are hatched."
    </p>
  </div>
}

// The room after these entries, with a badge on each pupil who's in the moment that's lit. A
// hint to the whole class has just one, on the blackboard.
view Scene(lesson: Lesson, entries: [Entry], lit: Entry?) {
  var followed: Pupil? = none

  <Classroom lesson={lesson} rows={lesson.room.rows()}>
    view desk(pupil) {
      <PupilDesk lesson={lesson} entries={entries} pupil={pupil} on.click={@followed = pupil}/>
      if lit is some(entry) and entry.event.pupils().has(pupil.id) {
        <Spotlight entry={entry} label="{pupil.name} is in this moment"/>
      }
    }

    view board() {
      if lit is some(entry) and entry.event is :hint([]) {
        <Spotlight entry={entry} label="The whole class is in this moment"/>
      }
    }
  </Classroom>
  if @followed is some(pupil) {
    <Story lesson={lesson} pupil={pupil} on.close={@followed = none}/>
  }
}

view Spotlight(entry: Entry, label: Str) {
  <span class="spotlight" class.on-board={entry.event is :hint([])} role="img" aria-label={label}>
    <EventMark happening={entry.event}/>
  </span>
}
