// All that's been recorded, with the newest first, so that a slip of the finger can be erased.
import icons { Icon }
import ../parts/marks { EventMark }
import ../parts/words
import ../rules/lesson { Lesson }
import ../shelf

pub view JournalList(lesson: Lesson) {
  <section class="panel">
    <h2>"Journal"</h2>
    if lesson.journal.entries.is_empty() {
      <p class="muted">"Nothing yet. Your first sighting starts the clock."</p>
    }
    <ol class="journal" tabindex="-1">
      for entry in lesson.journal.entries.reversed() {
        (time, headline) = (words.clock(entry.at), words.headline(lesson, entry.event))
        <li>
          <time>{time}</time>
          <EventMark happening={entry.event}/>
          <div><p>{headline}</p><span class="note">{entry.note}</span></div>
          if lesson.can_erase(entry) {
            <button
              class="ghost icon small"
              aria-label="Erase {time} {headline}"
              data-tip="Erase"
              on.click={shelf.change(it => it.erase(entry))}
            >
              <Icon name={icons.eraser}/>
            </button>
          }
        </li>
      }
    </ol>
  </section>
}
