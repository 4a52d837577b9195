// All that's been recorded, with the newest first, so that a slip of the finger can be erased.
import icons { Icon }
import ../parts/entry_row { EntryRow }
import ../parts/words
import ../rules/lesson { Lesson }
import ../shelf

pub view JournalList(lesson: Lesson) {
  <section class="panel">
    <h2>"Journal"</h2>
    if lesson.journal.entries.is_empty() {
      <p class="muted">"Nothing yet. Your first sighting starts the clock."</p>
    }
    <ol class="journal" tabindex="-1">
      for entry in lesson.journal.entries.reversed() {
        <EntryRow lesson={lesson} entry={entry}>
          if lesson.can_erase(entry) {
            <button
              class="ghost icon small"
              aria-label="Erase {words.clock(entry.at)} {words.headline(lesson, entry.event)}{words.credit([entry])}"
              data-tip="Erase"
              on.click={shelf.change(it => it.erase(entry))}
            >
              <Icon name={icons.eraser}/>
            </button>
          }
        </EntryRow>
      }
    </ol>
  </section>
}
