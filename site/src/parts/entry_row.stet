import ../rules/journal { Entry }
import ../rules/lesson { Lesson }
import ./marks { EventMark }
import ./notes { SignedNote }
import ./words

// One line of the journal. `children` are its buttons, and `repeats` are as in SignedNote.
pub view EntryRow(lesson: Lesson, entry: Entry, children: view(), repeats: [Entry] = []) {
  <li>
    <time>{words.clock(entry.at)}</time>
    <EventMark happening={entry.event}/>
    <div>
      <p>{words.headline(lesson, entry.event)}</p><SignedNote entry={entry} repeats={repeats}/>
    </div>
    children()
  </li>
}
