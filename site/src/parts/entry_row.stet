import ../rules/journal { Entry }
import ../rules/lesson { Lesson }
import ./marks { EventMark }
import ./notes { SignedNote }
import ./words

// One line of the journal. `children` are its buttons.
pub view EntryRow(lesson: Lesson, entry: Entry, children: view()) {
  <li>
    <time>{words.clock(entry.at)}</time>
    <EventMark happening={entry.event}/>
    <div><p>{words.headline(lesson, entry.event)}</p><SignedNote entry={entry}/></div>
    children()
  </li>
}
