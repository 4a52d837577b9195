import ../rules/journal { Entry }

// An entry's note, with the name of the colleague who made the entry.
pub view SignedNote(entry: Entry) {
  <div class="signed"><ObserverName entry={entry}/><span class="note">{entry.note}</span></div>
}

pub view ObserverName(entry: Entry) {
  if entry.observer is some(name) { <span class="badge observer">{name}</span> }
}
