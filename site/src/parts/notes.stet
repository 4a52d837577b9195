import ../rules/journal { Entry }

// An entry's note, with the name of the colleague who made the entry. `repeats` are other people's
// entries for the same moment.
pub view SignedNote(entry: Entry, repeats: [Entry] = []) {
  for noted in [entry] + repeats {
    <div class="signed">
      if noted.observer is none and not repeats.is_empty() { <span class="badge">"You"</span> }
      <ObserverName entry={noted}/>
      <span class="note">{noted.note}</span>
    </div>
  }
}

pub view ObserverName(entry: Entry) {
  if entry.observer is some(name) { <span class="badge observer">{name}</span> }
}
