import json
import ./samples { journal_of, uses }

fn sightings(name: Str, times: [u32]) -> List<Entry> {
  times.map(at => Entry { id: 0, at, event: uses(0, 0), observer: name })
}

fn outline(record: Journal) -> List<Text> {
  record.entries.map(entry => "{entry.at} {entry.observer else "me"}")
}

test "within one second observers are alphabetical, whoever was added first, and I come last" {
  names: List<Text> = ["abe", "Emile", "Émile", "Sato"]
  for order in [names, names.reversed()] {
    var record = journal_of([uses(0, 0), uses(0, 1)])
    for name in order { record.replace_observer(name, sightings(name, [60])) }
    expect outline(record) == ["0 me", "60 abe", "60 Emile", "60 Émile", "60 Sato", "60 me"]
  }
}

test "an observer's entries are replaced or removed, and the others stay as they were" {
  mine = journal_of([uses(0, 0), uses(0, 1)])
  var record = copy mine
  record.replace_observer("Sato", sightings("Sato", [0, 30, 90]))
  expect outline(record) == ["0 Sato", "0 me", "30 Sato", "60 me", "90 Sato"]
  record.replace_observer("Sato", sightings("Sato", [45]))
  expect outline(record) == ["0 me", "45 Sato", "60 me"]
  record.replace_observer("Sato", [])
  expect record == mine
}

test "the same entries again change nothing, even after an erasure has left a gap in the ids" {
  var record = journal_of([uses(0, 0), uses(0, 1)])
  record.replace_observer("Sato", sightings("Sato", [30]))
  record.erase(0)
  before = copy record
  record.replace_observer("Sato", sightings("Sato", [30]))
  expect record == before
}

test "an older journal has no observers, and a file's own order within a second is kept" {
  var record = json.decode<Journal>(
    `{"entries":[{"id":0,"at":5,"event":{"hint":[]}},`
      + `{"id":1,"at":5,"event":{"hint":[]},"observer":"Abe"}]}`
  )
  record.replace_observer("Sato", sightings("Sato", [9]))
  expect outline(record) == ["5 me", "5 Abe", "9 Sato"]
}
