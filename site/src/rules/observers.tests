import json
import random
import ./acts { call_up }
import ./journal { Work }
import ./methods { Level }
import ./samples { is_stuck, lesson_of, method, uses }

test read_shift {
  "1:00"    => 60
  " +01:31" => 91
  "-0:30"   => -30
  "59:59"   => 3599
  "-59:59"  => -3599
  "60:00"   => none
  "-60:00"  => none
  "1:60"    => none
  "1:5"     => none
  "1:-5"    => none
  "--1:00"  => none
  "1:00:00" => none
  ":30"     => none
  "90"      => none
  "soon"    => none
  ""        => none
}

// The methods get the ids 0, 1, 2 and so on.
fn named(names: [Str]) -> List<Method> {
  List.filled_by(names.size, id => method(u16(id), :numerical, name: names[id]))
}

test "the suggestion lines up each lesson's own first hint to the whole class, if a shift can" {
  var ours = lesson_of(["Ann"], events: [is_stuck(0), :hint([PupilId(0)]), :hint([]), :hint([])])
  var file = lesson_of(["Ann"], events: [is_stuck(0), :hint([]), :hint([])])
  early = lesson_of([], events: [:hint([])])
  add(edit ours, Clock.now(), early, "Abe", 5)
  add(edit file, Clock.now(), early, "Abe", 9)
  expect suggested_shift(ours, file) == 60 and suggested_shift(file, ours) == -60
  expect suggested_shift(ours, lesson_of(["Ann"], events: [is_stuck(0)])) == 0

  late = lesson_of(["Ann"], events: List.filled(60, is_stuck(0)) + [:hint([])])
  expect suggested_shift(late, early) == 0
}

test "only a method that an added sighting uses joins, as a surprise without prerequisites" {
  var ours = lesson_of(["Ann"], planned: named(["Draw"]))
  file = lesson_of(
    ["Bo", "Ann"],
    planned: named(["Unused", "Bo's", " DRAW"]) + [method(3, :general, needs: [2], name: "Rule")],
    events: [uses(0, 1), uses(1, 2), uses(1, 3), :presentation(MethodId(0), none)],
  )

  expect new_methods(ours, file).map(it => it.name) == ["Rule"]
  add(edit ours, Clock.now(), file, "Sato", 0)
  expect ours.ladder.methods[1..]
    == [Method { id: MethodId(1), name: "Rule", level: :general, is_surprise: true }]
  expect ours.journal.entries.map(it => it.event) == [uses(0, 0), uses(0, 1)]
}

test "a blank name, or a file with nothing to add, changes nothing" {
  var ours = lesson_of(["Ann"])
  file = lesson_of(["Ann"], planned: named(["New"]), events: [uses(0, 0)])
  before = copy ours
  add(edit ours, Clock.now(), file, " \u{3000}", 9)
  expect ours == before

  add(edit ours, Clock.now(), file, "Sato", 9)
  with_sato = copy ours
  add(
    edit ours,
    Clock.now(),
    lesson_of(["Bo"], planned: named(["Other"]), events: [uses(0, 0)]),
    "Sato",
    99,
  )
  expect ours == with_sato and listed(ours.journal) == [Observer { name: "Sato", entry_count: 1 }]
}

test "a running clock moves only if it's behind, and reads the same in a download" {
  start = Clock.now()
  for (shift, expected) in [(60, 300), (400, 400)] {
    var ours = lesson_of([])
    ours.stopwatch.run(start)
    add(edit ours, start + 5m, lesson_of([], events: [:hint([])]), "Sato", shift)
    expect Int(ours.stopwatch.time(start + 6m)) == expected + 60
    expect Lesson.from_file(json.encode(ours)) == ours
  }
}

test "a time at the clock's very end can still be shifted" {
  expect shifted(Seconds.max_value(), 3599) == Seconds.max_value() and shifted(59, -60) == 0
}

// The model is written from the rules for observers in README.md. It knows pupils and methods only
// by name.
data Line { at: Int, who: Text, kind: Text, pupils: List<Text>, method: Text, note: Text }

fn lines(taught: Lesson) -> List<Line> {
  taught.journal.entries.map(entry => Line {
    at: entry.at,
    who: (entry.observer else "~me").lower_ascii(),
    kind: match entry.event {
      :seen(_, _) => "seen"
      :hint(_) => "hint"
      :conversation(_) => "talk"
      :presentation(_, _) => "shown"
    },
    pupils: entry.event.pupils().map(id => taught.room.get(id)?.name else panic("a stranger")),
    method: match entry.event.method() {
      some(id) => (taught.ladder.get(id)?.name else panic("a strange method")).lower_ascii()
      none => ""
    },
    note: entry.note,
  })
}

// One person's record, with names that are alike or repeated, and many entries in one second.
fn drawn_record(edit rng: random.Rng) -> Lesson {
  var names = ["Ann", "Bo", "Cy", "Di", "Di", "ann"], method_names = ["a", "B", "b", "c", "d"]
  rng.shuffle(edit names)
  rng.shuffle(edit method_names)
  var made = lesson_of(names[..5])
  for name in method_names[..3] { _ = made.add_surprise(name, :numerical) }
  for step in 0..rng.below(12) {
    (now, note) = (Clock.now(), "{step}")
    made.stopwatch.reading += u32(rng.below(2))
    (pupil, other) = (PupilId(u16(rng.below(5))), PupilId(u16(rng.below(5))))
    match rng.below(8) {
      0 => made.hint(now, [], note)
      1 => made.hint(now, [pupil], note)
      2 => made.converse(now, [pupil, other], note)
      3 => call_up(edit made)
      4 => made.observe(now, pupil, :stuck, note)
      else => made.observe(now, pupil, :using(MethodId(u16(rng.below(2)))), note)
    }
  }

  made
}

fn is_matched(name: Str, ours: Lesson, file: Lesson) -> Bool {
  [ours, file].all(taught => taught.room.pupils.count(pupil => pupil.name == name) == 1)
}

test "whoever is added, replaced or removed, the journal is as a plain model has it" (seed: u32) {
  var rng = random.new(seed)
  var ours = drawn_record(edit rng)
  var model = lines(ours)
  for _ in 0..10 {
    before = copy ours
    name = ["Sato", "sato", "abe", "Ito"][rng.below(4)]
    who = name.lower_ascii()
    if rng.below(4) == 0 {
      remove(edit ours, spelling(ours.journal, name))
      model.retain(line => line.who != who)
    } else {
      var file = drawn_record(edit rng)
      add(edit file, Clock.now(), drawn_record(edit rng), "Third", 0)
      shift = rng.below(7) - 3
      brought = lines(file).filter(
        line => line.who == "~me"
          and line.kind != "shown"
          and line.pupils.all(pupil => is_matched(pupil, ours, file))
      )
      if not brought.is_empty() { model.retain(line => line.who != who) }
      model.append(brought.map(line => Line { ..line, who, at: max(0, line.at + shift) }))
      model.sort_by(line => (line.at, line.who[..]))

      add(edit ours, Clock.now(), file, name, shift)
      once = copy ours
      add(edit ours, Clock.now(), file, name, shift)
      expect ours == once
    }

    expect lines(ours) == model
    expect listed(ours.journal).map(it => (it.name.lower_ascii(), it.entry_count))
      == ["abe", "ito", "sato"]
        .map(key => ("{key}", Int(model.count(line => line.who == key))))
        .filter(it => it.1 > 0)
    expect ours.room == before.room and before.ladder.methods.all(it => ours.ladder.methods.has(it))
    expect ours.stopwatch.reading == max(before.stopwatch.reading, ours.journal.length())
    expect json.try_decode<Lesson>(json.encode(ours)) == ours and ours.is_whole()
  }
}
