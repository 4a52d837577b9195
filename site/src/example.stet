// A made-up lesson, a quarter of an hour in, so that a first visit has something to explore.
import ./rules/journal { Event, Journal }
import ./rules/lesson { Lesson }
import ./rules/methods { Ladder, Level, Method, MethodId }
import ./rules/room { PupilId, Room }
import ./rules/stopwatch { Stopwatch }

pub const title = "Matchstick squares (example)"

// Each pupil's name and earlier turns, from the front left.
const class_list: List<(Text, u16)> = [
  ("Aoi", 3), ("Haruto", 5), ("Mei", 2), ("Sota", 1), ("Yui", 4), ("Ren", 7),
  ("Hina", 0), ("Kaito", 0), ("Sakura", 3), ("Riku", 1), ("Emma", 2), ("Daiki", 2),
  ("Nana", 0), ("Yuto", 1), ("Koharu", 1), ("Minh", 3), ("Rin", 4), ("Takumi", 0),
  ("Saki", 2), ("Itsuki", 1), ("Mio", 0), ("Leo", 2), ("Akari", 3), ("Kenta", 1),
]

table Way  | label: Str                | level: Level | look_for: Str {
  build    | "Build it with sticks"    | :concrete    | "Lays out all ten squares, and counts"
  draw     | "Draw and count"          | :pictorial   | "Ticks off each side in a sketch"
  tabulate | "Make a table"            | :numerical   | "4, 7, 10, 13…"
  threes   | "Four, then threes"       | :numerical   | "4 + 3 × 9"
  rule     | "A rule for any row"      | :general     | "1 + 3 × squares"
  layers   | "Tops, bottoms, uprights" | :numerical   | "10 + 10 + 11"
}

fn Way.id(self) -> MethodId { MethodId(u16(Int(self))) }

fn Way.method(self) -> Method {
  needs: List<Way> = match self {
    :build | :draw => []
    :tabulate | :threes | :layers => [:draw]
    :rule => [:tabulate, :threes]
  }

  Method {
    id: @id(),
    name: @label,
    level: @level,
    look_for: @look_for,
    needs: needs.map(way => way.id()),
    is_surprise: self == :layers,
  }
}

fn id_of(name: Str) -> PupilId {
  at = class_list.find_where(pupil => pupil.0 == name) else panic("the example has no such pupil")
  PupilId(u16(at))
}

fn uses(name: Str, way: Way) -> Event { :seen(id_of(name), :using(way.id())) }
fn is_stuck(name: Str) -> Event { :seen(id_of(name), :stuck) }

const first_hint = "How many new sticks does the second square need?"
const second_hint = "What if there were 100 squares?"

// Each line has the minute and the second, what happened, and a note.
const script: List<(u32, u32, Event, Text)> = [
  (0, 40, uses("Aoi", :build), ""),
  (1, 0, uses("Haruto", :draw), ""),
  (1, 20, uses("Mei", :draw), ""),
  (1, 45, is_stuck("Sota"), "Wrote 4 × 10, then crossed it out"),
  (2, 5, uses("Yui", :build), ""),
  (2, 25, uses("Ren", :threes), ""),
  (2, 50, is_stuck("Daiki"), ""),
  (3, 10, uses("Emma", :tabulate), ""),
  (3, 30, uses("Riku", :build), "Ran out of sticks at seven squares"),
  (3, 50, uses("Sakura", :draw), ""),
  (4, 10, is_stuck("Kaito"), ""),
  (4, 30, uses("Hina", :build), "Calls the middle sticks “shared walls”"),
  (5, 0, :hint([id_of("Sota"), id_of("Kaito"), id_of("Daiki")]), first_hint),
  (5, 40, uses("Sota", :draw), ""),
  (6, 5, uses("Kaito", :tabulate), "Wrote +3 between the columns"),
  (6, 30, uses("Nana", :draw), "A new color for each square"),
  (6, 50, is_stuck("Yuto"), ""),
  (7, 10, uses("Koharu", :layers), "Sees a ladder lying on its side"),
  (7, 30, uses("Minh", :draw), ""),
  (8, 0, :conversation([id_of("Koharu"), id_of("Minh")]), "Why eleven, and not ten?"),
  (8, 30, uses("Rin", :tabulate), ""),
  (8, 50, uses("Minh", :layers), ""),
  (9, 20, :conversation([id_of("Yui"), id_of("Ren")]), "You don't have to build them all."),
  (9, 50, uses("Saki", :draw), ""),
  (10, 15, uses("Yui", :threes), ""),
  (10, 40, is_stuck("Leo"), ""),
  (11, 10, :hint([]), second_hint),
  (11, 45, uses("Emma", :rule), "One stick to start, then three for each"),
  (12, 5, uses("Ren", :rule), ""),
  (12, 25, uses("Haruto", :threes), ""),
  (12, 45, uses("Sakura", :draw), ""),
  (13, 5, uses("Mei", :tabulate), ""),
  (13, 25, uses("Daiki", :draw), ""),
  (14, 0, :presentation(Way.build.id(), id_of("Hina")), ""),
  (14, 40, uses("Yuto", :build), ""),
  (15, 5, uses("Riku", :threes), "Only the first one needs four!"),
  (15, 30, uses("Aoi", :tabulate), ""),
]

pub fn matchsticks() -> Lesson {
  var class = Room()
  for (name, turns) in class_list {
    _ = class.add(name)
    class.update(id_of(name), name, turns, name == "Kenta")
  }

  var record = Journal()
  for (minute, second, event, note) in script {
    if event.presenter() is some(pupil) and journal.has_presented(record.entries, pupil) {
      panic("the example has someone present twice")
    }

    record.record(minute * 60 + second, event, note: note)
  }

  Lesson {
    title,
    problem: "Ten squares in a row are made of matchsticks. How many sticks does it take?",
    prepared_hints: "{first_hint}\n{second_hint}",
    room: class,
    ladder: Ladder.of(Way.all.map(way => way.method())) catch _ {
      panic("the example's methods are out of order")
    },
    stopwatch: Stopwatch { reading: record.length() },
    journal: record,
  }
}
