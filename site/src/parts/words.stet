// How the page names the things in a lesson.
import unicode
import ../rules/census { Standing }
import ../rules/journal { Entry, Event }
import ../rules/lesson { Lesson }
import ../rules/methods { Flaw, Method, MethodId }
import ../rules/room { Pupil, PupilId }

pub fn or_untitled(title: Str) -> Str {
  if title.is_blank() { "Untitled lesson" } else { title }
}

const most_title_bytes = 233

// What a lesson's download is called: as much of its title as fits, in whole characters.
pub fn download_name(title: Str) -> Text {
  // A disk takes names of 255 bytes, and a browser adds these to a later copy while it writes it.
  claim result.size + " (100)".size + ".crdownload".size <= 255
  claim result.ends_with(".json")

  kept = title[..unicode.grapheme_start(title, most_title_bytes)]

  // A browser drops the dots that a name starts with, and would take the one of ".json" too.
  "{or_untitled(if kept.bytes.all(byte => byte == '.') { "" } else { kept })}.json"
}

pub fn method_name(lesson: Lesson, id: MethodId) -> Text {
  lesson.ladder.get(id)?.name else "A removed method"
}

pub fn method_names(lesson: Lesson, ids: [MethodId]) -> Text {
  listed(ids.map(id => "“{method_name(lesson, id)}”"))
}

pub fn standing_name(lesson: Lesson, standing: Standing) -> Text {
  match standing {
    :unobserved => "Not yet observed"
    :stuck => "Stuck"
    :using(id) => method_name(lesson, id)
  }
}

pub fn clock(seconds: Int) -> Text { "{seconds / 60}:{(seconds % 60).zero_pad(2)}" }

pub fn shift(seconds: Int) -> Text {
  if seconds < 0 { "-{clock(-seconds)}" } else { clock(seconds) }
}

pub fn damaged(file_name: Str) -> Text { "“{file_name}” isn't a lesson, or it's damaged." }

pub fn pupil_name(lesson: Lesson, id: PupilId) -> Text {
  lesson.room.get(id)?.name else "A removed pupil"
}

pub fn pupil_names(lesson: Lesson, ids: [PupilId]) -> Text {
  listed(ids.map(id => pupil_name(lesson, id)))
}

// As in "Aoi, Ren and Mei".
pub fn listed(names: [Text]) -> Text {
  if names.size < 2 { return names.join("") }
  "{names[..names.size - 1].join(", ")} and {names[names.size - 1]}"
}

pub fn headline(lesson: Lesson, event: Event) -> Text {
  match event {
    :seen(pupil, work) => "{pupil_name(lesson, pupil)}: {standing_name(lesson, Standing.of(work))}"
    :hint([]) => "Hint to the whole class"
    :hint(pupils) => "Hint to {pupil_names(lesson, pupils)}"
    :conversation(pupils) => "{pupil_names(lesson, pupils)} talked"
    :presentation(method, none) => "The teacher showed “{method_name(lesson, method)}”"
    :presentation(method, some(pupil)) =>
      "{pupil_name(lesson, pupil)} presented “{method_name(lesson, method)}”"
  }
}

// The end of a label, as in ", noted by Sato". It's empty if the entries are all one's own.
pub fn credit(entries: [Entry]) -> Text {
  if entries.all(entry => entry.observer is none) { return "" }
  ", noted by {listed(entries.map(entry => entry.observer else "you"))}"
}

pub fn builds_on(lesson: Lesson, method: Method) -> Text {
  if method.needs.is_empty() { return "" }
  "Builds on {method_names(lesson, method.needs)}"
}

pub fn turns_so_far(pupil: Pupil) -> Text {
  match pupil.earlier_turns {
    0 => "Never called on"
    1 => "Called on once"
    else => "Called on {pupil.earlier_turns} times"
  }
}

// Why a method can't be moved where it was dropped.
pub fn refusal(lesson: Lesson, flaw: Flaw) -> Text {
  match flaw {
    :repeated(id) => "“{method_name(lesson, id)}” is there twice."
    :too_early(id, need) => "“{method_name(lesson, id)}” builds on “{method_name(lesson, need)}”, so it has to come later."
  }
}
