// Each of these is one character to a reader, though some are several to a computer.
const characters = ["a", "算", "🍎", "か\u{3099}", "🇯🇵", "👩\u{200d}🏫"]

type Kind = Int where 0 <= it < 6

test "a download is named by as many of its title's whole characters as fit in 233 bytes" (
  first: Kind,
  rest: Kind,
  count: u8,
) {
  typed = [characters[first]] + List.filled(count, characters[rest])
  var kept = ""
  for character in typed {
    if kept.size + character.size > 233 { break }
    kept.add(character)
  }

  expect download_name(typed.join("")) == "{kept}.json"
}

test "a title that leaves nothing to name a file by gives the name of an untitled lesson" {
  for title in ["", " ", "...", "e" + "\u{301}".repeat(200)] {
    expect download_name(title) == "Untitled lesson.json"
  }
}
