// A lesson's file, on its way out of the page or into it.
import browser
import json
import ../parts/words
import ../rules/lesson { Lesson }

pub fn download(lesson: Lesson) {
  Files.download(File([json.encode(lesson)], words.download_name(lesson.title)))
}

// The lesson in a file, unless it isn't one or it's damaged.
pub fn read(file: File) -> Lesson? { Lesson.from_file(try await Files.read_text(file)) }
