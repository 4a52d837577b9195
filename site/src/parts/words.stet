// How the page names the things in a lesson.
import ../rules/census { Standing }
import ../rules/lesson { Lesson }
import ../rules/methods { MethodId }

pub fn method_name(lesson: Lesson, id: MethodId) -> Text {
  lesson.ladder.get(id)?.name else "A removed method"
}

pub fn standing_name(lesson: Lesson, standing: Standing) -> Text {
  match standing {
    :unobserved => "Not yet observed"
    :stuck => "Stuck"
    :using(id) => method_name(lesson, id)
  }
}

pub fn clock(seconds: Int) -> Text { "{seconds / 60}:{(seconds % 60).zero_pad(2)}" }
