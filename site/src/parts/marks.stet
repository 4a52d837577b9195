// A standing has a color, and a letter or a sign for those who can't tell the colors apart.
import ../rules/census { Standing }

// The class that sets --tone. style.css has the colors.
pub fn tone(standing: Standing) -> HtmlName {
  match standing {
    :unobserved => "tone-unobserved"
    :stuck => "tone-stuck"
    :using(id) => "tone-{Int(id) % 10}"
  }
}

fn sign(standing: Standing) -> Text {
  match standing {
    :unobserved => ""
    :stuck => "?"
    :using(id) => id.letter()
  }
}

pub view Mark(standing: Standing) {
  <span class="mark {tone(standing)}" data-sign={sign(standing)} aria-hidden="true"></span>
}
