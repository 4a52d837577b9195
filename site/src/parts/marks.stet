// A standing has a color, and a letter or a sign for those who can't tell the colors apart.
import icons { Icon }
import ../rules/census { Standing }
import ../rules/journal { Event }

// The class that sets --tone. style.css has the colors.
pub fn tone(standing: Standing) -> HtmlName {
  match standing {
    :unobserved => "tone-unobserved"
    :stuck => "tone-stuck"
    :using(id) => "tone-{Int(id) % 10}"
  }
}

fn sign(standing: Standing) -> Text {
  match standing {
    :unobserved => ""
    :stuck => "?"
    :using(id) => id.letter()
  }
}

pub view Mark(standing: Standing) {
  <span class="mark {tone(standing)}" data-sign={sign(standing)} aria-hidden="true"></span>
}

pub view EventMark(happening: Event) {
  match happening {
    :seen(_, work) => <Mark standing={Standing.of(work)}/>
    :hint(_) => <span class="mark event"><Icon name={icons.lightbulb}/></span>
    :conversation(_) => <span class="mark event"><Icon name={icons.messages_square}/></span>
    :presentation(_, _) => <span class="mark event"><Icon name={icons.presentation}/></span>
  }
}
