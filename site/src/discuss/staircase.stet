// The whole discussion as it will be chalked up, from left to right. The more general a method is,
// the higher its step.
import ../parts/marks { Mark }
import ../rules/discussion { Turn }
import ../rules/census

pub view Staircase(presented: [Turn], proposed: [Turn]) {
  <div class="board dark">
    if presented.is_empty() and proposed.is_empty() {
      <p>"The children's ideas will go up here, from concrete to general."</p>
    }
    <ol class="staircase" aria-label="The discussion" tabindex="0">
      for at, turn in presented + proposed key at {
        standing = census.Standing.using(turn.method.id)
        <li
          class={marks.tone(standing)}
          class.done={at < presented.size}
          aria-current={if at == presented.size { "step" }}
          style.--level={Int(turn.method.level)}
        >
          <strong>{turn.pupil?.name else "Teacher"}</strong>
          <div class="step">
            <Mark standing={standing}/>
            <span class="method">{turn.method.name}</span>
            <small>
              {if at < presented.size { "✓ Presented" } else { turn.method.level.label }}
            </small>
          </div>
        </li>
      }
    </ol>
  </div>
}
