import ../rules/methods { Level }

pub view LevelChoice(edit level: Level) {
  <div class="segmented" role="group" aria-label="How general it is">
    for choice in Level.all {
      <button type="button" aria-pressed={choice == @level} on.click={@level = choice}>
        {choice.label}
      </button>
    }
  </div>
}
