// The small round labels that tie a mark to its move.
import ./pairing { Step }
import ./story

const hues = 4

pub view Tag(step: Step) {
  match step {
    :trade(index) => <span class="tag trade-{index % hues}">{story.label(step)}</span>
    :taking(_) => <span class="tag taking" role="img" aria-label="Matches the blocks">
      {story.label(step)}
    </span>
  }
}

pub view StrayTag() {
  <span class="tag stray" role="img" aria-label="No partner">"?"</span>
}
