// The small round labels that tie a mark to its move.
import ./pairing { Step }
import ./story

const hues = 4

pub view Tag(step: Step, is_waiting: Bool = false) {
  match step {
    :trade(index) => <span class="tag trade-{index % hues}">{story.letter(index)}</span>
    :taking(_) if is_waiting => <span class="tag waiting" aria-hidden="true">"−"</span>
    :taking(_) => <span class="tag taking" role="img" aria-label="Matches the blocks">"✓"</span>
  }
}

pub view StrayTag(is_early: Bool) {
  <span class="tag stray" class.early={is_early} role="img" aria-label="No partner">"?"</span>
}
