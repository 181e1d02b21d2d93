// The two lists under the desk: moves with their marks, and the cards for marks with no partner.
import icons { Icon }
import ./cards
import ./session
import ./story
import ./tags { StrayTag, Tag }

pub view PartnerList() {
  live entries = story.entries(session.work)

  <section class="partners">
    <h2>"Moves and their marks"</h2>
    if @entries.is_empty() {
      <p class="muted">
        "Each move that you make on the mat is listed here, beside the marks that go with it."
      </p>
    }
    <ol>
      for entry in @entries {
        <li>
          <Tag step={entry.step} is_waiting={entry.marks.is_empty()}/>
          <b>{entry.action}</b>
          <div>
            for line in entry.marks { <p class="written">{line}</p> }
            if entry.remark is some(remark) { <p class="remark muted">{remark}</p> }
          </div>
        </li>
      }
    </ol>
  </section>
}

pub view CardList() {
  live shown = cards.cards(session.work)

  <section class="strays" tabindex="-1">
    <h2>"Marks with no partner"</h2>
    if @shown.is_empty() {
      <p class="muted">
        "None. If a mark doesn't match the blocks, you'll find words for your child here."
      </p>
    }
    <ul aria-live="polite">
      for card in @shown {
        <li class.early={card.is_early}>
          <StrayTag is_early={card.is_early}/>
          <b>{card.title}</b>
          if not card.is_early {
            <button
              class="small ghost"
              aria-label="Erase {card.title}"
              on.click={session.perform(:pencil(:erase(card.mark)))}
            >
              <Icon name={icons.eraser}/>"Erase"
            </button>
          }
          <q>{card.explanation}</q>
        </li>
      }
    </ul>
  </section>
}
