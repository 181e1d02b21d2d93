// Groups the marks that have no partner into the cards that explain them.
import ./mistakes { mistakes }
import ./paper { Mark }
import ./reasons { Diagnosis }
import ./story
import ./work { Work }

// An early card is about marks that only wait for the blocks. `mark` is the first of them.
pub data Card { key mark: Mark, title: Text, explanation: Text, is_early: Bool }

pub fn cards(work: Work) -> List<Card> {
  // A card is calm just if its mark isn't a mistake.
  claim every card in result { card.is_early == not mistakes(work).has(card.mark) }

  diagnoses = reasons.diagnoses(work)
  var cards = List<Card>()
  for found in diagnoses {
    shared = diagnoses.filter(other => other == found or share_a_card(found, other))
    if shared[0] != found { continue }

    // An empty column is more useful to hear about than a trade that's still to come.
    explained = shared.first_where(other => other.reason is :skipped_zero(_)) else found
    marks = shared.map(other => story.mark_in_words(work, other.mark))
    cards.push(Card {
      mark: found.mark,
      title: "{found.mark.column().title}: {marks.join(", ")}",
      explanation: explained.explanation(work),
      is_early: found.is_early,
    })
  }

  cards
}

// A column's early crossings-out and new numbers go together, and every other stray stands alone.
fn share_a_card(one: Diagnosis, other: Diagnosis) -> Bool {
  one.mark.column() == other.mark.column() and is_early_on_top(one) and is_early_on_top(other)
}

fn is_early_on_top(found: Diagnosis) -> Bool {
  found.is_early and found.mark is :crossing(_, _) | :rewrite(_, _)
}
