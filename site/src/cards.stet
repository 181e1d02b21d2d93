// Groups the marks that have no partner into the cards that explain them.
import ./mistakes { mistakes }
import ./paper { Mark }
import ./reasons { Stray }
import ./story
import ./work { Work }

// An early card is about marks that only wait for the blocks. `mark` is the first of them.
pub data Card { key mark: Mark, title: Text, explanation: Text, is_early: Bool }

pub fn cards(work: Work) -> List<Card> {
  // A card is calm just if its mark isn't a mistake.
  claim every card in result { card.is_early == not mistakes(work).has(card.mark) }

  (strays, mistaken) = (reasons.strays(work), mistakes(work))
  var cards = List<Card>()
  for stray in strays {
    shared = strays.filter(other => other == stray or share_a_card(stray, other))
    if shared[0] != stray { continue }

    // Of the two reasons for being early, an empty column is the more useful to hear about.
    explained = shared.first_where(other => other.reason is :skipped_zero(_)) else stray
    marks = shared.map(other => story.mark_in_words(work, other.mark))
    cards.push(Card {
      mark: stray.mark,
      title: "{stray.mark.column().title}: {marks.join(", ")}",
      explanation: explained.explanation(work),
      is_early: not mistaken.has(stray.mark),
    })
  }

  cards
}

fn share_a_card(one: Stray, other: Stray) -> Bool {
  one.mark.column() == other.mark.column()
    and one.reason is :early | :skipped_zero(_)
    and other.reason is :early | :skipped_zero(_)
}
