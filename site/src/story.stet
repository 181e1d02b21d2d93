// Puts the moves and the marks into words.
import ./pairing { Step }

// Trades go by letters, since a number beside a digit would look like part of the sum.
pub fn label(step: Step) -> Text {
  :trade(index) = step else return "✓"
  letter = Char(u8('A' + index % 26))
  if index < 26 { "{letter}" } else { "{letter}{index / 26 + 1}" }
}
