// A short introduction to the method, for a parent who learned another.
import icons { Icon }
import ./blocks { LooseBlock }
import ./modal { Modal }
import ./places { left_to_right }

pub view Guide(on.close) {
  <Modal title="How the school subtracts" on.close={on.close()}>
    <div class="kinds">
      for place in left_to_right {
        <figure>
          <LooseBlock place={place}/>
          <figcaption>
            <b>{place.amount(1)}</b>
            if place.smaller() is some(smaller) { " = {smaller.amount(10)}" }
          </figcaption>
        </figure>
      }
    </div>
    <ol>
      <li>
        <b>"Not enough? Trade. "</b>
        "Break a block from the column to the left into ten smaller ones. "
        "If that column is empty, go one further left first."
      </li>
      <li>
        <b>"Write the trade. "</b>
        "Two columns changed, so cross out both numbers and write how many each has now. "
        "If your child puts a little 1 in front of a 2, that's the same as writing 12."
      </li>
      <li>
        <b>"Take away, and count. "</b>
        "Fill the tray with the bottom number's blocks. Write what's left under the line."
      </li>
    </ol>
    <p>
      "You may have called it borrowing. "
      "Schools say trading, exchanging or regrouping, because nothing is ever paid back."
    </p>
    <p class="tip">
      <Icon name={icons.hand}/>
      "Drag a block right to break it, left to join ten, or down to take it away. "
      "On a touch screen, rest your finger on it first. Tap the tray to put one back."
    </p>
  </Modal>
}
