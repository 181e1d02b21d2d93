// The mat, with a column for each place and a tray for the blocks that are taken away.
import icons { Icon }
import ./blocks { Pile }
import ./carrying
import ./layout { most_drawn }
import ./mat { Move }
import ./places { Place, left_to_right }
import ./session
import ./work { Act }

pub view MatView() {
  live mat = session.work.mat

  <section class="mat" aria-label="The mat">
    <div class="places">
      for place in left_to_right { <Column place={place}/> }
    </div>
    <p class="balance">
      <span><b>{@mat.remaining.value().with_commas()}</b>" on the mat"</span>
      " + "
      <span><b>{@mat.removed.value().with_commas()}</b>" taken away"</span>
      " = "
      <b>{@mat.start.with_commas()}</b>
    </p>
  </section>
}

view Column(place: Place) {
  live mat = session.work.mat
  live count = @mat.remaining.at(place)

  <div
    class="place place-{place.name}"
    id="column-{place.name}"
    class.aimed={carrying.is_aimed_at(:column(place))}
    class.unused={place.worth > @mat.start}
    role="group"
    aria-label={place.title}
  >
    <p class="tally">
      <b>{place.amount(@count)}</b><small>"worth {(@count * place.worth).with_commas()}"</small>
    </p>
    // The buttons below do all that a tap or a drag here can.
    <div
      class="blocks"
      role="presentation"
      id="pile-{place.name}"
      on.pointerdown={carrying.press(place, event)}
      on.touchmove={if carrying.is_carrying { event.prevent_default() }}
      on.click={carrying.tap(place)}
    >
      <Pile mat={@mat} place={place} latest={session.latest_move}/>
    </div>
    <div class="moves">
      <MoveButton
        move={:join(place)}
        label="Join 10 {place.name}"
        icon={icons.arrow_left}
        word="Join"
      />
      <MoveButton
        move={:remove(place, 1)}
        label="Take 1 {place.one}"
        icon={icons.arrow_down}
        word="Take"
      />
      <MoveButton
        move={:split(place)}
        label="Break 1 {place.one}"
        icon={icons.arrow_right}
        word="Break"
      />
    </div>
    <Tray place={place}/>
  </div>
}

view MoveButton(move: Move, label: Str, icon: icons.Drawing, word: Str) {
  if move is :split(:ones) | :join(:thousands) { return }
  <button
    class="plain move"
    class.trade={move.is_trade()}
    class.hinted={is_hinted(move)}
    aria-label={label}
    title={label}
    disabled={not session.work.mat.allows(move)}
    on.click={session.perform(:hand(move))}
  >
    <Icon name={icon}/>{word}
  </button>
}

// A hint may be for a handful of blocks, where a button moves one.
fn is_hinted(move: Move) -> Bool {
  match session.hinted {
    some(:hand(:remove(place, _))) => move == :remove(place, 1)
    some(:hand(:put_back(place, _))) => move == :put_back(place, 1)
    else => session.hinted == Act.hand(move)
  }
}

// The tray has a slot for each block that the sum takes from this column.
view Tray(place: Place) {
  live removed = session.work.mat.removed.at(place)
  live wanted = session.work.problem.bottom_digit(place)

  <button
    class="plain tray"
    class.aimed={carrying.is_aimed_at(:tray)}
    class.hinted={is_hinted(:put_back(place, 1))}
    id="tray-{place.name}"
    aria-label="Put back 1 {place.one}"
    aria-describedby="taken-{place.name}"
    title={if @removed > 0 { "Put back 1 {place.one}" }}
    disabled={@removed == 0}
    on.click={session.perform(:hand(:put_back(place, 1)))}
  >
    <span class="slots">
      for index in 0..min(max(@removed, @wanted), most_drawn) {
        <span class="slot" class.filled={index < @removed} class.extra={index >= @wanted}></span>
      }
    </span>
    <span class="taken" id="taken-{place.name}" class.over={@removed > @wanted}>
      if @removed > @wanted {
        "{@removed} taken: {@removed - @wanted} too many"
      } else if @wanted == 0 {
        "none to take"
      } else {
        "{@removed} of {@wanted} taken"
        if @removed == @wanted { <Icon name={icons.check}/> }
      }
    </span>
  </button>
}
