// Follows a block that's being dragged across the mat.
import page
import extra/sortable/dragging { Point }
import widgets/toasts
import ./blocks { LooseBlock }
import ./drops { Outcome, Target }
import ./places { Place }
import ./session

var carried: Place? = none
var target: Target? = none

// The browser ends a drag with a click, which mustn't count as a tap.
var was_dragged = false

live drag = dragging.drag<Place>(
  on.lift: lift(value),
  on.follow: aim(),
  on.drop: put_down(),
  on.cancel: let_go(),
)

live outcome: Outcome = if @carried is some(from) {
  drops.outcome(session.work.mat, from, @target)
} else {
  :nothing
}

pub live is_carrying = @carried is not none

// Whether letting go now would make a move onto this target.
pub fn is_aimed_at(wanted: Target) -> Bool { @target == wanted and @outcome is :move(_) }

pub fn press(place: Place, event: PointerEvent) {
  @was_dragged = false
  if session.work.mat.remaining.at(place) > 0 { @drag.begin(place, event.handle) }
}

pub fn tap(place: Place) {
  if not @was_dragged { session.perform(:hand(:remove(place, 1))) }
}

fn lift(place: Place) {
  @carried = place
  @was_dragged = true
  aim()
}

fn aim() { @target = target_at(@drag.pointer) }

fn put_down() {
  match copy @outcome {
    :move(move) => session.perform(:hand(move))
    :refused(why) => toasts.show(why)
    :nothing => {}
  }

  let_go()
}

pub fn let_go() {
  @carried = none
  @target = none
}

fn target_at(point: Point) -> Target? {
  for place in Place.all {
    if is_inside(point, "#tray-{place.name}") { return :tray }
    if is_inside(point, "#column-{place.name}") { return :column(place) }
  }

  none
}

fn is_inside(point: Point, selector: Str) -> Bool {
  box = page.rect(selector) else return false
  box.x <= point.x < box.x + box.width and box.y <= point.y < box.y + box.height
}

pub view CarriedBlock() {
  place = @carried else return

  <div
    class="carried place-{place.name}"
    style.left="{@drag.pointer.x}px"
    style.top="{@drag.pointer.y}px"
  >
    if @outcome.caption() is some(caption) { <span>{caption}</span> }
    <LooseBlock place={place}/>
  </div>
}
