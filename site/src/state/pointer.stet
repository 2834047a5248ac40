// What the mouse or a finger does in the scene.
import extra/gestures
import ../art/layout
import ../art/point { Point }
import ../rules/grid { Facing }
import ./figures
import ./game

// A drag in progress. `reach` leads from the pointer to the passenger's pivot.
data Drag { who: Size, pointer: Point, reach: Point }

var pointers = gestures.Pointers.new()

// The pointer that's down, and where it landed.
var press: (Int, Point)? = none
var drag: Drag? = none

// Where the dragged passenger's pivot is. A drag is over if something else has taken the passenger
// out of the player's hand.
pub live dragged_to: Point? = if @drag is some(drag) and game.is_held(drag.who) {
  drag.pointer.plus(drag.reach)
} else {
  none
}

fn point_of(event: PointerEvent) -> Point {
  layout.scene(game.plan).point_under(Point { x: event.x, y: event.y }, event.width, event.height)
}

// A second finger turns whoever the first is dragging.
pub fn down(event: PointerEvent) {
  if event.button != 0 { return }
  if @press is some((id, _)) and id != event.id {
    if @dragged_to is not none { turn() }
    return
  }

  @pointers.press(event)
  @press = (event.id, point_of(event))
}

pub fn move(event: PointerEvent) {
  some((id, start)) = @press else return
  if id != event.id or @pointers.move(event) is none { return }
  if @drag is none { grab(start) }
  if edit @drag is some(drag) { drag.pointer = point_of(event) }
  follow(game.hand?.facing else return)
}

pub fn up(event: PointerEvent) {
  if @press?.0 != event.id { return }
  if @pointers.lift(event) { tap(point_of(event)) } else if @dragged_to is not none { game.drop() }
  (@press, @drag) = (none, none)
}

// An interrupted drag changes nothing.
pub fn cancel() {
  if @dragged_to is not none { game.put_down() }
  (@pointers, @press, @drag) = (gestures.Pointers.new(), none, none)
}

// A long press with a finger asks for a menu too, but isn't meant as a turn.
pub fn right_click(event: PointerEvent) {
  if event.button != 2 { return }
  if @dragged_to is not none { return turn() }
  game.pick(figures.who_is_at(point_of(event)) else return)
  turn_at(point_of(event))
}

// Turns the chosen passenger, about the pointer if it's being dragged.
pub fn turn() {
  if @dragged_to is none { return game.turn() }
  if edit @drag is some(drag) { drag.reach = drag.reach.rotated(90.0) }
  follow((game.hand?.facing else return).turned())
}

// In the car a passenger is held by the part that was grabbed, and otherwise by its middle.
fn grab(start: Point) {
  who = figures.who_is_at(start) else return
  game.pick(who)
  reach = if game.plan.car.contains(start.cell()) and game.held_seat is some(seat) {
    layout.seated(seat).at.minus(start)
  } else {
    layout.middle_of_body(game.plan.passengers[who].species, game.hand?.facing else :east)
      .times(-1.0)
  }

  @drag = Drag { who, pointer: start, reach }
}

fn follow(facing: Facing) {
  (some(Drag { pointer, .. }), some(pivot)) = (@drag, @dragged_to) else return
  is_over_car = layout.floor(game.plan.car).grown(45.0).has(pointer)
  game.carry(facing, if is_over_car { pivot.cell() } else { none })
}

// A first tap chooses a passenger and a second turns it. A tap on the floor seats it there.
fn tap(point: Point) {
  if figures.who_is_at(point) is some(who) {
    if game.is_held(who) { turn_at(point) } else { game.pick(who) }
  } else if game.plan.car.contains(point.cell()) and is_looking_for_a_seat() {
    game.move_over(point.cell())
  } else {
    game.put_down()
  }
}

fn turn_at(point: Point) {
  game.turn(about: if game.plan.car.contains(point.cell()) { point.cell() } else { none })
}

fn is_looking_for_a_seat() -> Bool {
  game.hand is some(hand) and game.preview.passengers[hand.who].seat is none
}
