// What the mouse or a finger does in the scene.
import ../art/layout
import ../art/point { Point }
import ./figures
import ./game

fn point_of(event: PointerEvent) -> Point {
  layout.scene(game.plan).point_under(Point { x: event.x, y: event.y }, event.width, event.height)
}

// A first tap chooses a passenger and a second turns it. A tap on the floor seats it there.
pub fn tap(event: PointerEvent) {
  point = point_of(event)
  if figures.who_is_at(point) is some(who) {
    if game.is_held(who) { turn_at(point) } else { game.pick(who) }
  } else if game.plan.car.contains(point.cell()) and is_looking_for_a_seat() {
    game.move_over(point.cell())
  } else {
    game.put_down()
  }
}

fn turn_at(point: Point) {
  game.turn(about: if game.plan.car.contains(point.cell()) { point.cell() } else { none })
}

fn is_looking_for_a_seat() -> Bool {
  game.hand is some(hand) and game.preview.passengers[hand.who].seat is none
}
