// One passenger's way between the platform and its seat. It breathes in to get along the aisle.
import ../rules/access { Errand }
import ../rules/plan { Plan }
import ./layout
import ./point { Point, Pose, middle_of }

// The route runs from the platform to the cell beside the seat, whichever way it's walked. `middle`
// is the middle of the body, measured from its pivot.
pub type Walk { route: List<Point>, seat: Pose, middle: Point, errand: Errand }

// This much of a walk is spent on the route, and the rest on settling into the seat.
const on_the_route = 0.78

pub fn Walk.new(plan: Plan, who: Size, errand: Errand) -> Walk {
  passenger = plan.passengers[who]
  seat = layout.seated(passenger.seat else panic("only a solved plan is played"))
  aisle = (access.way_to(plan, passenger, errand) else panic("only a solved plan is played")).map(
    middle_of
  )
  outside = aisle[0].plus(Point { x: 0.0, y: 125.0 })
  route = [layout.standing_spot(plan, who), outside] + aisle
  Walk { route, seat, middle: layout.middle_of_body(passenger.species, :east), errand }
}

// `part` is 0 on the platform, and 1 in the seat.
pub fn Walk.pose(self, part: F64) -> Pose {
  if part >= 1.0 { return @seat }
  along = min(1.0, part / on_the_route)
  settled = point.eased((part - on_the_route) / (1.0 - on_the_route))
  center = @spot(along).toward(@seat.at.plus(@middle.rotated(@seat.degrees)), settled)
  degrees =
    turn_toward(turn_toward(0.0, @heading(along), point.eased(along * 8.0)), @seat.degrees, settled)
  scale = layout.waiting_scale + (1.0 - layout.waiting_scale) * settled
  Pose { at: center.minus(@middle.rotated(degrees).times(scale)), degrees, scale }
}

// The point that's this part of the way along the route, by distance.
fn Walk.spot(self, along: F64) -> Point {
  legs = List.filled_by(@route.size - 1, i => @route[i + 1].minus(@route[i]).length())
  var left = max(0.0, along) * legs.sum()
  for i, leg in legs {
    if left < leg { return @route[i].toward(@route[i + 1], left / leg) }
    left -= leg
  }

  @route[@route.size - 1]
}

// Looking a little to each side of here rounds off the corners.
fn Walk.heading(self, along: F64) -> F64 {
  inward = @spot(along + 0.08).minus(@spot(along - 0.08))
  inward.times(if @errand == :boarding { 1.0 } else { -1.0 }).heading()
}

fn turn_toward(from: F64, to: F64, part: F64) -> F64 {
  short_way = to - from - 360.0 * ((to - from) / 360.0).round()
  from + short_way * part
}
