// Where things are in the scene. The car is at the top, and the platform runs along below it.
import ../rules/car { Car }
import ../rules/grid { Cell, Facing }
import ../rules/passenger { Seat }
import ../rules/plan { Plan }
import ../rules/species { Species }
import ./point { Point, Pose, cell_size, middle_of }

pub data Area { left: F64, top: F64, width: F64, height: F64 }

pub fn Area.right(self) -> F64 { @left + @width }

pub fn Area.bottom(self) -> F64 { @top + @height }

pub fn Area.middle(self) -> Point { Point { x: @left + @width / 2.0, y: @top + @height / 2.0 } }

pub fn Area.has(self, point: Point) -> Bool {
  @left <= point.x < @right() and @top <= point.y < @bottom()
}

pub fn Area.grown(self, margin: F64) -> Area {
  Area {
    left: @left - margin,
    top: @top - margin,
    width: @width + 2.0 * margin,
    height: @height + 2.0 * margin,
  }
}

pub fn Area.view_box(self) -> Text { "{@left} {@top} {@width} {@height}" }

// The point that's drawn at a pixel, when this area is centered in an element and fitted to it.
pub fn Area.point_under(self, pixel: Point, element_width: F64, element_height: F64) -> Point {
  units_a_pixel = max(@width / element_width, @height / element_height)
  from_middle = pixel.minus(Point { x: element_width / 2.0, y: element_height / 2.0 })
  @middle().plus(from_middle.times(units_a_pixel))
}

// The smallest area that holds these cells.
pub fn around(cells: [Cell]) -> Area {
  (xs, ys) = (cells.map(cell => cell.x), cells.map(cell => cell.y))
  (left, top) = (xs.min() else 0, ys.min() else 0)
  Area {
    left: (F64(left) - 0.5) * cell_size,
    top: (F64(top) - 0.5) * cell_size,
    width: F64((xs.max() else 0) - left + 1) * cell_size,
    height: F64((ys.max() else 0) - top + 1) * cell_size,
  }
}

pub const wall = 22.0
pub const waiting_scale = 0.315

const verge = 70.0
const platform_edge = 54.0
const slot_height = 174.0
const most_in_a_row = 6

pub fn floor(car: Car) -> Area {
  around([Cell { x: 0, y: 0 }, Cell { x: car.width - 1, y: car.height - 1 }])
}

// The part of the scene that's always in view. The scenery goes on past it.
pub fn scene(plan: Plan) -> Area {
  inside = floor(plan.car)
  Area {
    left: inside.left - 50.0,
    top: inside.top - verge,
    width: inside.width + 100.0,
    height: verge + inside.height + platform_edge + F64(platform_rows(plan)) * slot_height + 8.0,
  }
}

fn platform_rows(plan: Plan) -> Int { plan.passengers.size.ceil_div(most_in_a_row) }

// A passenger's own patch of platform.
pub fn slot(plan: Plan, who: Int) -> Area {
  columns = plan.passengers.size.ceil_div(platform_rows(plan))
  whole = scene(plan)
  width = whole.width / F64(columns)
  Area {
    left: whole.left + F64(who % columns) * width,
    top: floor(plan.car).bottom() + platform_edge + F64(who / columns) * slot_height,
    width,
    height: slot_height,
  }
}

pub fn degrees_of(facing: Facing) -> F64 { 90.0 * F64(Int(facing)) }

pub fn seated(seat: Seat) -> Pose {
  Pose { at: middle_of(seat.pivot), degrees: degrees_of(seat.facing) }
}

// This is measured from the pivot.
pub fn middle_of_body(species: Species, facing: Facing) -> Point {
  around(species.shape().map(cell => cell.facing(facing))).middle()
}

// This leaves room under a waiting passenger for its ticket, and over it for a wish's mark.
pub fn standing_spot(plan: Plan, who: Int) -> Point {
  slot(plan, who).middle().plus(Point { x: 0.0, y: -8.0 })
}

pub fn waiting(plan: Plan, who: Int, facing: Facing) -> Pose {
  middle = middle_of_body(plan.passengers[who].species, facing)
  Pose {
    at: standing_spot(plan, who).minus(middle.times(waiting_scale)),
    degrees: degrees_of(facing),
    scale: waiting_scale,
  }
}

// A wish's mark is at the top right of its wisher's patch, and well clear of the row above.
pub fn mark_on_platform(plan: Plan, who: Int) -> Pose {
  patch = slot(plan, who)
  Pose { at: Point { x: patch.right() - 35.0, y: patch.top + 34.0 } }
}

// In the car it's at the bottom right of the pivot's square, so an alarm won't hide its state.
pub fn mark_in_car(pivot: Point) -> Pose {
  Pose { at: pivot.plus(Point { x: 24.0, y: 24.0 }), scale: 1.15 }
}

test "a pixel maps into the scene, whichever way the element has room to spare" {
  area = Area { left: -100.0, top: -50.0, width: 400.0, height: 200.0 }
  expect area.point_under(Point { x: 100.0, y: 0.0 }, 400.0, 100.0) == Point { x: -100.0, y: -50.0 }
  expect area.point_under(Point { x: 200.0, y: 250.0 }, 200.0, 400.0)
    == Point { x: 300.0, y: 150.0 }
}
