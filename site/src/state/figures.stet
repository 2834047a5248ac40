// How each passenger appears in the scene, while the player is planning.
import ../art/head { Mood }
import ../art/layout
import ../art/point { Point, Pose }
import ../rules/grid { Cell }
import ../rules/passenger { Passenger }
import ./game
import ./pointer

// These are in the order that they're drawn. A passenger that's seated for another stretch is
// `elsewhere`, or a `ghost` if the chosen passenger will have to ride with it.
pub type Presence = elsewhere | ghost | waiting | aboard | lifted | dragged

pub data Figure {
  key who: Size,
  passenger: Passenger,
  presence: Presence,
  pose: Pose,
  mood: Mood = :calm,
}

pub live all = List
  .filled_by(game.plan.passengers.size, who => figure(who))
  .sorted_by(it => (Int(it.presence), it.presence == :waiting and game.is_held(it.who)))

pub fn Figure.is_aloft(self) -> Bool { @presence is :lifted | :dragged }

// A passenger's signs are its wish's marks and its alarm.
pub type Part = body | signs

// From the bottom up. Signs lie over their neighbors, but under anyone who's held over them.
pub live layers: List<(Figure, Part)> = Part.all
  .flat_map(part => @all.map(figure => (figure, part)))
  .sorted_by(((figure, _)) => figure.is_aloft())

// A mark would seem to be somebody else's if its wisher were faint, or had someone held over it.
pub fn has_mark_in_car(figure: Figure) -> Bool {
  seat = figure.passenger.seat else return false
  figure.is_aloft() or (figure.presence == :aboard and not @contested.has(seat.pivot))
}

fn figure(who: Size) -> Figure {
  passenger = game.preview.passengers[who]
  if game.hand is some(hand) and hand.who == who and pointer.dragged_to is some(at) {
    pose = Pose { at, degrees: layout.degrees_of(hand.facing) }
    return Figure {
      who,
      passenger: passenger.at(game.held_seat),
      presence: :dragged,
      pose,
      mood: :walking,
    }
  }

  if game.is_held(who) and game.refusal is not none and game.held_seat is some(seat) {
    return Figure {
      who,
      passenger: passenger.at(seat),
      presence: :lifted,
      pose: layout.seated(seat),
      mood: :worried,
    }
  }

  if passenger.seat is some(seat) {
    mood: Mood = if is_boxed_in(who) { :worried } else { :calm }
    return Figure {
      who,
      passenger,
      presence: presence_of_seated(passenger),
      pose: layout.seated(seat),
      mood,
    }
  }

  facing = if game.hand is some(hand) and hand.who == who { hand.facing } else { :east }
  Figure { who, passenger, presence: :waiting, pose: layout.waiting(game.plan, who, facing) }
}

pub fn is_boxed_in(who: Size) -> Bool {
  game.blockages.any(it => it.who == who and game.stretch_of(it) == game.stretch)
}

fn presence_of_seated(passenger: Passenger) -> Presence {
  if passenger.ride.covers(game.stretch) { return :aboard }
  hand = game.hand else return :elsewhere
  if game.plan.passengers[hand.who].ride.meets(passenger.ride) { :ghost } else { :elsewhere }
}

// The cells where the chosen passenger is held over a wall, a fern or somebody else.
pub live contested: List<Cell> = find_contested()

fn find_contested() -> List<Cell> {
  lifted = @all.first_where(it => it.is_aloft()) else return []
  if game.refusal is none { return [] }
  others = game.preview.passengers.filter(it => it.ride.meets(lifted.passenger.ride))
  lifted.passenger.cells().filter(cell => {
    not game.plan.car.has_floor(cell) or others.any(it => it.cells().has(cell))
  })
}

// The topmost passenger that shows at this point of the car, or else the one whose slot it's in.
pub fn who_is_at(point: Point) -> Size? {
  in_car =
    @all.last_where(it => it.presence != :elsewhere and it.passenger.cells().has(point.cell()))
  found = in_car else try @all.first_where(it => layout.slot(game.plan, it.who).has(point))
  found.who
}
