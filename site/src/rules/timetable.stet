// Makes puzzles backward: it packs a car with commuters, and then asks them all to step outside.
import random { Rng }
import ./access { is_a_solution, nobody_is_boxed_in }
import ./car { Car }
import ./grid { Cell }
import ./passenger { Passenger, Ride }
import ./plan { Plan }
import ./seats
import ./service { Service, Train }
import ./species { Species }
import ./wish { Wish, are_all }
import ./wishing { are_proper }

// The third rule: every timetable comes from a seating that keeps the other two.
pub type Timetable {
  pub readonly train: Train,
  pub readonly solution: Plan,
  pub readonly wishes: List<Wish>,
}
  claim is_a_solution(@solution)
  claim suits(@solution, @train.service)
  // Some solution grants all of the wishes together.
  claim are_all(@wishes, :granted, @solution) and are_proper(@wishes, @solution)

// The car is this service's, nobody rides past the end of its line, and nobody is aboard twice.
spec fn suits(plan: Plan, service: Service) -> Bool {
  plan.car.width == service.width
    and plan.car.height == service.height
    and plan.car.doors == service.doors
    and every who, one in plan.passengers {
      one.ride.leaves < service.stops
        and every whom, other in plan.passengers { who == whom or one.species != other.species }
    }
}

// Each step of the generator keeps this true.
spec fn is_sound(plan: Plan, service: Service) -> Bool {
  suits(plan, service) and is_a_solution(plan)
}

// The puzzle as the player first sees it.
pub fn Timetable.blank(self) -> Plan {
  claim result.car == @solution.car
  claim result.passengers == @solution.passengers.map(it => it.at(none))

  Plan(@solution.car, @solution.passengers)
}

// These bound the time that a timetable takes to make.
const most_packings = 200
const most_turned_away = 25
const most_swaps = 600

pub fn Timetable.new(train: Train) -> Timetable {
  claim result.train == train

  var rng = random.stream(train.day, Int(train.service))
  car = furnish(train.service, edit rng)
  var plan = Plan(car, [])
  for _ in 0..most_packings {
    // So even if no packing is fair, the last one can be solved.
    invariant is_sound(plan, train.service)

    plan = pack(car, train.service, edit rng)
    if is_fair(plan, train.service) { break }
  }

  tighten(edit plan, train.service, edit rng)
  solution = in_boarding_order(plan)
  Timetable { train, solution, wishes: wishing.choose(solution, train.service.wishes, edit rng) }
}

fn in_boarding_order(plan: Plan) -> Plan {
  claim result.car == plan.car and is_permutation(result.passengers, plan.passengers)
  claim if nobody_is_boxed_in(plan) { nobody_is_boxed_in(result) }

  sorted =
    Plan.as_asked(plan.car, plan.passengers.sorted_by(it => (it.ride.boards, it.ride.leaves)))
  proof access.only_sitting_boxes_in(plan, sorted)
  sorted
}

// Ferns stand along the far wall, where they can't block a door.
fn furnish(service: Service, edit rng: Rng) -> Car {
  far_wall = List.filled_by(service.width, x => Cell { x, y: 0 })
  Car {
    width: service.width,
    height: service.height,
    doors: service.doors,
    ferns: rng.sample(far_wall, service.ferns),
  }
}

// Everyone has turned up, and they can't all fit unless some floor is used twice. At each stop on
// the way, someone gets off, someone gets on and someone stays, so no stretch can be solved by
// itself.
fn is_fair(plan: Plan, service: Service) -> Bool {
  rides = plan.passengers.map(it => it.ride)
  for stop in 1..service.stretches() {
    has_change = rides.any(it => it.leaves == stop) and rides.any(it => it.boards == stop)
    if not has_change or not rides.any(it => it.boards < stop < it.leaves) { return false }
  }

  rides.size == service.commuters
    and plan.passengers.sum(it => it.cells().size) > plan.car.floor().size
}

fn pack(car: Car, service: Service, edit rng: Rng) -> Plan {
  proved require is_sound(Plan(car, []), service)
  claim is_sound(result, service)

  var plan = Plan(car, []), turned_away = 0
  while plan.passengers.size < service.commuters and turned_away < most_turned_away {
    newcomer = pick_commuter(plan, service, edit rng)
    if squeeze_in(plan, newcomer, edit rng) is some(fuller) {
      plan = fuller
    } else {
      turned_away += 1
    }
  }

  plan
}

// A loose car is too easy, so this swaps commuters for others that take up more of it.
fn tighten(edit plan: Plan, service: Service, edit rng: Rng) {
  proved require is_sound(plan, service)
  claim is_sound(plan, service)

  wanted = plan.car.floor().size * service.stretches() * service.crowding / 100
  for _ in 0..most_swaps {
    if plan.passengers.sum(it => it.bulk()) >= wanted { return }
    var rest = copy plan
    dismissed = rest.dismiss(rng.below(rest.passengers.size))
    proof access.only_sitting_boxes_in(plan, rest)
    newcomer = pick_commuter(rest, service, edit rng)
    if newcomer.bulk() < dismissed.bulk() { continue }
    swapped = squeeze_in(rest, newcomer, edit rng) else continue
    if is_fair(swapped, service) { plan = swapped }
  }
}

fn pick_commuter(plan: Plan, service: Service, edit rng: Rng) -> Passenger {
  claim result.ride.leaves < service.stops
  claim every other in plan.passengers { other.species != result.species }

  Passenger { species: pick_species(plan, edit rng), ride: pick_ride(plan, service, edit rng) }
}

// No species is aboard twice, and large ones are likelier.
fn pick_species(plan: Plan, edit rng: Rng) -> Species {
  absent = Species.all.filter(species => not plan.passengers.any(it => it.species == species))
  pick = rng.weighted(absent.map(species => F64(species.shape().size)))
  absent[pick else panic("there are more species than commuters")]
}

// A ride that takes in the stretch that's emptiest so far.
fn pick_ride(plan: Plan, service: Service, edit rng: Rng) -> Ride {
  stretches = List.filled_by(service.stretches(), stretch => stretch)
  emptiest = stretches.min_by(stretch => plan.taken(stretch).size) else panic("a line has track")
  reach = 1 + service.stretches() / 2
  Ride {
    boards: max(0, emptiest - rng.below(reach)),
    leaves: min(service.stretches(), emptiest + 1 + rng.below(reach)),
  }
}

fn squeeze_in(take plan: Plan, newcomer: Passenger, edit rng: Rng) -> Plan? {
  claim if result is some(fuller) {
    fuller.car == old plan.car
      and fuller.passengers.size == old plan.passengers.size + 1
      and fuller.passengers[old plan.passengers.size].seat is some(seat)
      and fuller.passengers == old plan.passengers + [newcomer.at(seat)]
  }

  claim if result is some(fuller) and nobody_is_boxed_in(old plan) { nobody_is_boxed_in(fuller) }

  who = plan.admit(newcomer)
  proof access.only_sitting_boxes_in(old plan, plan)
  spec admitted = plan
  var open = seats.open_seats(plan, who)
  rng.shuffle(edit open)
  for seat in seats.snuggest_first(plan, who, open) {
    invariant plan == admitted

    if seats.try_seat(edit plan, who, seat) { return plan }
  }

  none
}
