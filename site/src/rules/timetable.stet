// Makes puzzles backward: it packs a car with commuters, and then asks them all to step outside.
import random { Rng }
import ./access
import ./car { Car }
import ./grid { Cell }
import ./passenger { Passenger, Ride }
import ./plan { Plan }
import ./seats
import ./service { Service, Train }
import ./species { Species }

// The third rule: every timetable comes from a seating that keeps the other two.
pub type Timetable { pub readonly solution: Plan }
  claim access.is_solved(@solution)

// The puzzle as the player first sees it.
pub fn Timetable.blank(self) -> Plan {
  claim result.car == @solution.car
  claim result.passengers == @solution.passengers.map(it => it.at(none))

  Plan(@solution.car, @solution.passengers)
}

// These bound the time that a timetable takes to make.
const most_packings = 200
const most_turned_away = 25
const most_swaps = 600

pub fn Timetable.new(train: Train) -> Timetable {
  var rng = random.stream(train.day, Int(train.service))
  car = furnish(train.service, edit rng)
  var plan = Plan(car, [])
  for _ in 0..most_packings {
    plan = pack(car, train.service, edit rng)
    if is_fair(plan, train.service) { break }
  }

  tighten(edit plan, train.service, edit rng)
  solution = Plan.as_asked(car, plan.passengers.sorted_by(it => (it.ride.boards, it.ride.leaves)))
  if not access.is_solved(solution) { panic("the generator boxed somebody in") }
  Timetable { solution }
}

// Ferns stand along the far wall, where they can't block a door.
fn furnish(service: Service, edit rng: Rng) -> Car {
  far_wall = List.filled_by(service.width, x => Cell { x, y: 0 })
  Car {
    width: service.width,
    height: service.height,
    doors: service.doors,
    ferns: rng.sample(far_wall, service.ferns),
  }
}

// Everyone has turned up, and they can't all fit unless some floor is used twice. At each stop on
// the way, someone gets off, someone gets on and someone stays, so no stretch can be solved by
// itself.
fn is_fair(plan: Plan, service: Service) -> Bool {
  rides = plan.passengers.map(it => it.ride)
  for stop in 1..service.stretches() {
    has_change = rides.any(it => it.leaves == stop) and rides.any(it => it.boards == stop)
    if not has_change or not rides.any(it => it.boards < stop < it.leaves) { return false }
  }

  rides.size == service.commuters
    and plan.passengers.sum(it => it.cells().size) > plan.car.floor().size
}

fn pack(car: Car, service: Service, edit rng: Rng) -> Plan {
  var plan = Plan(car, []), turned_away = 0
  while plan.passengers.size < service.commuters and turned_away < most_turned_away {
    newcomer = pick_commuter(plan, service, edit rng)
    if squeeze_in(plan, newcomer, edit rng) is some(fuller) {
      plan = fuller
    } else {
      turned_away += 1
    }
  }

  plan
}

// A loose car is too easy, so this swaps commuters for others that take up more of it.
fn tighten(edit plan: Plan, service: Service, edit rng: Rng) {
  wanted = plan.car.floor().size * service.stretches() * service.crowding / 100
  for _ in 0..most_swaps {
    if plan.passengers.sum(it => it.bulk()) >= wanted { return }
    var rest = copy plan
    dismissed = rest.dismiss(rng.below(rest.passengers.size))
    newcomer = pick_commuter(rest, service, edit rng)
    if newcomer.bulk() < dismissed.bulk() { continue }
    swapped = squeeze_in(rest, newcomer, edit rng) else continue
    if is_fair(swapped, service) { plan = swapped }
  }
}

fn pick_commuter(plan: Plan, service: Service, edit rng: Rng) -> Passenger {
  Passenger { species: pick_species(plan, edit rng), ride: pick_ride(plan, service, edit rng) }
}

// No species is aboard twice, and large ones are likelier.
fn pick_species(plan: Plan, edit rng: Rng) -> Species {
  absent = Species.all.filter(species => not plan.passengers.any(it => it.species == species))
  pick = rng.weighted(absent.map(species => F64(species.shape().size)))
  absent[pick else panic("there are more species than commuters")]
}

// A ride that takes in the stretch that's emptiest so far.
fn pick_ride(plan: Plan, service: Service, edit rng: Rng) -> Ride {
  stretches = List.filled_by(service.stretches(), stretch => stretch)
  emptiest = stretches.min_by(stretch => plan.taken(stretch).size) else panic("a line has track")
  reach = 1 + service.stretches() / 2
  Ride {
    boards: max(0, emptiest - rng.below(reach)),
    leaves: min(service.stretches(), emptiest + 1 + rng.below(reach)),
  }
}

fn squeeze_in(take plan: Plan, newcomer: Passenger, edit rng: Rng) -> Plan? {
  who = plan.admit(newcomer)
  var open = seats.open_seats(plan, who)
  rng.shuffle(edit open)
  for seat in seats.snuggest_first(plan, who, open) {
    if seats.try_seat(edit plan, who, seat) { return plan }
  }

  none
}
