// The finished journey, as a function of time, so that it can be paused and wound to any moment.
// Times are in seconds.
import ../rules/access { Errand, is_a_solution }
import ../rules/plan { Plan }
import ./head { Mood }
import ./layout
import ./point { Point, Pose }
import ./walk { Walk }

const door_time = 0.8
const walk_time = 2.4
const between_walkers = 0.7
const ride_time = 5.5
const yawn_time = 1.6

// No train comes near these. They keep the times small enough that rounding can't matter.
const most_stops = 100
const most_passengers = 100

// How far apart the stations are drawn.
pub const station_gap = 4200.0

// The doors open on arrival, and those who are leaving get off before `boarding` begins.
pub data Halt { arrives: F64, boarding: F64, departs: F64 }

// Only a plan that keeps every rule can be played.
pub type Film { pub readonly plan: Plan, pub readonly halts: List<Halt>, walks: List<(Walk, Walk)> }
  claim is_a_solution(@plan)
  claim @plan.passengers.size <= most_passengers
  claim every stop, halt in @halts { is_long_enough(halt, boarders(@plan, stop)) }

fn boarders(plan: Plan, stop: Int) -> Int { plan.passengers.count(it => it.ride.boards == stop) }

// The last to board has sat down, with time to spare, when the train leaves.
spec fn is_long_enough(halt: Halt, walkers: Int) -> Bool {
  0.0 <= halt.arrives <= 1e6
    and 0.0 <= halt.boarding <= 1e6
    and halt.departs <= 1e6
    and if 0 < walkers <= most_passengers {
      halt.departs >= halt.boarding + F64(walkers - 1) * between_walkers + walk_time + 0.1
    }
}

pub fn Film.of(plan: Plan, stops: Int) -> Film? {
  require 0 < stops <= most_stops and plan.passengers.size <= most_passengers
  claim (result is not none) == is_a_solution(plan)
  claim if result is some(film) { film.plan == plan and film.halts.size == stops }

  if not access.is_solved(plan) { return none }
  walks = List.filled_by(
    plan.passengers.size,
    who => (Walk(plan, who, :boarding), Walk(plan, who, :leaving)),
  )
  Film { plan, halts: schedule(plan, stops), walks }
}

fn schedule(plan: Plan, stops: Int) -> List<Halt> {
  require 0 < stops <= most_stops and plan.passengers.size <= most_passengers
  claim result.size == stops
  claim every stop, halt in result { is_long_enough(halt, boarders(plan, stop)) }

  var halts = List<Halt>(), arrives = 0.0
  for stop in 0..stops {
    invariant 0.0 <= arrives <= F64(stop) * 1000.0

    halt =
      halt_for(arrives, plan.passengers.count(it => it.ride.leaves == stop), boarders(plan, stop))
    halts.push(halt)
    arrives = halt.departs + ride_time
  }

  halts
}

fn halt_for(arrives: F64, getting_off: Int, getting_on: Int) -> Halt {
  proved require 0.0 <= arrives <= 1e5
    and 0 <= getting_off <= most_passengers
    and 0 <= getting_on <= most_passengers
  claim is_long_enough(result, getting_on) and 0.0 <= result.departs <= arrives + 900.0

  boarding = arrives + door_time + time_for(getting_off)
  Halt { arrives, boarding, departs: boarding + time_for(getting_on) + door_time }
}

fn time_for(walkers: Int) -> F64 {
  if walkers == 0 { 0.0 } else { walk_time + F64(walkers - 1) * between_walkers }
}

pub fn Film.length(self) -> F64 { @halts[@halts.size - 1].departs }

// The stop that the train is at, or has just left.
pub fn Film.stop_at(self, time: F64) -> Int { @halts.count(halt => halt.arrives <= time) - 1 }

// How long the train has been moving, which is negative while it stands at a stop.
pub fn Film.since_departure(self, time: F64) -> F64 { time - @halts[@stop_at(time)].departs }

// How far the train has come, in stops.
pub fn Film.progress(self, time: F64) -> F64 {
  F64(@stop_at(time)) + point.eased(@since_departure(time) / ride_time)
}

pub fn Film.doors_open(self, time: F64) -> F64 {
  halt = @halts[@stop_at(time)]
  point.eased(min(time - halt.arrives, halt.departs - time) / door_time)
}

// How far to the right of the train this stop's platform is.
pub fn Film.platform_offset(self, stop: Int, time: F64) -> F64 {
  (F64(stop) - @progress(time)) * station_gap
}

pub type Doing = waiting | boarding | riding | leaving | arrived

pub data Actor { doing: Doing, pose: Pose, mood: Mood }

pub fn Film.actor(self, who: Size, time: F64) -> Actor {
  require who < @plan.passengers.size and @plan.passengers[who].ride.leaves < @halts.size
  spec passenger = @plan.passengers[who]

  // Nobody moves once settled. From when the train leaves a passenger's first stop until it reaches
  // its last, the passenger is in the seat that the plan gave it.
  claim if @halts[passenger.ride.boards].departs <= time <= @halts[passenger.ride.leaves].arrives {
    result.doing == :riding
  }

  claim if result.doing == :riding {
    passenger.seat is some(seat) and identical(result.pose, layout.seated(seat))
  }

  (on, off) = (@errand_done(who, :boarding, time), @errand_done(who, :leaving, time))
  (way_on, way_off) = @walks[who]
  if on <= 0.0 {
    return Actor { doing: :waiting, pose: @on_platform(who, :boarding, time), mood: :calm }
  }

  if on < 1.0 {
    return Actor { doing: :boarding, pose: way_on.pose(on), mood: :walking }
  }

  if off <= 0.0 {
    seat = @plan.passengers[who].seat else panic("only a solved plan is played")
    return Actor { doing: :riding, pose: layout.seated(seat), mood: @pastime(who, time) }
  }

  if off < 1.0 {
    return Actor { doing: :leaving, pose: way_off.pose(1.0 - off), mood: :walking }
  }

  Actor { doing: :arrived, pose: @on_platform(who, :leaving, time), mood: :calm }
}

// This is 0 when the passenger's turn comes to get on or off, and 1 when it has.
fn Film.errand_done(self, who: Size, errand: Errand, time: F64) -> F64 {
  require who < @plan.passengers.size and @plan.passengers[who].ride.leaves < @halts.size
  spec ride = @plan.passengers[who].ride
  claim if @halts[ride.boards].departs <= time <= @halts[ride.leaves].arrives {
    if errand == :boarding { result >= 1.0 } else { result <= 0.0 }
  }

  stop = errand.stop(@plan.passengers[who].ride)
  ahead = @plan.passengers[..who].count(it => errand.stop(it.ride) == stop)
  prove if errand == :boarding { ahead < boarders(@plan, stop) }
  first = if errand == :boarding { @halts[stop].boarding } else { @halts[stop].arrives + door_time }
  (time - first - F64(ahead) * between_walkers) / walk_time
}

fn Film.on_platform(self, who: Size, errand: Errand, time: F64) -> Pose {
  pose = layout.waiting(@plan, who, :east)
  offset = @platform_offset(errand.stop(@plan.passengers[who].ride), time)
  Pose { ..pose, at: pose.at.plus(Point { x: offset, y: 0.0 }) }
}

// Every other passenger reads the paper. A yawn spreads among the rest, and leaves them dozing.
fn Film.pastime(self, who: Size, time: F64) -> Mood {
  (stretch, moving) = (@stop_at(time), @since_departure(time))
  if moving < 0.3 or moving > ride_time - 0.3 { return :calm }
  place = @plan.passengers[..who].count(it => it.ride.covers(stretch))
  if (place + stretch) % 2 == 0 { return :reading }
  yawning = moving - 0.8 - 0.4 * F64(place)
  if yawning < 0.0 { :calm } else if yawning < yawn_time { :yawning } else { :dozing }
}
