// The finished journey, as a function of time, so that it can be paused and wound to any moment.
// Times are in seconds.
import ../rules/access { Errand, is_a_solution }
import ../rules/plan { Plan }
import ./head { Mood }
import ./layout
import ./point { Point, Pose }
import ./walk { Walk }

const door_time = 0.8
const walk_time = 2.4
const between_walkers = 0.7
const ride_time = 5.5
const yawn_time = 1.6

// How far apart the stations are drawn.
pub const station_gap = 4200.0

// The doors open on arrival, and those who are leaving get off before `boarding` begins.
pub data Halt { arrives: F64, boarding: F64, departs: F64 }

// Only a plan that keeps every rule can be played.
pub type Film { pub readonly plan: Plan, pub readonly halts: List<Halt>, walks: List<(Walk, Walk)> }
  claim is_a_solution(@plan)

pub fn Film.of(plan: Plan, stops: Int) -> Film? {
  require stops > 0
  claim (result is not none) == is_a_solution(plan)
  claim if result is some(film) { film.plan == plan and film.halts.size == stops }

  if not access.is_solved(plan) { return none }
  walks = List.filled_by(
    plan.passengers.size,
    who => (Walk(plan, who, :boarding), Walk(plan, who, :leaving)),
  )
  Film { plan, halts: schedule(plan, stops), walks }
}

fn schedule(plan: Plan, stops: Int) -> List<Halt> {
  var halts = List<Halt>(), arrives = 0.0
  for stop in 0..stops {
    boarding = arrives + door_time + time_for(plan.passengers.count(it => it.ride.leaves == stop))
    departs = boarding + time_for(plan.passengers.count(it => it.ride.boards == stop)) + door_time
    halts.push(Halt { arrives, boarding, departs })
    arrives = departs + ride_time
  }

  halts
}

fn time_for(walkers: Int) -> F64 {
  if walkers == 0 { 0.0 } else { walk_time + F64(walkers - 1) * between_walkers }
}

pub fn Film.length(self) -> F64 { @halts[@halts.size - 1].departs }

// The stop that the train is at, or has just left.
pub fn Film.stop_at(self, time: F64) -> Int { @halts.count(halt => halt.arrives <= time) - 1 }

// How long the train has been moving, which is negative while it stands at a stop.
pub fn Film.since_departure(self, time: F64) -> F64 { time - @halts[@stop_at(time)].departs }

// How far the train has come, in stops.
pub fn Film.progress(self, time: F64) -> F64 {
  F64(@stop_at(time)) + point.eased(@since_departure(time) / ride_time)
}

pub fn Film.doors_open(self, time: F64) -> F64 {
  halt = @halts[@stop_at(time)]
  point.eased(min(time - halt.arrives, halt.departs - time) / door_time)
}

// How far to the right of the train this stop's platform is.
pub fn Film.platform_offset(self, stop: Int, time: F64) -> F64 {
  (F64(stop) - @progress(time)) * station_gap
}

pub type Doing = waiting | boarding | riding | leaving | arrived

pub data Actor { doing: Doing, pose: Pose, mood: Mood }

pub fn Film.actor(self, who: Size, time: F64) -> Actor {
  (on, off) = (@errand_done(who, :boarding, time), @errand_done(who, :leaving, time))
  (way_on, way_off) = @walks[who]
  if on <= 0.0 {
    return Actor { doing: :waiting, pose: @on_platform(who, :boarding, time), mood: :calm }
  }

  if on < 1.0 {
    return Actor { doing: :boarding, pose: way_on.pose(on), mood: :walking }
  }

  if off <= 0.0 {
    return Actor { doing: :riding, pose: way_on.pose(1.0), mood: @pastime(who, time) }
  }

  if off < 1.0 {
    return Actor { doing: :leaving, pose: way_off.pose(1.0 - off), mood: :walking }
  }

  Actor { doing: :arrived, pose: @on_platform(who, :leaving, time), mood: :calm }
}

// This is 0 when the passenger's turn comes to get on or off, and 1 when it has.
fn Film.errand_done(self, who: Size, errand: Errand, time: F64) -> F64 {
  stop = errand.stop(@plan.passengers[who].ride)
  ahead = @plan.passengers[..who].count(it => errand.stop(it.ride) == stop)
  first = if errand == :boarding { @halts[stop].boarding } else { @halts[stop].arrives + door_time }
  (time - first - F64(ahead) * between_walkers) / walk_time
}

fn Film.on_platform(self, who: Size, errand: Errand, time: F64) -> Pose {
  pose = layout.waiting(@plan, who, :east)
  offset = @platform_offset(errand.stop(@plan.passengers[who].ride), time)
  Pose { ..pose, at: pose.at.plus(Point { x: offset, y: 0.0 }) }
}

// Every other passenger reads the paper. A yawn spreads among the rest, and leaves them dozing.
fn Film.pastime(self, who: Size, time: F64) -> Mood {
  (stretch, moving) = (@stop_at(time), @since_departure(time))
  if moving < 0.3 or moving > ride_time - 0.3 { return :calm }
  place = @plan.passengers[..who].count(it => it.ride.covers(stretch))
  if (place + stretch) % 2 == 0 { return :reading }
  yawning = moving - 0.8 - 0.4 * F64(place)
  if yawning < 0.0 { :calm } else if yawning < yawn_time { :yawning } else { :dozing }
}
