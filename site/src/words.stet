// What the page calls things, and the conductor's sentences.
import ./rules/access { Blockage }
import ./rules/hint { Hint }
import ./rules/passenger { Passenger, Ride }
import ./rules/plan { Plan, Refusal }
import ./rules/service { Service, Train }
import ./rules/stars { Stars }
import ./rules/wish { Kind, Wish }

// The stops are in alphabetical order, so that a letter is enough on a ticket.
const stations: List<Text> = [
  "Amber Gate", "Basalt Bay", "Cycad Cross", "Dig Site", "Eggshell Park", "Fossil Street",
]

pub fn station(stop: Int) -> Str { stations[stop] }

pub fn letter(stop: Int) -> Str { stations[stop].first_bytes(1) }

pub fn ticket(ride: Ride) -> Text { "{letter(ride.boards)}→{letter(ride.leaves)}" }

pub fn stretch_name(stretch: Int) -> Text { "{station(stretch)} to {station(stretch + 1)}" }

pub fn introduce(passenger: Passenger) -> Text {
  (species, ride) = (passenger.species, passenger.ride)
  "{species.commuter} the {species.label} rides from {station(ride.boards)} to {station(ride.leaves)}."
}

// For those who can't see the floor plan.
pub fn whereabouts(passenger: Passenger) -> Text {
  seat = passenger.seat else return "On the platform."
  "Seated at column {seat.pivot.x + 1}, row {seat.pivot.y + 1}, facing {seat.facing.name}."
}

// `other` stands for whoever is named.
pub fn desire(kind: Kind, other: Str) -> Text {
  match kind {
    :corner => "a corner: to cover a corner square"
    :snack => "a snack: to touch a fern"
    :chat => "a chat: to touch {other}"
    :peace => "peace: not to touch {other}"
    :warm_seat => "a warm seat: to share a square with {other}"
  }
}

pub fn explain_wish(plan: Plan, wish: Wish) -> Text {
  name = plan.passengers[wish.who].species.commuter
  other = plan.passengers[wish.named else wish.who].species.commuter
  "{name} wishes for {desire(wish.kind, other)} ({wish.state(plan).name})."
}

pub fn explain_refusal(plan: Plan, who: Size, refusal: Refusal) -> Text {
  passenger = plan.passengers[who]
  name = passenger.species.commuter
  match refusal {
    :off_the_floor => "{name} can't sit in a wall or a fern. Move or turn to fit."
    :taken_by(whom) => {
      other = plan.passengers[whom]
      from = station(max(passenger.ride.boards, other.ride.boards))
      to = station(min(passenger.ride.leaves, other.ride.leaves))
      "{name} would be sitting on {other.species.commuter} from {from} to {to}."
    }
  }
}

pub fn explain_blockage(plan: Plan, blockage: Blockage) -> Text {
  passenger = plan.passengers[blockage.who]
  way = if blockage.errand == :boarding { "on" } else { "off" }
  stop = station(blockage.errand.stop(passenger.ride))
  trouble = "{passenger.species.commuter} can't get {way} at {stop}, with no free floor to a door."
  culprits = access.in_the_doorways(plan, blockage.errand.stretch(passenger.ride))
  if culprits.is_empty() { return trouble }
  verb = if culprits.size == 1 { "is" } else { "are" }
  place = if plan.car.doors.size == 1 { "doorway" } else { "doorways" }
  "{trouble} {names(culprits)} {verb} in the {place}."
}

pub fn explain_hint(hint: Hint, has_solved: Bool = false) -> Text {
  of_the_wishes = match hint.prospect {
    :unsure => " The conductor isn't sure about the wishes."

    // Once somebody has been moved, the wishes may be within reach again.
    :lost if not hint.was_seated => " Not every wish can be granted from here."
    else => ""
  }

  explain_move(hint) + of_the_wishes + if has_solved { " Everyone fits now." } else { "" }
}

fn explain_move(hint: Hint) -> Text {
  name = hint.plan.passengers[hint.who].species.commuter
  if not hint.was_seated { return "The conductor shows {name} to a seat." }
  displaced = names(hint.sent_back.map(who => hint.plan.passengers[who]))
  deed = if hint.sent_back.is_empty() {
    "asks {name} to move"
  } else {
    "moves {name}, and sends {displaced} back"
  }

  if hint.is_sure {
    "These seats can't work. The conductor {deed}."
  } else {
    "The conductor isn't sure about these seats, but {deed}."
  }
}

pub const all_aboard: Text = "Everyone fits, and everyone can reach a door. All aboard!"

// Until somebody has a seat, this says how to begin.
pub fn count_waiting(plan: Plan) -> Text {
  waiting = plan.passengers.count(it => it.seat is none)
  if waiting == plan.passengers.size {
    "Drag each commuter into the car. Tap one to choose it, and again to turn it."
  } else {
    "{waiting.with_noun("commuter is", "commuters are")} still waiting for a seat."
  }
}

// As in "Rex, Dot and Ken".
pub fn names(passengers: [Passenger]) -> Text {
  var all = passengers.map(it => "{it.species.commuter}")
  last = all.pop() else return "nobody"
  if all.is_empty() { last } else { "{all.join(", ")} and {last}" }
}

pub fn announce(plan: Plan, stop: Int) -> Text {
  off = getting("off", plan.passengers.filter(it => it.ride.leaves == stop))
  on = getting("on", plan.passengers.filter(it => it.ride.boards == stop))
  "This is {station(stop)}.{off}{on}"
}

fn getting(way: Str, passengers: [Passenger]) -> Text {
  match passengers.size {
    0 => ""
    1 => " {names(passengers)} gets {way}."
    else => " {names(passengers)} get {way}."
  }
}

const headlines: List<Text> = [
  "Bright new star nothing to worry about, say experts",
  "Continents drift apart, but will stay friends",
  "Mammals: a passing fad?",
  "Tyrannosaur loses arm-wrestling final again",
  "Tar pit reopens as spa. Nobody wants to leave",
  "Feathers are in this spring",
  "Fern prices at highest since the Triassic",
  "Sauropod's sore throat enters third year",
  "Volcano apologizes for outburst",
  "Pteranodon not technically a dinosaur, court rules",
  "Egg came first, inquiry finds",
  "New star slightly larger today",
  "Line repairs to finish by the late Cretaceous",
]

// What the passengers are reading along this stretch.
pub fn headline(train: Train, stretch: Int) -> Text {
  edition = train.day % headlines.size - 1 + 3 * Int(train.service) + stretch
  "In the paper: “{headlines[edition.floor_mod(headlines.size)]}”"
}

pub fn report(plan: Plan, service: Service) -> Text {
  squares = plan.passengers.sum(it => it.cells().size)
  "The {service.departs} carried {plan.passengers.size} commuters today, fitting {squares} squares of dinosaur onto {plan.car.floor().size} squares of floor."
}

pub fn rating(stars: Int) -> Text { stars.with_noun("star", "stars") }

pub fn progress(stars: Stars, is_begun: Bool) -> Text {
  if stars > 0 { rating(stars) } else if is_begun { "begun" } else { "not begun" }
}

// What the paper says of the wishes, and of how to earn more.
pub fn review(plan: Plan, wishes: [Wish], stars: Stars) -> Text {
  let_down = wishes.filter(it => it.state(plan) == :missed).map(it => plan.passengers[it.who])
  verdict = match let_down.size {
    0 => "Every wish was granted."
    1 => "{names(let_down)}'s wish was missed."
    else => "The wishes of {names(let_down)} were missed."
  }

  advice = match stars {
    3 => "Three stars, and there are no more to earn."
    2 => "Two stars. For three, grant every wish."
    else => "One star. For two, clear the car and take no hint. For three, grant every wish too."
  }

  "{verdict} {advice}"
}
