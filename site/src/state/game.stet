// The puzzle that's on the screen, and the player's work on it.
import ../rules/access { Blockage }
import ../rules/grid { Cell, Facing }
import ../rules/handling
import ../rules/hint { Hint }
import ../rules/passenger { Seat }
import ../rules/plan { Plan, Refusal, is_same_puzzle }
import ../rules/service { Train }
import ../rules/stars
import ../rules/wish { Wish }
import ./address
import ./attempt { Attempt, Question, Reception }
import ./diary

// A chosen passenger rests wherever the plan has it, unless it's held over a seat that it hasn't
// taken, or has been dragged outside the car.
pub type Hold = resting | over(Seat) | outside

pub data Hand { who: Size, facing: Facing, hold: Hold = :resting, is_chosen_by_hint: Bool = false }

var attempt = diary.restore(address.train else diary.last_train)
pub var hand: Hand? = none

pub live train = @attempt.train
pub live plan = @attempt.plan
pub live film = @attempt.film
pub live wishes = @attempt.wishes()
pub live warns_of_hint = @attempt.warns_of_hint

// A hint is news until its passenger is moved or let go, since either of those replaces the hand.
pub live fresh_hint: Hint? = if @hand?.is_chosen_by_hint == true {
  @attempt.last_hint
} else {
  none
}

// The stretch of track that the floor plan shows.
pub var stretch = 0

// The plan as it would be if the chosen passenger sat down where it's held.
pub live preview = previewed(@plan, @hand)

// Where the chosen passenger is in the car, whether or not it has sat down.
pub live held_seat: Seat? = match @hand {
  some(Hand { hold: :over(seat), .. }) => seat
  some(Hand { who, hold: :resting, .. }) => @plan.passengers[who].seat
  else => none
}

// Why the chosen passenger can't sit down where it's held.
pub live refusal: Refusal? = if @hand is some(hand) and hand.hold is :over(seat) {
  @plan.refusal(hand.who, seat)
} else {
  none
}

// A passenger that's held over a seat counts as a step to undo.
pub live can_undo = @attempt.history.can_undo() or @refusal is not none
pub live can_redo = @attempt.history.can_redo()
pub live has_anyone_sat = @plan.has_anyone_sat()

pub live blockages = access.blockages(@preview)
pub live is_solved = access.is_solved(@preview)

// What the seating would earn, and what it has earned once the train has left.
pub live forecast = stars.earned(@preview, @wishes, @attempt.is_hinted)
pub live earnings = @attempt.earnings()

pub fn stretch_of(blockage: Blockage) -> Int {
  blockage.errand.stretch(@plan.passengers[blockage.who].ride)
}

pub fn wish_of(who: Int) -> Wish? { @wishes.first_where(it => it.who == who) }

fn previewed(take plan: Plan, hand: Hand?) -> Plan {
  claim is_same_puzzle(result, old plan)
  claim every whom, was in old plan.passengers {
    hand?.who == whom or result.passengers[whom] == was
  }

  some(Hand { who, hold, .. }) = hand else return plan
  if hold != :resting { plan.unseat(who) }
  if hold is :over(seat) { _ = plan.seat(who, seat) }
  plan
}

pub fn open(wanted: Train) {
  (@attempt, @hand, @stretch) = (diary.restore(wanted), none, 0)
}

pub fn is_held(who: Int) -> Bool { @hand?.who == who }

// The floor plan always shows part of the chosen passenger's ride.
pub fn pick(who: Size) {
  if is_held(who) { return }
  passenger = @plan.passengers[who]
  if not passenger.ride.covers(@stretch) { @stretch = passenger.ride.boards }
  @hand = Hand { who, facing: passenger.seat?.facing else :east }
}

pub fn scrub_to(wanted: Int) {
  @stretch = wanted.clamp(0, @train.service.stretches() - 1)
  if @hand is some(held) and not @plan.passengers[held.who].ride.covers(@stretch) { put_down() }
}

// A passenger that hasn't sat down goes back to where it was.
pub fn put_down() { @hand = none }

// The chosen passenger sits down here if it can, and is otherwise held over the seat.
pub fn move_to(seat: Seat) {
  who = @hand?.who else return
  inside = handling.kept_inside(@plan.car, @plan.passengers[who].species, seat)
  has_sat = change((edit it) => it.seat(who, inside))
  @hand = Hand { who, facing: seat.facing, hold: if has_sat { :resting } else { :over(inside) } }
}

pub fn move_over(cell: Cell) {
  held = @hand else return
  move_to(handling.seat_over(@plan, held.who, cell, held.facing))
}

// While it's being dragged, a passenger doesn't sit down in the seats that it passes over.
pub fn carry(facing: Facing, over: Cell?) {
  who = @hand?.who else return
  species = @plan.passengers[who].species
  seat = over.map(pivot => handling.kept_inside(@plan.car, species, Seat { pivot, facing }))
  @hand = Hand { who, facing, hold: if seat is some(inside) { :over(inside) } else { :outside } }
}

pub fn drop() {
  if @held_seat is some(seat) { move_to(seat) } else { send_back() }
}

// The first step brings a passenger in from the platform, by the first door.
pub fn step(across: Int, down: Int) {
  if @held_seat is some(seat) {
    move_to(seat.shifted(across, down))
  } else {
    move_over(@plan.car.doormats()[0])
  }
}

pub fn turn(about: Cell? = none) {
  if @held_seat is some(seat) {
    move_to(handling.turned_about(seat, about else seat.pivot))
  } else if edit @hand is some(held) {
    held.facing = held.facing.turned()
  }
}

pub fn send_back() {
  who = @hand?.who else return
  change((edit it) => it.unseat(who))
  put_down()
}

pub fn clear() {
  change((edit it) => it.clear())
  put_down()
}

pub fn take_hint() {
  put_down()
  pick(change((edit it) => it.take_hint()) else return)
  if edit @hand is some(held) { held.is_chosen_by_hint = true }
}

// This is of the plan and not the preview, so whoever is held over a seat is where it was before.
pub fn link() -> Text { address.to_share(@train, @attempt.code()) }

// A link comes with a newly loaded page, so nobody is chosen and no journey is playing.
pub fn receive(code: Str, agreed_to: Question? = none) -> Reception {
  change((edit it) => it.receive(code, agreed_to: agreed_to))
}

pub fn dismiss_warning() { @attempt.dismiss_warning() }

pub fn undo() {
  if @refusal is none { change((edit it) => it.undo()) }
  put_down()
}

pub fn redo() {
  change((edit it) => it.redo())
  put_down()
}

// Returns false if the plan isn't solved. Another tab may have moved someone, or taken a hint.
pub fn depart() -> Bool {
  put_down()
  if not change((edit it) => it.depart()) { return false }
  diary.note_stars(@attempt)
  true
}

pub fn return_to_planning() {
  @attempt.return_to_planning()
  scrub_to(0)
}

live saved_work = diary.work_on(@train)

// Another tab may be working on the same train. A journey that's playing here isn't cut short.
task follow_other_tabs {
  run while @film is none
  restart on @saved_work

  catch_up()
}

fn catch_up() {
  before = @plan.seats()
  @attempt.catch_up(@saved_work)
  if @plan.seats() != before { put_down() }
}

// Every change that the player makes to the plan comes through here, so that it starts from the
// latest seats, and is saved.
fn change<T>(make_change: fn(edit Attempt) -> T) -> T {
  diary.read_again()
  catch_up()
  before = @attempt.work()
  outcome = make_change(edit @attempt)
  if @attempt.work() != before { diary.save(@attempt) }
  outcome
}
