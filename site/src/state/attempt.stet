// The player's attempt at one train. The page keeps all of this in a single var, so its claims hold
// after any action, including one that's added later.
import extra/undo { History }
import ../art/film { Film }
import ../rules/access { can_work, is_a_solution }
import ../rules/hint { Hint, can_grant, is_truthful, leads_to, solves }
import ../rules/link { Seating }
import ../rules/passenger { Seat }
import ../rules/plan { Plan, is_moved, is_same_puzzle }
import ../rules/service { Train }
import ../rules/stars { Stars }
import ../rules/timetable { Timetable }
import ../rules/wish { Wish, are_all, grants_all }

// The seats, and whether a hint counts with them. That pair has three forms:
// - Work is what Undo keeps and the diary hands over. It has no puzzle, so it can be had without
//   generating one, and each of its seats has to be allowed afresh.
// - link.Seating has a whole Plan, since a link's seats are checked as they're read, and are taken
//   all together or not at all.
// - diary.Draft is Work as it's saved, with its train. Its fields and defaults are the record's
//   format, which mustn't change when Work does.
pub data Work { seats: List<Seat?> = [], is_hinted: Bool = false }

// What the player is asked before a link's seats replace their own. It tells of a hint too if the
// link would make one count.
pub type Question = about_seats | about_seats_and_hint

// What came of a link's seats.
pub type Reception = unreadable | must_ask(Question) | seated

// The history has only Work, so Undo can't bring back another puzzle. There's no film while the
// player is planning.
pub type Attempt {
  pub readonly train: Train,
  timetable: Timetable,
  pub readonly plan: Plan,
  pub readonly is_hinted: Bool = false,
  pub readonly warns_of_hint: Bool = false,
  pub readonly last_hint: Hint? = none,
  pub readonly history: History<Work> = History.new(),
  pub readonly film: Film? = none,
}
  // The plan has the car and the commuters of the train on show.
  claim @timetable == Timetable(@train) and is_same_puzzle(@plan, @timetable.solution)
  claim if @last_hint is some(given) { solves(given.goal, @plan) }
  claim every method { @train == old @train }
  // The journey is of this plan, along this train's whole line.
  claim if @film is some(film) {
    film.plan == @plan and film.halts.size == @train.service.stops
  }
  // No seat changes once the train has left, and nor does whether a hint counts.
  claim every method {
    if old @film is not none { @plan == old @plan and @is_hinted == old @is_hinted }
  }
  // A hint counts until the car is next empty, and no longer. Another tab may have emptied it, so
  // catch_up can end a hint, through show.
  claim if @is_hinted { @plan.has_anyone_sat() }
  claim every method except [catch_up, show] {
    if old @is_hinted and @plan.has_anyone_sat() { @is_hinted }
  }
  // Only a link brings the warning of a hint. It stays while it's true, unless it's dismissed.
  claim every method except [receive] { old @warns_of_hint or not @warns_of_hint }
  claim if @warns_of_hint { @is_hinted }
  claim every method except [dismiss_warning] {
    if old @warns_of_hint and @is_hinted { @warns_of_hint }
  }

pub fn Attempt.new(train: Train, saved: Work) -> Attempt {
  claim result.train == train
  claim every earlier: Plan {
    if is_same_puzzle(earlier, result.plan) and earlier.seats() == saved.seats {
      result.plan == earlier
    }
  }

  claim result.is_hinted == (saved.is_hinted and result.plan.has_anyone_sat())

  timetable = Timetable(train)
  var attempt = Attempt { train, plan: timetable.blank(), timetable }
  attempt.show(attempt.plan.with_seats(saved.seats), saved.is_hinted)
  attempt
}

pub fn Attempt.work(self) -> Work { Work { seats: @plan.seats(), is_hinted: @is_hinted } }

pub fn Attempt.code(self) -> Text {
  link.write(@train, Seating { plan: @plan, is_hinted: @is_hinted })
}

pub fn Attempt.wishes(self) -> List<Wish> { @timetable.wishes }

// Returns false, and changes nothing, if the seat is refused or the train has left.
pub fn Attempt.seat(edit self, who: Size, seat: Seat) -> Bool {
  require who < @plan.passengers.size
  claim result == (old @film is none and (old @plan).refusal(who, seat) is none)
  claim if result { is_moved(old @plan, @plan, who, seat) } else { @plan == old @plan }
  claim @is_hinted == old @is_hinted

  var changed = copy @plan
  has_sat = @film is none and changed.seat(who, seat)
  @adopt(changed)
  has_sat
}

pub fn Attempt.unseat(edit self, who: Size) {
  require who < @plan.passengers.size
  claim if @film is none { is_moved(old @plan, @plan, who, none) }
  claim if @is_hinted { old @is_hinted }

  var changed = copy @plan
  changed.unseat(who)
  @adopt(changed)
}

pub fn Attempt.clear(edit self) {
  claim if @film is none { not @is_hinted }

  @adopt(@timetable.blank())
}

// Returns whoever has been shown to a seat.
pub fn Attempt.take_hint(edit self) -> Size? {
  claim (result is none) == is_a_solution(old @plan)
  claim @is_hinted == (old @is_hinted or result is not none)
  claim if result is some(who) {
    @last_hint is some(given)
      and given.who == who
      and given.plan == @plan
      and is_truthful(given, old @plan)
  } else {
    @plan == old @plan
  }

  // Nobody is moved if the seats so far are part of the timetable's solution, or of the one that
  // the last hint was heading for.
  claim if leads_to(old @plan, @timetable.solution)
      or (old @last_hint is some(last) and leads_to(old @plan, last.goal)) {
    every who, was in old @plan.passengers { was.seat is none or @plan.passengers[who] == was }
  }

  // Nor is anybody moved out of seats that can work, unless the hint owns that it isn't sure.
  claim if can_work(old @plan) and @last_hint?.is_sure == true {
    every who, was in old @plan.passengers { was.seat is none or @plan.passengers[who] == was }
  }

  // If every wish could be granted, it still can be, unless the hint owns that it isn't sure.
  claim if can_grant(old @plan, @wishes()) and @last_hint?.prospect != :unsure {
    can_grant(@plan, @wishes())
  }

  // A wish is only given up for lost if it was, and still is unless somebody has been moved.
  claim if result is not none and @last_hint is some(told) and told.prospect == :lost {
    not can_grant(old @plan, @wishes()) and (told.was_seated or not can_grant(@plan, @wishes()))
  }

  given = try hint.next(@plan, @known_solution(), @timetable.wishes)

  // A hint always gives someone a new seat, so it's a step, and the car isn't empty after it.
  prove @film is none
  prove given.plan.passengers[given.who].seat is not none
  prove given.plan.has_anyone_sat() and given.plan != @plan
  @adopt(given.plan, is_hinted: true)
  @last_hint = given
  given.who
}

// Hints keep to one goal, unless the timetable's own solution suits the seats or the wishes better.
fn Attempt.known_solution(self) -> Plan {
  last = @last_hint else return @timetable.solution
  is_as_good = leads_to(@plan, last.goal) and grants_all(last.goal, @timetable.wishes)
  is_back = leads_to(@plan, @timetable.solution) and not is_as_good
  if is_back { @timetable.solution } else { last.goal }
}

// Takes a link's seats as one step, unless they'd replace the player's own without agreement.
// `agreed_to` is the question that they've said yes to, if there has been one.
pub fn Attempt.receive(edit self, code: Str, agreed_to: Question? = none) -> Reception {
  claim (result == :unreadable) == (link.read(@train, old @plan, code) is none)

  // The player's seats are never replaced unless they agree, nor by a link that can't be read.
  claim if (old @plan.has_anyone_sat() and agreed_to is none) or result != :seated {
    identical(self, old self)
  }

  // A link never makes a hint count without a warning, here or in the question about the player's
  // seats. One that makes no hint count brings no warning.
  claim if @is_hinted and not old @is_hinted {
    @warns_of_hint or (agreed_to == :about_seats_and_hint and old @plan.has_anyone_sat())
  } else {
    old @warns_of_hint or not @warns_of_hint
  }

  // A link from any attempt at this train gives exactly its seats, and they're asked about only if
  // they'd replace others. A hint counts with them just if it did there or here.
  claim every sender: Attempt {
    if sender.code() returns sent and sent == code and sender.train == @train and @film is none {
      if old @plan == sender.plan {
        result == :seated and identical(self, old self)
      } else if agreed_to is not none or not old @plan.has_anyone_sat() {
        result == :seated
          and @plan == sender.plan
          and @is_hinted == (sender.is_hinted or (old @is_hinted and @plan.has_anyone_sat()))
      } else {
        result is :must_ask(_)
      }
    }
  }

  shared = link.read(@train, @plan, code) else return :unreadable

  // Stating the round trip here keeps the proof quick.
  prove every sender: Attempt {
    if sender.code() returns sent and sent == code and sender.train == @train {
      shared.plan == sender.plan and shared.is_hinted == sender.is_hinted
    }
  }

  (had_seats, had_hint) = (@plan.has_anyone_sat(), @is_hinted)
  if had_seats and shared.plan != @plan and agreed_to is none {
    return :must_ask(
      if shared.is_hinted and not had_hint { :about_seats_and_hint } else { :about_seats }
    )
  }

  @adopt(shared.plan, is_hinted: shared.is_hinted)

  // A new hint brings the warning, unless the question told of it. A car that another tab has
  // emptied since the question gets the warning too, as any empty car does.
  if @is_hinted and not had_hint and not (had_seats and agreed_to == :about_seats_and_hint) {
    @warns_of_hint = true
  }

  :seated
}

pub fn Attempt.dismiss_warning(edit self) { @warns_of_hint = false }

// Each new step comes through here. A hint that counted already goes on counting.
fn Attempt.adopt(edit self, take changed: Plan, is_hinted: Bool = false) {
  proved require is_same_puzzle(changed, @plan)
  claim if @film is none { @plan == old changed }
  claim if is_hinted and @film is none and old changed != old @plan {
    @is_hinted == (old changed).has_anyone_sat()
  }

  if @film is not none or changed == @plan { return }
  @history.record(@work())
  @show(changed, @is_hinted or is_hinted)
}

// Every change of seats ends here. An empty car ends any hint, and so its warning too.
fn Attempt.show(edit self, take plan: Plan, is_hinted: Bool) {
  proved require is_same_puzzle(plan, @plan) and @film is none
  claim @plan == old plan and @is_hinted == (is_hinted and @plan.has_anyone_sat())

  @is_hinted = is_hinted and plan.has_anyone_sat()
  @warns_of_hint = @warns_of_hint and @is_hinted
  @plan = plan
}

pub fn Attempt.undo(edit self) { @retrace(History.undo) }

pub fn Attempt.redo(edit self) { @retrace(History.redo) }

// Any hint that counted already goes on counting, as does one that comes back with the seats.
fn Attempt.retrace(edit self, step: fn(edit History<Work>, edit Work) -> Bool) {
  var work = @work()
  if @film is none and step(edit @history, edit work) {
    @show(@timetable.blank().with_seats(work.seats), @is_hinted or work.is_hinted)
  }
}

// Takes up the work that another tab has saved. The history goes, or Undo would erase that work.
pub fn Attempt.catch_up(edit self, saved: Work) {
  claim every theirs: Plan {
    if @film is none and is_same_puzzle(theirs, @plan) and theirs.seats() == saved.seats {
      @plan == theirs and @is_hinted == (saved.is_hinted and theirs.has_anyone_sat())
    }
  }

  // If nothing is saved, as when the browser's storage has been emptied, the work here stays.
  claim if saved.seats.is_empty() { @plan == old @plan and @is_hinted == old @is_hinted }

  if @film is not none or saved.seats.size != @plan.passengers.size { return }
  before = @work()
  @show(@plan.with_seats(saved.seats), saved.is_hinted)
  if @work() != before { @history.clear() }
}

// Returns false if the plan isn't solved.
pub fn Attempt.depart(edit self) -> Bool {
  claim result == is_a_solution(@plan) and result == (@film is not none)
  claim @plan == old @plan and @is_hinted == old @is_hinted

  @film = Film.of(@plan, @train.service.stops)
  @film is not none
}

// What the departure has earned. Until the train has left, that's nothing.
pub fn Attempt.earnings(self) -> Stars {
  claim (result >= 1) == (@film is not none and is_a_solution(@plan))
  claim (result >= 2) == (result >= 1 and not @is_hinted)
  claim (result == 3) == (result >= 2 and are_all(@timetable.wishes, :granted, @plan))

  if @film is none { 0 } else { stars.earned(@plan, @wishes(), @is_hinted) }
}

pub fn Attempt.return_to_planning(edit self) { @film = none }
