import random
import ../rules/grid { Cell, Facing }
import ../rules/passenger { Seat }
import ../rules/seats
import ../rules/species { Species }
import ../rules/service { Service, Train }
import ../rules/timetable { Timetable }

fn film_of(service: Service) -> Film {
  Film.of(Timetable(Train { service, day: 1 }).solution, service.stops) else panic("it's solved")
}

// A player seldom finds the generator's own solution, so this tries everyone in another seat.
fn reseated_film(train: Train, seed: Int) -> Film {
  var plan = Timetable(train).solution, rng = random.new(seed)
  for who in 0..plan.passengers.size {
    plan.unseat(who)
    var open = seats.open_seats(plan, who)
    rng.shuffle(edit open)
    for seat in open {
      if seats.try_seat(edit plan, who, seat) { break }
    }
  }

  Film.of(plan, train.service.stops) else panic("everyone could at least sit where they were")
}

fn moments(film: Film) -> List<F64> {
  List.filled_by((film.length() * 20.0).to_int_clamped(0, 9999) + 1, i => F64(i) / 20.0)
}

test "an unfinished plan has no film" {
  expect Film.of(Timetable(Train { service: :dawn, day: 1 }).blank(), 3) is none
}

test "passengers walk only through open doors at their own stops, and otherwise sit still" {
  check_doors(film_of(each(Service.all)))
}

fn check_doors(film: Film) {
  for time in moments(film) {
    for who, passenger in film.plan.passengers {
      actor = film.actor(who, time)
      at = film.progress(time)
      match actor.doing {
        :waiting => expect at <= F64(passenger.ride.boards)
        :boarding => expect at == F64(passenger.ride.boards) and film.doors_open(time) > 0.999
        :riding => expect some(actor.pose) == passenger.seat.map(layout.seated)
        :leaving => expect at == F64(passenger.ride.leaves) and film.doors_open(time) > 0.999
        :arrived => expect at >= F64(passenger.ride.leaves)
      }
    }

    if film.since_departure(time) > 0.0 { expect film.doors_open(time) == 0.0 }
  }

  for who in 0..film.plan.passengers.size {
    expect film.actor(who, film.length()).doing == :arrived
  }
}

test "nobody walks through a fern, or through anyone who's seated" {
  check_aisle(film_of(each(Service.all)))
}

fn check_aisle(film: Film) {
  for time in moments(film) {
    actors = List.filled_by(
      film.plan.passengers.size,
      who => (film.plan.passengers[who], film.actor(who, time)),
    )
    taken =
      actors.filter(it => it.1.doing == :riding).flat_map(it => it.0.cells()) + film.plan.car.ferns
    for (passenger, actor) in actors {
      if actor.mood != :walking or actor.pose.scale > layout.waiting_scale { continue }
      middle = layout.middle_of_body(passenger.species, :east).rotated(actor.pose.degrees)
      expect not taken.has(actor.pose.at.plus(middle.times(actor.pose.scale)).cell())
    }
  }
}

test "on any day, in any solution, everyone walks like that and settles just once" (
  train: Train,
  seed: Int,
) {
  set_time_limit(120s)
  film = reseated_film(train, seed)
  check_doors(film)
  check_aisle(film)
  for who, passenger in film.plan.passengers {
    var stages = List<Doing>()
    for time in moments(film) {
      doing = film.actor(who, time).doing
      if stages.last() != doing { stages.push(doing) }
      if F64(passenger.ride.boards) < film.progress(time) < F64(passenger.ride.leaves) {
        expect doing == :riding
      }
    }

    expect stages == [Doing.waiting, :boarding, :riding, :leaving, :arrived]
  }
}

test "a seated pose draws each part of a shape on the cell that the rules give it" {
  (species, facing) = (each(Species.all), each(Facing.all))
  seat = Seat { pivot: Cell { x: 3, y: 2 }, facing }
  pose = layout.seated(seat)
  drawn = species.shape().map(part => {
    pose.at.plus(point.middle_of(part).rotated(pose.degrees).times(pose.scale)).cell()
  })

  expect drawn == seat.cells(species)
}

test "every journey has newspapers and yawns" {
  film = film_of(each(Service.all))
  moods = moments(film)
    .flat_map(time => List.filled_by(film.plan.passengers.size, who => film.actor(who, time).mood))
  expect moods.has(:reading) and moods.has(:yawning)
}
