import ../rules/service { Service, Train }
import ../rules/timetable { Timetable }

fn film_of(service: Service) -> Film {
  Film.of(Timetable(Train { service, day: 1 }).solution, service.stops) else panic("it's solved")
}

fn moments(film: Film) -> List<F64> {
  List.filled_by((film.length() * 20.0).to_int_clamped(0, 9999) + 1, i => F64(i) / 20.0)
}

test "an unfinished plan has no film" {
  expect Film.of(Timetable(Train { service: :dawn, day: 1 }).blank(), 3) is none
}

test "passengers walk only through open doors at their own stops, and otherwise sit still" {
  film = film_of(each(Service.all))
  for time in moments(film) {
    for who, passenger in film.plan.passengers {
      actor = film.actor(who, time)
      at = film.progress(time)
      match actor.doing {
        :waiting => expect at <= F64(passenger.ride.boards)
        :boarding => expect at == F64(passenger.ride.boards) and film.doors_open(time) > 0.999
        :riding => expect some(actor.pose) == passenger.seat.map(layout.seated)
        :leaving => expect at == F64(passenger.ride.leaves) and film.doors_open(time) > 0.999
        :arrived => expect at >= F64(passenger.ride.leaves)
      }
    }

    if film.since_departure(time) > 0.0 { expect film.doors_open(time) == 0.0 }
  }

  for who in 0..film.plan.passengers.size {
    expect film.actor(who, film.length()).doing == :arrived
  }
}

test "nobody walks through a fern, or through anyone who's seated" {
  film = film_of(each(Service.all))
  for time in moments(film) {
    actors = List.filled_by(
      film.plan.passengers.size,
      who => (film.plan.passengers[who], film.actor(who, time)),
    )
    taken =
      actors.filter(it => it.1.doing == :riding).flat_map(it => it.0.cells()) + film.plan.car.ferns
    for (passenger, actor) in actors {
      if actor.mood != :walking or actor.pose.scale > layout.waiting_scale { continue }
      middle = layout.middle_of_body(passenger.species, :east).rotated(actor.pose.degrees)
      expect not taken.has(actor.pose.at.plus(middle.times(actor.pose.scale)).cell())
    }
  }
}

test "every journey has newspapers and yawns" {
  film = film_of(each(Service.all))
  moods = moments(film)
    .flat_map(time => List.filled_by(film.plan.passengers.size, who => film.actor(who, time).mood))
  expect moods.has(:reading) and moods.has(:yawning)
}
