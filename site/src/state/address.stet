// The address names the train, so a link shares a puzzle and Back returns to the one before.
import router
import ../rules/service { Day, Service, Train }

pub live train = read_address()

fn read_address() -> Train? {
  service = try Service.from_name(try router.query("train"))
  day = (router.query("day") else "1").to_int() else 1
  Train { service, day: Day.of(day) else 1 }
}

pub fn of(wanted: Train) -> Href { "?train={wanted.service.name}&day={wanted.day}" }
