// The address names the train, so a link shares a puzzle and Back returns to the one before.
import browser
import router
import ../rules/service { Day, Service, Train }

pub live train = read_address()

// The code for a shared link's seats. With a name of one letter, a link that's cut short anywhere
// after the & still has it.
pub live code = router.query("s")

fn read_address() -> Train? {
  service = try Service.from_name(try router.query("train"))
  day = (router.query("day") else "1").to_int() else 1
  Train { service, day: Day.of(day) else 1 }
}

pub fn of(wanted: Train) -> Href { "?train={wanted.service.name}&day={wanted.day}" }

// The whole of a link to these seats, wherever the page is served.
pub fn to_share(train: Train, code: Str) -> Text {
  "{window.origin}{router.url.cut('?').0}{of(train)}&s={code}"
}
