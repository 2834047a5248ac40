import random { Rng }
import test_tabs { css, open_blank_tab }
import ../rules/timetable { Timetable }

const trains: List<Train> =
  [Service.dawn, :early, :stopping].map(service => Train { service, day: 2 })

const names: List<Text> = trains.map(train => json.encode(train))

const drafts: List<Text> =
  trains.map(train => json.fill(`{"train":?,"seats":?}`, train, Timetable(train).solution.seats()))

// Some of these leave the record as JSON, and some don't.
const junk: List<Text> = ["", "x", "é", `"`, "\{", "}", "[", "]", ",", "null", `"day":0,`]

// The record of a player who has finished these trains, with one train's entries spoiled.
fn record_with(spoiled: Int, spoil: fn(Str) -> Text) -> Text {
  lists = [names, drafts, names].map(entries => {
    List
      .filled_by(entries.size, i => if i == spoiled { spoil(entries[i]) } else { entries[i] })
      .join(",")
  })

  "\{\"visited\":[{lists[0]}],\"drafts\":[{lists[1]}],\"finished\":[{lists[2]}]}"
}

fn spoil_at_random(entry: Str, edit rng: Rng) -> Text {
  from = rng.below(entry.size)
  to = min(entry.size, from + rng.below(8))
  "{entry.first_bytes(from)}{junk[rng.below(junk.size)]}{entry.bytes[to..].utf8_lossy()}"
}

test "however one train's entries are spoiled, the others keep their days, seats and ticks" (
  seed: Int,
) with test_tabs {
  set_time_limit(120s)
  var rng = random.new(seed)
  spoiled = rng.below(trains.size)
  tab = open_blank_tab()
  tab.store(
    :local,
    "dinosaur-commute",
    record_with(spoiled, entry => spoil_at_random(entry, edit rng)),
  )
  tab.visit("/?train=dawn&day=2")
  tab.click(css(".departures a", showing: "Rush Hour"))
  tab.press("h")
  tab.reload()
  for i, train in trains {
    if i == spoiled { continue }
    tab.click(css(".departures a", showing: train.service.title))
    expect tab.texts(css(".day")) == ["Day 2"] and tab.count(css(".day .finished")) == 1
    expect tab.count(css(".ride.seated")) == train.service.commuters
  }
}
