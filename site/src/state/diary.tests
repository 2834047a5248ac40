// Records that can't be read whole.
import random { Rng }
import test_tabs { css, open_tab, wait }
import ../helpers/player { press_keys, seated }
import ../helpers/record { alter_record, entry_of, old_draft, open_saved, record_of_entries }
import ../rules/timetable { Timetable }

const trains: List<Train> =
  [Service.dawn, :early, :stopping].map(service => Train { service, day: 2 })

const names: List<Text> = trains.map(entry_of)

const drafts: List<Text> = trains.map(train => old_draft(train, Timetable(train).solution.seats()))

// Some of these leave the record as JSON, and some don't.
const junk: List<Text> = ["", "x", "é", `"`, "\{", "}", "[", "]", ",", "null", `"day":0,`]

// The record of a player who has a star on each of these trains, with one train's entries spoiled.
fn record_with(spoiled: Int, spoil: fn(Str) -> Text) -> Text {
  lists = [names, drafts, names].map(entries => {
    List.filled_by(entries.size, i => if i == spoiled { spoil(entries[i]) } else { entries[i] })
  })

  record_of_entries(lists[0], lists[1], lists[2])
}

fn splice(entry: Str, at: Int, length: Int, piece: Str) -> Text {
  "{entry[..at]}{piece}{entry[min(entry.size, at + length)..]}"
}

fn spoil_at_random(entry: Str, edit rng: Rng) -> Text {
  splice(entry, rng.below(entry.size), rng.below(8), junk[rng.below(junk.size)])
}

test "however one train's entries are spoiled, the others keep their days, seats and stars"
    with test_tabs {
  set_time_limit(120s)
  var rng = random.new(each(0..8))
  spoiled = rng.below(trains.size)
  record = record_with(spoiled, entry => spoil_at_random(entry, edit rng))
  tab = open_saved(record, address: "/?train=dawn&day=2")
  tab.click(css(".departures a", showing: "Rush Hour"))
  tab.press("h")
  tab.reload()
  for i, train in trains {
    if i == spoiled { continue }
    tab.click(css(".departures a", showing: train.service.title))
    expect tab.texts(css(".day")) == ["Day 2"] and tab.count(css(".day .best")) == 1
    expect tab.count(css(".ride.seated")) == train.service.commuters
  }
}

test "that's so for each piece of junk in each place" {
  set_time_limit(120s)
  (spoiled, piece) = (each(0..trains.size), each(junk))
  sound = read(record_with(spoiled, entry => entry)) else panic("any text is read")
  expect sound.drafts.size == 3 and not sound.is_salvaged
  others = trains.filter(it => it != trains[spoiled])
  for at in 0..drafts[spoiled].size {
    diary = read(record_with(spoiled, entry => splice(entry, at % entry.size, 1, piece)))
      else panic("any text is read")
    expect diary.visited.filter(it => it.service != trains[spoiled].service) == others
    expect diary.awards.filter(it => it.service != trains[spoiled].service) == others
    expect sound.drafts.all(it => it.train == trains[spoiled] or diary.drafts.has(it))
    if diary.drafts.size < 3 { expect diary.is_salvaged }
  }
}

test "a record that's cut short keeps what came before the cut" {
  record = record_with(0, entry => entry)
  diary = read(record.first_bytes(record.size - 5)) else panic("any text is read")
  expect diary.drafts.size == 3 and diary.awards == trains[..2] and diary.is_salvaged
}

test "another version's lists aren't taken for this one's" {
  diary = read(`{"finished":[{"service":"night","day":1}],"starred":[{"service":"dawn","day":1}]}`)
  expect diary == Diary { is_salvaged: true }
}

test "of two tabs, only the one that saves over the damage mentions it" with test_tabs {
  (tab, other) = (open_tab("/"), open_tab("/"))
  tab.press("h")
  alter_record(tab, `"finished":[`, `"finished":[7`)
  tab.press("h")
  other.press("h")
  expect tab.count(css(".toast")) == 1 and other.count(css(".toast")) == 0
  expect tab.count(css(".ride.seated")) == 3
}

const apology = "Some saved work couldn't be read, and has been lost."

test "a train that this version doesn't know costs no other its work, and is mentioned once"
    with test_tabs {
  tab = open_tab("/")
  press_keys(tab, "h h h h d")
  wait(2s)
  tab.click("Next train")
  press_keys(tab, "h h")
  alter_record(tab, "early", "night", is_heard: each(false, true))
  tab.visit("/?train=dawn&day=1")
  expect seated(tab).size == 4 and tab.count(css(".departures a:first-child .best")) == 1
  expect tab.is_visible(apology)
  tab.click(css(".departures a", showing: "Rush Hour"))
  tab.press("h")
  tab.reload()
  expect seated(tab).size == 1 and not tab.is_visible(apology)
  tab.click(css(".departures a", showing: "Dawn Shuttle"))
  expect seated(tab).size == 4 and tab.count(css(".departures a:first-child .best")) == 1
  expect not tab.is_visible(apology)
}

test "a record that's all nonsense is mentioned, and saving starts afresh" with test_tabs {
  tab = open_saved(each("oops", "", "null", "[1]", `{"drafts":7}`))
  expect tab.address() == "/?train=dawn&day=1" and seated(tab).is_empty()
  expect tab.is_visible(apology)
  tab.press("h")
  tab.reload()
  expect seated(tab) == ["Percy"] and not tab.is_visible(apology)
}

test "nothing is said to be lost when nothing was saved" with test_tabs {
  expect not open_tab("/").is_visible(apology)
}
