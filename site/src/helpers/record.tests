// The record that the browser saves. Its text is spelled out here, apart from the code that saves
// it, so a change to the format fails the tests.
import json
import test_tabs { BrowserTab, open_blank_tab }
import ../rules/passenger { Seat }
import ../rules/service { Train }

const key = "dinosaur-commute"

pub fn record_in(tab: BrowserTab) -> Text { tab.stored(:local, key) else panic("there's a record") }

// The page takes this for another tab's save, unless it isn't heard, as by a tab that's asleep.
pub fn set_record(tab: BrowserTab, record: Str?, is_heard: Bool = true) {
  tab.store(:local, key, record, is_heard: is_heard)
}

pub fn alter_record(tab: BrowserTab, from: Str, to: Str, is_heard: Bool = true) {
  record = record_in(tab)
  expect record.contains(from)
  set_record(tab, record.replace(from, to), is_heard: is_heard)
}

pub fn open_saved(record: Str, address: Str = "/") -> BrowserTab {
  tab = open_blank_tab()
  set_record(tab, record)
  tab.visit(address)
  tab
}

// `awards` has a train once for each of its stars.
pub fn record_of(
  visited: [Train] = [],
  drafts: [Text] = [],
  awards: [Train] = [],
  is_salvaged: Bool? = none,
) -> Text {
  record_of_entries(visited.map(entry_of), drafts, awards.map(entry_of), is_salvaged: is_salvaged)
}

// These entries needn't be sound. A list that has none is left out.
pub fn record_of_entries(
  visited: [Text],
  drafts: [Text],
  awards: [Text],
  is_salvaged: Bool? = none,
) -> Text {
  var members = List<Text>()
  for (name, entries) in [("visited", visited), ("drafts", drafts), ("finished", awards)] {
    if not entries.is_empty() { members.push("\"{name}\":[{entries.join(",")}]") }
  }

  if is_salvaged is some(flag) { members.push("\"is_salvaged\":{flag}") }
  "\{{members.join(",")}}"
}

pub fn entry_of(train: Train) -> Text {
  json.fill(`{"service":?,"day":?}`, train.service.name, train.day)
}

// A train's seats as they were saved before there were stars, with nothing about hints.
pub fn old_draft(train: Train, seats: [Seat?]) -> Text {
  "\{\"train\":{entry_of(train)},\"seats\":[{seats.map(seat_entry).join(",")}]}"
}

fn seat_entry(seat: Seat?) -> Text {
  some(Seat { pivot, facing }) = seat else return "null"
  json.fill(`{"pivot":{"x":?,"y":?},"facing":?}`, pivot.x, pivot.y, facing.name)
}
