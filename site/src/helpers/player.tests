// What the page tests do with their hands and eyes.
import test_tabs { BrowserTab, css, wait }
import ../rules/passenger { Seat }
import ../rules/service { Train }
import ../rules/species { Species }
import ../rules/timetable { Timetable }
import ./record { old_draft, open_saved, record_of }

pub fn point_at_cell(tab: BrowserTab, x: Int, y: Int) {
  tab.point_at(css("#scene"), F64(x * 100), F64(y * 100))
}

pub fn point_at_slot(tab: BrowserTab, who: Int) {
  tab.point_at(css("#scene"), F64(who * 150 - 25), 390.0)
}

pub fn tap_cell(tab: BrowserTab, x: Int, y: Int) {
  point_at_cell(tab, x, y)
  tab.pointer_down()
  tab.pointer_up()
}

pub fn tap_slot(tab: BrowserTab, who: Int) {
  point_at_slot(tab, who)
  tab.pointer_down()
  tab.pointer_up()
}

pub fn press_keys(tab: BrowserTab, keys: Str) {
  for key in keys.words() { tab.press(key) }
}

pub fn presence(tab: BrowserTab, species: Str) -> Text? {
  tab.attribute(css(".figure.coat-{species}"), "data-presence")
}

// The first and last cells of the box that a passenger fills on the screen, as "x,y to x,y".
pub fn drawn_at(tab: BrowserTab, species: Str) -> Text {
  wait(1s)
  floor = tab.bounding_box(css("#scene .floor"))
  body = tab.bounding_box(css(".figure.coat-{species} .footprint"))
  cell = floor.width / 5.0
  (x, y) = ((body.x - floor.x) / cell, (body.y - floor.y) / cell)
  [left, top, right, bottom] = [
    x,
    y,
    x + body.width / cell - 1.0,
    y + body.height / cell - 1.0,
  ].map(it => it.round().to_int_clamped(-99, 99)) else panic("a box has four sides")
  "{left},{top} to {right},{bottom}"
}

pub fn ride(who: Int) -> Text { css(".rides li:nth-child({who + 1}) .ride") }

// What a screen reader is told of each passenger: where it rides, and then where it is.
pub fn rides(tab: BrowserTab) -> List<Text> {
  List.filled_by(tab.count(css(".ride")), who => tab.name_of(ride(who)))
}

pub fn whereabouts(tab: BrowserTab) -> List<Text> { rides(tab).map(it => second_sentence(it)) }

pub fn whereabouts_of(tab: BrowserTab, name: Str) -> Text {
  second_sentence(tab.name_of(css(".ride", showing: name)))
}

fn second_sentence(label: Str) -> Text { label.cut_text(". ").1 else panic("it has two sentences") }

// The names of those who have a seat.
pub fn seated(tab: BrowserTab) -> List<Text> { tab.texts(css(".ride.seated")) }

// The address of a link that the page has given out.
pub fn on_this_site(link: Str?) -> Text {
  link?.strip_prefix("https://page.test") else panic("there's a whole link to this site")
}

pub fn notice(tab: BrowserTab) -> Text { tab.texts(css(".notice p")).join("") }

// The stars that are drawn in one part of the page, as in "3 stars".
pub fn stars_in(tab: BrowserTab, place: Str) -> Text {
  label = tab.name_of(css("{place} .rating"))
  expect label.starts_with("{tab.count(css("{place} .won"))} star")
  label
}

// This leaves the button down.
pub fn drag_from_slot(tab: BrowserTab, who: Int, x: F64, y: F64) {
  point_at_slot(tab, who)
  tab.pointer_down()
  tab.point_at(css("#scene"), x, y)
}

// Seats a waiting passenger with the keys: it comes in by the door, goes to the top left, and on
// from there.
pub fn seat_by_hand(tab: BrowserTab, who: Int, species: Species, seat: Seat) {
  tab.click(ride(who))
  cells = seat.cells(species)
  (left, top) = (cells.map(it => it.x).min() else 0, cells.map(it => it.y).min() else 0)
  press_keys(tab, "r ".repeat(Int(seat.facing)) + "up ".repeat(4) + "left ".repeat(5))
  press_keys(tab, "right ".repeat(left) + "down ".repeat(top) + "escape")
}

// Gives each passenger who's waiting its seat from this list.
pub fn finish_by_hand(tab: BrowserTab, train: Train, seats: [Seat?]) {
  for who, passenger in Timetable(train).solution.passengers {
    seat = seats[who] else continue
    if tab.count(css(".rides li:nth-child({who + 1}) .seated")) == 0 {
      seat_by_hand(tab, who, passenger.species, seat)
    }
  }
}

pub fn open_seated(train: Train, seats: [Seat?]) -> BrowserTab {
  record = record_of(drafts: [old_draft(train, seats)])
  tab = open_saved(record, address: "/?train={train.service.name}&day={train.day}")
  expect tab.count(css(".ride.seated")) == seats.count(it => it is not none)
  tab
}

// Opens a train on which just one commuter has sat down.
pub fn open_with(train: Train, species: Species, seat: Seat) -> BrowserTab {
  passengers = Timetable(train).solution.passengers
  expect passengers.any(it => it.species == species)
  open_seated(train, passengers.map(it => if it.species == species { some(seat) } else { none }))
}
