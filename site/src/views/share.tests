import test_tabs { BrowserTab, css, open_tab, wait }
import ../helpers/player {
  finish_by_hand, notice, on_this_site, point_at_cell, point_at_slot, presence, press_keys,
  stars_in, whereabouts,
}
import ../helpers/screen { holds, open_on_screen, window_of }
import ../rules/samples { first, link_to_the_pair, seat_at, the_pair }
import ../rules/service { Service, Train }
import ../rules/timetable { Timetable }
import ../state/sharing { Copier }

with test_tabs

const confirmation = "Copied a link to these seats."

fn share(tab: BrowserTab) -> Text {
  tab.click("Share")
  on_this_site(tab.copied())
}

test "Share is ready once anyone is seated, and copies a link by its button or its key" {
  tab = open_tab("/?train=dawn&day=1")
  tab.press("s")
  expect tab.is_disabled("Share") and tab.copied() is none and not tab.is_visible(confirmation)
  finish_by_hand(tab, first, the_pair)
  if each(false, true) { tab.click("Share") } else { tab.press("s") }
  expect on_this_site(tab.copied()) == link_to_the_pair and tab.is_visible(confirmation)
  expect tab.address() == "/?train=dawn&day=1" and tab.count(css("dialog")) == 0
  expect whereabouts(open_tab(link_to_the_pair, browser: "friend")) == whereabouts(tab)
  tab.click("How to play")
  expect tab.has_text(css(".shortcuts"), "Share these seats")
}

test "the link has nothing else from the address" {
  tab = open_tab("/?day=1&from=a?b&train=dawn#top")
  finish_by_hand(tab, first, the_pair)
  expect share(tab) == link_to_the_pair
}

test "whoever is held over a refused seat is shared as it was before, and stays held" {
  tab = open_tab("/")
  finish_by_hand(tab, first, the_pair)
  before = whereabouts(tab)
  (species, name) = each(("parasaurolophus", "Percy"), ("velociraptor", "Val"))
  if name == "Percy" { point_at_slot(tab, 2) } else { point_at_cell(tab, 0, 2) }
  tab.pointer_down()
  point_at_cell(tab, 3, 1)
  tab.pointer_up()
  expect notice(tab).starts_with("{name} would be sitting on Terry")
  expect share(tab) == link_to_the_pair and presence(tab, species) == "lifted"
  tab.visit(link_to_the_pair)
  expect whereabouts(tab) == before and tab.count(css("dialog")) == 0 and tab.is_disabled("Undo")
}

test "a link gives a seat that's boxed in all the same" {
  tab = open_tab("/")
  finish_by_hand(tab, first, [none, none, none, seat_at(2, 2)])
  friend = open_tab(share(tab), browser: "friend")
  expect whereabouts(friend)[3] == "Seated at column 3, row 3, facing east."
  expect notice(friend).ends_with("Hank is in the doorway.")
}

test "a journey can be shared, and its link opens the plan" {
  tab = open_tab("/")
  finish_by_hand(tab, first, Timetable(first).solution.seats())
  tab.click("Depart")
  if each(false, true) { tab.click("Share") } else { tab.press("s") }
  expect tab.is_visible("Pause")
  friend = open_tab(on_this_site(tab.copied()), browser: "friend")
  expect whereabouts(friend) == whereabouts(tab) and friend.is_enabled("Depart")
  expect stars_in(friend, ".forecast") == "3 stars"
  expect friend.count(css(".masthead .rating")) == 0
}

test "a link doesn't turn a hinted solution into three stars, here or in another browser" {
  tab = open_tab("/")
  press_keys(tab, "h h h h")
  link = share(tab)
  tab.click("Clear")
  opener = open_tab(link, browser: each("tab", "friend"))
  opener.reload()
  opener.click("Depart")
  expect stars_in(opener, ".day") == "1 star"
}

test "every train's full car fits in 60 more characters, even on the last day" {
  set_time_limit(120s)
  service = each(Service.all)
  plain = "/?train={service.name}&day={Int.max_value()}"
  tab = open_tab(plain)
  press_keys(tab, "h ".repeat(service.commuters))
  link = share(tab)
  expect link.size <= plain.size + 60 and tab.is_enabled("Depart")
  expect whereabouts(open_tab(link, browser: "friend")) == whereabouts(tab)
}

const express = "/?train=express&day=37"
const phones = [(390, 800), (667, 375)]

// Seats eleven on the Express, and touches Share.
fn share_on_a_phone(size: (Int, Int)) -> BrowserTab {
  train = Train { service: :express, day: 37 }
  var seats = Timetable(train).solution.seats()
  seats[4] = none
  tab = open_on_screen(express)
  finish_by_hand(tab, train, seats)
  tab.resize(size.0, size.1)
  button = tab.bounding_box("Share")
  expect holds(window_of(size), button) and button.width >= 28.0 and button.height >= 28.0
  tab.tap("Share")
  wait(1s)
  tab
}

fn expect_all_eleven(tab: BrowserTab, link: Str) {
  friend = open_tab(link, browser: "friend")
  expect link.size <= express.size + 60 and friend.is_visible("11 of 12 seated")
  expect whereabouts(friend) == whereabouts(tab)
}

test "on a phone, a touch shares the Express's eleven seats" {
  set_time_limit(120s)
  tab = share_on_a_phone(each(phones))
  expect tab.is_visible(confirmation)
  expect_all_eleven(tab, on_this_site(tab.copied()))
}

type Refuser {}

Refuser is Copier {
  fn write(self, _text: Str) -> Copier.write { :refused }
}

test "if the browser won't copy, the whole link is shown" with Copier = Refuser {} {
  set_time_limit(120s)
  size = each(phones)
  tab = share_on_a_phone(size)
  expect not tab.is_visible(confirmation) and tab.is_focused("Link")
  expect holds(window_of(size), tab.bounding_box("Link"))
  expect not tab.overflows_horizontally("Link")
  link = on_this_site(tab.value("Link"))
  tab.tap("Close")
  expect tab.count(css("dialog")) == 0
  expect_all_eleven(tab, link)
}
