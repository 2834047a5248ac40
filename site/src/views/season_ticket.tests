import test_tabs { BrowserTab, css, open_tab }
import ../helpers/player { press_keys }
import ../helpers/record { old_draft, open_saved, record_of }
import ../rules/samples { first, plain_link }
import ../rules/timetable { Timetable }

with test_tabs

fn days_shown(tab: BrowserTab) -> Text { tab.texts(css(".entries td:first-child")).join(" ") }

fn total(tab: BrowserTab) -> Text { tab.texts(css(".total")).join("") }

test "it opens at the open day, and pages both ways, but not before day 1" {
  tab = open_tab("/?train=rush&day=37")
  tab.click("Day 37")
  expect days_shown(tab) == "31 32 33 34 35 36 37 38 39 40" and total(tab) == "0 stars in all"
  expect tab.name_of(css(".entries [aria-current]")) == "Rush Hour, day 37: not begun"
  tab.click("Later days")
  expect days_shown(tab) == "41 42 43 44 45 46 47 48 49 50"
  for _ in 0..4 { tab.click("Earlier days") }
  expect tab.is_disabled("Earlier days")
  press_keys(tab, "enter h")
  expect days_shown(tab) == "1 2 3 4 5 6 7 8 9 10"
  tab.press("escape")
  expect tab.address() == "/?train=rush&day=37" and tab.count(css(".ride.seated")) == 0
  tab.click("Day 37")
  expect days_shown(tab).starts_with("31 ")
}

test "it doesn't page past the last day that there could be" {
  tab = open_tab("/?train=dawn&day={Int.max_value()}")
  tab.click(css(".day"))
  expect tab.count(css(".entries a")) == 35 and tab.is_disabled("Later days")
}

test "a typed day opens on the same train, and anything else is refused in words" {
  tab = open_tab("/?train=rush&day=37")
  tab.click("Day 37")
  for typed in ["0", "-3", "2.5", "soon", "", "9223372036854775808"] {
    tab.type("Go to day", typed)
    expect tab.count(css("dialog [role=alert]")) == 0
    tab.click("Go")
    expect tab.is_visible("That isn't a day. Type a whole number, from 1 up.")
    expect tab.address() == "/?train=rush&day=37"
  }

  tab.type("Go to day", "365")
  tab.press("enter")
  expect tab.address() == "/?train=rush&day=365" and tab.count(css("dialog")) == 0
  expect tab.texts(css(".day")) == ["Day 365"]
}

test "a record from before there were stars opens whole, with one star and one puzzle begun" {
  early = Train { service: :early, day: 1 }
  two_seats = Timetable(early).solution.seats()[..2] + [none, none, none, none]
  drafts = [old_draft(first, Timetable(first).solution.seats()), old_draft(early, two_seats)]
  record = record_of(visited: [early, first], drafts: drafts, awards: [first], is_salvaged: false)
  tab = open_saved(record)
  expect tab.count(css(".ride.seated")) == 4 and tab.count(css(".toast")) == 0
  tab.click(css(".day"))
  expect tab.is_visible("Dawn Shuttle, day 1: 1 star") and tab.count(css(".entries .won")) == 1
  expect tab.texts(css(".entries a")).count(it => it == "Begun") == 1
  expect total(tab) == "1 star in all"
  tab.click("Early Bird, day 1: begun")
  expect tab.count(css("dialog")) == 0 and tab.count(css(".ride.seated")) == 2
}

test "the total takes in every page, and a cleared puzzle keeps its stars but isn't begun" {
  (near, far) = (Train { service: :rush, day: 2 }, Train { service: :dawn, day: 365 })
  tab = open_saved(record_of(awards: [far, near, far, near, far]), address: plain_link)
  press_keys(tab, "h h h h d")
  tab.click("Back to the plan")
  tab.click("Clear")
  tab.click("Next day")
  press_keys(tab, "h ctrl+z")
  tab.click("Day 2")
  expect total(tab) == "6 stars in all" and tab.is_visible("Rush Hour, day 2: 2 stars")
  expect tab.is_visible("Dawn Shuttle, day 1: 1 star")
  expect tab.is_visible("Dawn Shuttle, day 2: not begun")
}
