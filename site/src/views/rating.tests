import test_tabs { BrowserTab, css, open_tab }
import ../helpers/player { finish_by_hand, notice, press_keys, stars_in }
import ../helpers/record { old_draft, open_saved, record_in, record_of, set_record }
import ../rules/passenger { Seat }
import ../rules/samples { first, misses_the_corner }
import ../rules/service { Train }
import ../rules/timetable { Timetable }

with test_tabs

// These grant every wish, and are where hints seat everyone from an empty car.
fn best_seats(train: Train) -> List<Seat?> { Timetable(train).solution.seats() }

// Returns the stars in the paper, which have to be those that were forecast.
fn depart(tab: BrowserTab) -> Text {
  forecast = stars_in(tab, ".forecast")
  tab.click("Depart")
  tab.click("Skip to the end")
  expect stars_in(tab, ".ending") == forecast
  forecast
}

fn review(tab: BrowserTab) -> Text { tab.texts(css(".review")).join("") }

test "the same seats earn one star by hints and three by hand, and the puzzle keeps its best" {
  set_time_limit(120s)
  train = Train { service: :express, day: 37 }
  tab = open_tab("/?train=express&day=37")
  expect tab.count(css(".rating")) == 0
  press_keys(tab, "h ".repeat(12))
  expect tab.count(css(".masthead .rating")) == 0
  expect depart(tab) == "1 star" and stars_in(tab, ".day") == "1 star"
  expect review(tab)
    == "Every wish was granted. One star. For two, clear the car and take no hint. For three, grant every wish too."

  tab.click("Back to the plan")
  tab.click("Clear")
  finish_by_hand(tab, train, best_seats(train))
  expect depart(tab) == "3 stars"
  expect review(tab) == "Every wish was granted. Three stars, and there are no more to earn."

  tab.click("Back to the plan")
  tab.click("Clear")
  press_keys(tab, "h ".repeat(12))
  expect depart(tab) == "1 star"
  tab.reload()
  expect stars_in(tab, ".day") == "3 stars" and stars_in(tab, ".departures") == "3 stars"
}

test "a solution by hand that misses the wish earns two, and the paper names the wisher" {
  tab = open_tab("/")
  finish_by_hand(tab, first, misses_the_corner)
  expect depart(tab) == "2 stars"
  expect review(tab) == "Val's wish was missed. Two stars. For three, grant every wish."
  tab.click("Back to the plan")
  press_keys(tab, "n backspace h")
  expect notice(tab)
    .starts_with("The conductor shows Terry to a seat. Not every wish can be granted")
  expect depart(tab) == "1 star" and stars_in(tab, ".day") == "2 stars"
}

test "a hint that's undone still counts, after a reload and in a tab that was open all along" {
  (tab, other) = (open_tab("/"), open_tab("/"))
  finish_by_hand(tab, first, [best_seats(first)[0], none, none, none])
  press_keys(tab, "h ctrl+z")
  tab.reload()
  finisher = if each(false, true) { tab } else { other }
  expect finisher.count(css(".ride.seated")) == 1
  finish_by_hand(finisher, first, best_seats(first))
  expect depart(finisher) == "1 star" and review(finisher).starts_with("Every wish was granted.")
}

test "it counts in a tab that slept through it, and goes straight to Depart" {
  (tab, elsewhere) = (open_tab("/"), open_tab("/", browser: "elsewhere"))
  finish_by_hand(tab, first, best_seats(first))
  press_keys(elsewhere, "h h h h")
  set_record(tab, record_in(elsewhere), is_heard: false)
  expect stars_in(tab, ".forecast") == "3 stars"
  tab.click("Depart")
  expect stars_in(tab, ".day") == "1 star"
}

test "a hint in another tab doesn't change what a journey that's playing has earned" {
  (tab, other) = (open_tab("/"), open_tab("/"))
  finish_by_hand(tab, first, best_seats(first))
  expect depart(tab) == "3 stars"
  press_keys(other, "n backspace h")
  expect depart(other) == "1 star" and stars_in(other, ".day") == "3 stars"
  expect stars_in(tab, ".ending") == "3 stars"
  tab.click("Back to the plan")
  expect stars_in(tab, ".forecast") == "1 star"
}

test "undoing Clear brings the hints back" {
  tab = open_tab("/")
  press_keys(tab, "h h h h")
  tab.click("Clear")
  tab.click("Undo")
  expect depart(tab) == "1 star"
}

test "undoing a hint that leaves the car empty ends it, unless it's redone" {
  train = Train { service: :dawn, day: 2 }
  (keys, stars) = each(("h ctrl+z ctrl+shift+z", "1 star"), ("h ctrl+z", "3 stars"))
  tab = open_tab("/?train=dawn&day=2")
  press_keys(tab, keys)
  finish_by_hand(tab, train, best_seats(train))
  expect depart(tab) == stars
}

test "a puzzle solved before there were stars has one, and its seats count as hinted" {
  tab = open_saved(record_of(drafts: [old_draft(first, best_seats(first))], awards: [first]))
  expect stars_in(tab, ".day") == "1 star" and tab.count(css(".toast")) == 0
  expect depart(tab) == "1 star" and stars_in(tab, ".day") == "1 star"
}
