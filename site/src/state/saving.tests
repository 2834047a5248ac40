// What one tab saves, and gets back. diary.tests has damaged records, and tabs.tests several tabs.
import test_tabs { css, open_blank_tab, open_tab }
import ../helpers/player { open_seated, press_keys, seated, stars_in }
import ../helpers/record { alter_record, old_draft, open_saved, record_in, record_of, set_record }
import ../rules/grid { Facing }
import ../rules/samples { first, link_to_a_solution, link_to_the_pair, plain_link, seat_at }
import ../rules/service { Train }

with test_tabs

test "each train keeps its own work, but Undo doesn't reach back to another's" {
  tab = open_tab("/")
  press_keys(tab, "h h ctrl+z ]")
  tab.click("Next day")
  expect seated(tab).is_empty() and tab.is_disabled("Undo")
  press_keys(tab, "h h h")
  tab.visit("/")
  expect tab.address() == "/?train=dawn&day=2" and seated(tab).size == 3
  tab.click("Previous day")
  expect seated(tab) == ["Percy"]
}

test "what's redone is saved" {
  tab = open_tab("/")
  press_keys(tab, "h ctrl+z ctrl+shift+z")
  tab.reload()
  expect seated(tab) == ["Percy"]
}

const three_star_record = `{"visited":[{"service":"dawn","day":1}],`
  + `"drafts":[{"train":{"service":"dawn","day":1},"seats":[`
  + `{"pivot":{"x":4,"y":1},"facing":"west"},{"pivot":{"x":0,"y":2},"facing":"east"},`
  + `{"pivot":{"x":1,"y":0},"facing":"west"},{"pivot":{"x":3,"y":1},"facing":"south"}`
  + `],"is_hinted":false}],`
  + `"finished":[{"service":"dawn","day":1},{"service":"dawn","day":1},{"service":"dawn","day":1}],`
  + `"is_salvaged":false}`

test "a departure is saved as exactly this text, which another browser can read" {
  tab = open_tab(link_to_a_solution, browser: "elsewhere")
  tab.click("Depart")
  expect record_in(tab) == three_star_record
  other = open_saved(three_star_record)
  expect other.address() == plain_link and stars_in(other, ".day") == "3 stars"
  expect stars_in(other, ".forecast") == "3 stars" and other.count(css(".toast")) == 0
}

// This pins a puzzle too, in the page's JavaScript.
test "a solution that the first version of the page saved is still a solution" {
  seats = [
    (2, 1, Facing.north), (0, 3, :east), (5, 1, :east), (7, 2, :north), (2, 2, :east),
    (2, 0, :west), (5, 1, :north), (4, 2, :south), (3, 3, :north), (7, 2, :north),
    (0, 2, :east), (1, 1, :north),
  ].map(((x, y, facing)) => some(seat_at(x, y, facing: facing)))
  tab = open_seated(Train { service: :express, day: 1 }, seats)
  expect seated(tab).size == 12 and tab.is_enabled("Depart")
}

test "saved seats that break the rules aren't restored" {
  (middle, far_away) = (seat_at(1, 1), seat_at(Int.max_value(), 1))
  tab = open_saved(record_of(drafts: [old_draft(first, [middle, middle, far_away, middle])]))
  expect seated(tab) == ["Terry", "Hank"]
}

test "a saved seat that doesn't fit is dropped with no message" {
  tab = open_tab(link_to_a_solution)
  alter_record(tab, `"x":4`, `"x":99`)
  tab.reload()
  expect seated(tab) == ["Val", "Percy", "Hank"] and tab.count(css(".toast")) == 0
}

test "so are all of a train's seats, if their list is the wrong length" {
  tab = open_tab(link_to_the_pair)
  alter_record(tab, "null,null", "null")
  tab.reload()
  expect seated(tab).is_empty() and tab.count(css(".toast")) == 0
}

test "the work on the screen stays when the browser's storage is emptied" {
  tab = open_tab("/")
  press_keys(tab, "h h")
  set_record(tab, none)
  tab.press("h")
  tab.reload()
  expect seated(tab).size == 3
}

test "the puzzle can be played when nothing can be saved" {
  tab = open_blank_tab()
  tab.set_storage_full(true)
  tab.visit("/")
  press_keys(tab, "h h h h d")
  expect tab.is_visible("Pause")
  tab.click("Next day")
  tab.click("Previous day")
  expect seated(tab).size == 4
}
