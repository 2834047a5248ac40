import random
import test_tabs { BrowserTab, css, open_blank_tab, open_tab, wait }
import ./helpers/player { open_seated, press_keys, rides, seated }
import ./helpers/record { alter_record, old_draft, open_saved, record_in, record_of, set_record }
import ./rules/grid { Facing }
import ./rules/samples { first, seat_at }
import ./rules/service { Day, Service, Train }

with test_tabs

test "the first train's commuters wait on the platform with their tickets" {
  tab = open_tab("/")
  expect tab.texts(css(".ticket")) == ["Terry A→B", "Val A→B", "Percy A→C", "Hank B→C"]
  expect tab.count(css(".tile")) == 15 and tab.count(css(".door")) == 1
}

test "the address names the train, and gives a friend the same puzzle" {
  tab = open_tab("/")
  expect tab.address() == "/?train=dawn&day=1"
  tab.click(css(".departures a", showing: "Early Bird"))
  yesterday = tab.texts(css(".ticket"))
  tab.click("Next day")
  expect tab.address() == "/?train=early&day=2" and tab.count(css(".ticket")) == 6
  expect tab.texts(css(".ticket")) != yesterday
  expect open_tab(tab.address(), browser: "friend").texts(css(".ticket"))
    == tab.texts(css(".ticket"))
  tab.back()
  expect tab.texts(css(".ticket")) == yesterday
}

test "a mangled address still gives a puzzle" {
  tab = open_tab(each("/?train=ghost", "/?train=dawn&day=0", "/?train=dawn&day=x", "/?day=2"))
  expect tab.texts(css(".day")) == ["Day 1"] and tab.count(css(".ticket")) == 4
}

test "each train keeps its own work, but Undo doesn't reach back to another's" {
  tab = open_tab("/")
  press_keys(tab, "h h ctrl+z ]")
  tab.click("Next day")
  expect seated(tab).is_empty() and tab.is_disabled("Undo")
  press_keys(tab, "h h h")
  tab.visit("/")
  expect tab.address() == "/?train=dawn&day=2" and seated(tab).size == 3
  tab.click("Previous day")
  expect seated(tab) == ["Percy"]
}

test "a shorter train opens at its first stretch, with nobody chosen" {
  tab = open_tab("/?train=express&day=1")
  tab.click(css(".ride", showing: "Trish"))
  expect tab.value("Stretch of the line") == "4" and tab.is_enabled("Turn")
  tab.click(css(".departures a", showing: "Dawn Shuttle"))
  expect tab.value("Stretch of the line") == "0" and tab.is_disabled("Turn")
}

test "departing ticks off the train, and the next one starts with its planning" {
  tab = open_tab("/")
  press_keys(tab, "h h h h")
  expect tab.count(css(".finished")) == 0
  tab.press("d")
  wait(2s)
  tab.click("Next train")
  expect tab.address() == "/?train=early&day=1" and tab.is_disabled("Depart")
  tab.reload()
  expect tab.count(css(".finished")) == 1
    and tab.count(css(".departures a:first-child .finished")) == 1
}

// rules/published.tests pins the puzzles in native code. These two do it in the page's JavaScript.
test "an old link gives the same puzzle, even if its day is too large for a JavaScript number" {
  tab = open_tab("/?train=express&day=9007199254740993")
  expect tab.texts(css(".ticket")) == [
    "Dot A→B", "Gail A→C", "Trish A→D", "Hank A→D", "Percy B→E", "Pip B→F", "Brenda C→D", "Ken D→E",
    "Stella D→F", "Val D→F", "Rex E→F", "Terry E→F",
  ]
}

test "a solution that the first version of the page saved is still a solution" {
  seats = [
    (2, 1, Facing.north), (0, 3, :east), (5, 1, :east), (7, 2, :north), (2, 2, :east),
    (2, 0, :west), (5, 1, :north), (4, 2, :south), (3, 3, :north), (7, 2, :north),
    (0, 2, :east), (1, 1, :north),
  ].map(((x, y, facing)) => some(seat_at(x, y, facing: facing)))
  tab = open_seated(Train { service: :express, day: 1 }, seats)
  expect seated(tab).size == 12 and tab.is_enabled("Depart")
}

test "saved seats that break the rules aren't restored" {
  (middle, far_away) = (seat_at(1, 1), seat_at(Int.max_value(), 1))
  tab = open_saved(record_of(drafts: [old_draft(first, [middle, middle, far_away, middle])]))
  expect seated(tab) == ["Terry", "Hank"]
}

const apology = "Some saved work couldn't be read, and has been lost."

test "a train that this version doesn't know costs no other its work, and is mentioned once" {
  tab = open_tab("/")
  press_keys(tab, "h h h h d")
  wait(2s)
  tab.click("Next train")
  press_keys(tab, "h h")
  alter_record(tab, "early", "night", is_heard: each(false, true))
  tab.visit("/?train=dawn&day=1")
  expect seated(tab).size == 4 and tab.count(css(".departures a:first-child .finished")) == 1
  expect tab.is_visible(apology)
  tab.click(css(".departures a", showing: "Rush Hour"))
  tab.press("h")
  tab.reload()
  expect seated(tab).size == 1 and not tab.is_visible(apology)
  tab.click(css(".departures a", showing: "Dawn Shuttle"))
  expect seated(tab).size == 4 and tab.count(css(".departures a:first-child .finished")) == 1
  expect not tab.is_visible(apology)
}

test "a record that's all nonsense is mentioned, and saving starts afresh" {
  tab = open_saved(each("oops", "", "null", "[1]", `{"drafts":7}`))
  expect tab.address() == "/?train=dawn&day=1" and seated(tab).is_empty()
  expect tab.is_visible(apology)
  tab.press("h")
  tab.reload()
  expect seated(tab) == ["Percy"] and not tab.is_visible(apology)
}

test "nothing is said to be lost when nothing was saved" {
  expect not open_tab("/").is_visible(apology)
}

test "two tabs don't erase each other's trains" {
  (one, two) = (open_tab("/?train=dawn&day=1"), open_tab("/?train=early&day=1"))
  one.press("h")
  press_keys(two, "h h")
  one.press("h")
  two.reload()
  one.reload()
  expect seated(one).size == 2 and seated(two).size == 2
}

test "a move in a tab that was left open doesn't erase what was done in another" {
  (old_tab, new_tab) = (open_tab("/"), open_tab("/"))
  press_keys(new_tab, "h h h")
  old_tab.press("h")
  expect seated(open_tab("/")) == ["Terry", "Val", "Percy", "Hank"]
}

test "nor does a move in a tab that was asleep, and didn't hear of that work" {
  elsewhere = open_tab("/", browser: "elsewhere")
  press_keys(elsewhere, "h h h")
  tab = open_tab("/")
  set_record(tab, record_in(elsewhere), is_heard: false)
  tab.press("h")
  tab.reload()
  expect seated(tab) == ["Terry", "Val", "Percy", "Hank"]
}

test "nor does its Undo" {
  (old_tab, new_tab) = (open_tab("/"), open_tab("/"))
  old_tab.press("h")
  new_tab.reload()
  press_keys(new_tab, "h h h")
  old_tab.press("ctrl+z")
  expect seated(open_tab("/")) == ["Terry", "Val", "Percy", "Hank"]
}

test "a journey plays on while another tab changes the seats, which show afterward" {
  (watching, other) = (open_tab("/"), open_tab("/"))
  press_keys(watching, "h h h h d")
  press_keys(other, "n backspace")
  expect watching.is_visible("Pause") and seated(watching).size == 4
  watching.click("Back to the plan")
  expect seated(watching) == ["Val", "Percy", "Hank"]
}

test "only another tab's work on this train lets go of a passenger and ends Undo" {
  (tab, other) = (open_tab("/"), open_tab("/?train=dawn&day=2"))
  tab.press("h")
  other.press("h")
  other.click("Previous day")
  expect tab.is_enabled("Turn") and tab.is_enabled("Undo")
  other.press("h")
  expect tab.is_disabled("Turn") and tab.is_disabled("Undo") and seated(tab).size == 2
}

test "the work on the screen stays when the browser's storage is emptied" {
  tab = open_tab("/")
  press_keys(tab, "h h")
  set_record(tab, none)
  tab.press("h")
  tab.reload()
  expect seated(tab).size == 3
}

test "the puzzle can be played when nothing can be saved" {
  tab = open_blank_tab()
  tab.set_storage_full(true)
  tab.visit("/")
  press_keys(tab, "h h h h d")
  expect tab.is_visible("Pause")
  tab.click("Next day")
  tab.click("Previous day")
  expect seated(tab).size == 4
}

test "the help lists the keys, and they do nothing behind it" {
  tab = open_tab("/")
  tab.click("How to play")
  expect tab.has_text(css("dialog"), "Ask for a hint")
  press_keys(tab, "h escape")
  expect tab.count(css("dialog")) == 0 and seated(tab).is_empty()
}

test "on a phone, the largest train's floor, buttons and line all show at once" {
  tab = open_tab("/?train=express&day=1")
  tab.resize(each(360, 390), 800)
  expect not tab.overflows_horizontally(css("html"))
    and not tab.overflows_horizontally(css(".desk"))
  line = tab.bounding_box(css(".line-map"))
  expect line.y + line.height <= 800.0 and tab.bounding_box(css("#scene .floor")).width > 300.0
}

// This player has finished every train on this day, so the departure board is full of ticks.
fn regular(day: Day) -> BrowserTab {
  trains = Service.all.map(service => Train { service, day })
  tab = open_saved(record_of(visited: trains, awards: trains))
  expect tab.count(css(".finished")) == 6
  tab
}

test "on a phone that's on its side, the ticks don't push Next day off the screen" {
  tab = regular(1)
  tab.resize(844, 390)
  next_day = tab.bounding_box("Next day")
  expect next_day.x + next_day.width <= 844.0
}

test "the page fits any window, on any day, while planning and during the journey" {
  set_time_limit(120s)
  tab = regular(each(1, 365, Int.max_value()))
  if each(false, true) {
    press_keys(tab, "h ".repeat(12) + "d")
    tab.click("Pause")
  }

  // These take in the narrowest width of each layout in css/narrow.css.
  for width in 321..1300 by 64 {
    tab.resize(width, 600)
    for part in ["html", ".masthead", ".masthead h1", ".desk"] {
      expect not tab.overflows_horizontally(css(part))
    }
  }
}

test "clicking about at random breaks nothing" {
  set_time_limit(120s)
  open_tab("/?train=early&day=1").run_random_steps(60)
}

table Move   | keys: Str {
  seat_next  | "n up"
  turn       | "r"
  send_back  | "backspace"
  hint       | "h"
  undo       | "ctrl+z"
  redo       | "ctrl+shift+z"
  finish     | "h h h h h h h h d"
  change_day | ""
  reload     | ""
}

fn without_seats(labels: [Text]) -> List<Text> { labels.map(label => "{label.cut('.').0}") }

fn change_day(tab: BrowserTab) {
  tab.click(if tab.address().ends_with("1") { "Next day" } else { "Previous day" })
}

test "whatever the player does, each day keeps its own commuters and seats" {
  set_time_limit(120s)
  tab = open_tab("/?train=dawn&day=2")
  var other_day = rides(tab)
  tab.click("Previous day")
  var this_day = rides(tab), rng = random.new(each(0..4))
  for _ in 0..50 {
    move = Move.all[rng.below(Move.all.size)]
    press_keys(tab, move.keys)
    expect without_seats(rides(tab)) == without_seats(this_day)
    if move is not :change_day | :reload { continue }

    // Someone who's held over a seat hasn't taken it.
    tab.press("escape")
    this_day = rides(tab)
    if move == :reload {
      tab.reload()
    } else {
      change_day(tab)
      (this_day, other_day) = (other_day, this_day)
    }

    expect rides(tab) == this_day and tab.count(css(".actor")) == 0
  }
}

test "whichever tab the player turns to, the planning goes on from the latest seats" {
  set_time_limit(120s)
  tabs = [open_tab("/"), open_tab("/")]
  var latest = Map<Text, List<Text>>(), rng = random.new(each(0..4))
  for _ in 0..50 {
    tab = tabs[rng.below(tabs.size)]
    if tab.count(css(".actor")) > 0 { tab.click("Back to the plan") }
    shown = rides(tab)
    expect shown == latest.get_or_insert(tab.address(), shown)

    match Move.all[rng.below(Move.all.size)] {
      :reload => tab.reload()
      :change_day => change_day(tab)
      move => {
        press_keys(tab, "{move.keys} escape")
        latest[tab.address()] = rides(tab)
      }
    }
  }
}

test "what's redone is saved" {
  tab = open_tab("/")
  press_keys(tab, "h ctrl+z ctrl+shift+z")
  tab.reload()
  expect seated(tab) == ["Percy"]
}
