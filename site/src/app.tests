// The page as a whole: going from train to train, and playing at random.
import random
import test_tabs { BrowserTab, css, open_tab, wait }
import ./helpers/player { notice, press_keys, rides, seated, stars_in, whereabouts }
import ./rules/samples { link_to_a_solution }

with test_tabs

test "the first train's commuters wait on the platform with their tickets" {
  tab = open_tab("/")
  expect tab.texts(css(".ticket")) == ["Terry A→B", "Val A→B", "Percy A→C", "Hank B→C"]
  expect tab.count(css(".tile")) == 15 and tab.count(css(".door")) == 1
}

test "the README's first puzzle is solved just as it shows" {
  tab = open_tab("/?train=dawn&day=1")
  if each(false, true) {
    press_keys(tab, "h h")
    tab.click("Clear")
    tab.reload()
  }

  press_keys(tab, "n r r up right right")
  press_keys(tab, "n up left left")
  press_keys(tab, "n r r up up left")
  press_keys(tab, "n r up right")
  expect whereabouts(tab) == whereabouts(open_tab(link_to_a_solution, browser: "friend"))
  expect notice(tab) == "Everyone fits, and everyone can reach a door. All aboard!"
  tab.press("d")
  expect tab.is_visible("Pause") and stars_in(tab, ".day") == "3 stars"
}

test "a shorter train opens at its first stretch, with nobody chosen" {
  tab = open_tab("/?train=express&day=1")
  tab.click(css(".ride", showing: "Trish"))
  expect tab.value("Stretch of the line") == "4" and tab.is_enabled("Turn")
  tab.click(css(".departures a", showing: "Dawn Shuttle"))
  expect tab.value("Stretch of the line") == "0" and tab.is_disabled("Turn")
}

test "departing gives the train its stars, and the next one starts with its planning" {
  tab = open_tab("/")
  press_keys(tab, "h h h h")
  expect tab.count(css(".best")) == 0
  tab.press("d")
  wait(2s)
  tab.click("Next train")
  expect tab.address() == "/?train=early&day=1" and tab.is_disabled("Depart")
  tab.reload()
  expect tab.count(css(".best")) == 1 and tab.count(css(".departures a:first-child .best")) == 1
}

test "the next morning follows the Express, and each train opens at the day it was last on" {
  tab = open_tab("/?train=early&day=5")
  tab.visit("/?train=express&day=37")
  press_keys(tab, "h ".repeat(12))
  tab.click("Depart")
  tab.click("Skip to the end")
  tab.click("Next train")
  expect tab.address() == "/?train=dawn&day=38"
  tab.click(css(".departures a", showing: "Early Bird"))
  expect tab.address() == "/?train=early&day=5"
  tab.click(css(".departures a", showing: "Extinction Express"))
  expect tab.address() == "/?train=express&day=37" and seated(tab).size == 12
  expect stars_in(tab, ".day") == "1 star"
}

test "clicking about at random breaks nothing" {
  set_time_limit(120s)
  open_tab("/?train=early&day=1").run_random_steps(60)
}

table Move   | keys: Str {
  seat_next  | "n up"
  turn       | "r"
  send_back  | "backspace"
  hint       | "h"
  undo       | "ctrl+z"
  redo       | "ctrl+shift+z"
  finish     | "h h h h h h h h d"
  change_day | ""
  reload     | ""
}

fn without_seats(labels: [Text]) -> List<Text> { labels.map(label => "{label.cut('.').0}") }

fn change_day(tab: BrowserTab) {
  tab.click(if tab.address().ends_with("1") { "Next day" } else { "Previous day" })
}

test "whatever the player does, each day keeps its own commuters and seats" {
  set_time_limit(120s)
  tab = open_tab("/?train=dawn&day=2")
  var other_day = rides(tab)
  tab.click("Previous day")
  var this_day = rides(tab), rng = random.new(each(0..4))
  for _ in 0..50 {
    move = Move.all[rng.below(Move.all.size)]
    press_keys(tab, move.keys)
    expect without_seats(rides(tab)) == without_seats(this_day)
    if move is not :change_day | :reload { continue }

    // Someone who's held over a seat hasn't taken it.
    tab.press("escape")
    this_day = rides(tab)
    if move == :reload {
      tab.reload()
    } else {
      change_day(tab)
      (this_day, other_day) = (other_day, this_day)
    }

    expect rides(tab) == this_day and tab.count(css(".actor")) == 0
  }
}

test "whichever tab the player turns to, the planning goes on from the latest seats" {
  set_time_limit(120s)
  tabs = [open_tab("/"), open_tab("/")]
  var latest = Map<Text, List<Text>>(), rng = random.new(each(0..4))
  for _ in 0..50 {
    tab = tabs[rng.below(tabs.size)]
    if tab.count(css(".actor")) > 0 { tab.click("Back to the plan") }
    shown = rides(tab)
    expect shown == latest.get_or_insert(tab.address(), shown)

    match Move.all[rng.below(Move.all.size)] {
      :reload => tab.reload()
      :change_day => change_day(tab)
      move => {
        press_keys(tab, "{move.keys} escape")
        latest[tab.address()] = rides(tab)
      }
    }
  }
}
