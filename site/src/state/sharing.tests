import test_tabs { BrowserTab, css, open_blank_tab, open_tab, wait }
import ../helpers/player { finish_by_hand, press_keys, seated, stars_in, whereabouts }
import ../helpers/record { record_in, set_record }
import ../rules/samples {
  code_of_the_pair, first, hinted_link_to_a_solution, hinted_link_to_the_pair, link_to_a_solution,
  link_to_the_pair, plain_link, seat_at, the_pair,
}

with test_tabs

const waits = "On the platform."
const terry = "Seated at column 5, row 2, facing west."
const val = "Seated at column 1, row 3, facing east."
const pair_seated: List<Text> = [terry, val, waits, waits]
const mine: List<Text> = [waits, "Seated at column 1, row 2, facing east.", waits, waits]

const apology = "The link's seats can't be read. It may have been cut short."

fn is_asking(tab: BrowserTab) -> Bool { tab.count(css("dialog")) > 0 }

fn open_with_my_seats(browser: Str = "tab") -> BrowserTab {
  tab = open_tab(plain_link, browser: browser)
  finish_by_hand(tab, first, [none, seat_at(0, 1), none, none])
  expect whereabouts(tab) == mine
  tab
}

test "an empty car takes a link's seats with no question, and the address is then the plain one" {
  tab = open_tab(link_to_the_pair)
  expect whereabouts(tab) == pair_seated and tab.is_visible("2 of 4 seated") and not is_asking(tab)
  expect tab.texts(css(".wishes li"))
    == ["Val wishes for a corner: to cover a corner square (granted)."]
  expect tab.address() == plain_link and not tab.is_visible(apology)
  tab.click("Day 1")
  expect tab.is_visible("Dawn Shuttle, day 1: begun")
}

test "the player plays on from them, and neither a reload nor Back brings them again" {
  tab = open_tab(link_to_the_pair)
  press_keys(tab, "n backspace")
  if each(false, true) {
    tab.reload()
  } else {
    tab.click("Next day")
    tab.back()
  }

  expect whereabouts(tab) == [waits, val, waits, waits] and not is_asking(tab)
  expect tab.address() == plain_link
}

test "taking them is one step to undo and redo" {
  tab = open_tab(link_to_the_pair)
  tab.click("Undo")
  expect whereabouts(tab) == [waits, waits, waits, waits] and tab.is_disabled("Undo")
  tab.click("Redo")
  expect whereabouts(tab) == pair_seated
}

test "a player's own seats are replaced only if they agree, and another puzzle's never are" {
  tab = open_with_my_seats()
  other = open_tab("/?train=early&day=1")
  press_keys(other, "n up escape")
  early = whereabouts(other)
  expect early.count(it => it != waits) == 1

  tab.visit(link_to_the_pair)
  expect is_asking(tab)
    and tab.is_focused("Keep mine")
    and whereabouts(open_tab(plain_link)) == mine
  if each(false, true) { tab.click("Keep mine") } else { tab.press("escape") }
  expect whereabouts(tab) == mine and not is_asking(tab) and tab.address() == plain_link
  tab.reload()
  expect whereabouts(tab) == mine and not is_asking(tab) and whereabouts(other) == early

  tab.visit(link_to_the_pair)
  tab.click("Use the link's seats")
  expect whereabouts(tab) == pair_seated and tab.address() == plain_link
  expect whereabouts(open_tab(plain_link)) == pair_seated and whereabouts(other) == early
  tab.click("Undo")
  expect whereabouts(tab) == mine and tab.is_disabled("Undo")
  other.reload()
  expect whereabouts(other) == early
}

test "a question that hasn't been answered is asked again after a reload, and keys wait for it" {
  tab = open_with_my_seats()
  tab.visit(link_to_the_pair)
  tab.press("h")
  tab.reload()
  tab.click("Keep mine")
  expect whereabouts(tab) == mine
}

test "Back from the question keeps the player's seats" {
  tab = open_with_my_seats()
  tab.click("Next day")
  tab.visit(link_to_the_pair)
  tab.back()
  expect tab.address() == "/?train=dawn&day=2" and not is_asking(tab)
  expect whereabouts(tab).all(it => it == waits) and whereabouts(open_tab(plain_link)) == mine
}

test "Undo brings back what another tab did while the question was open" {
  other = open_with_my_seats()
  tab = open_tab(link_to_the_pair)
  press_keys(other, "n n right escape")
  latest = whereabouts(other)
  tab.click("Use the link's seats")
  expect latest != mine and whereabouts(other) == pair_seated
  tab.click("Undo")
  expect whereabouts(tab) == latest and whereabouts(other) == latest
}

test "a link to the seats that the player has changes nothing, even if it has a hint" {
  tab = open_tab(plain_link)
  finish_by_hand(tab, first, the_pair)
  record = record_in(tab)
  tab.visit(each(link_to_the_pair, hinted_link_to_the_pair))
  expect whereabouts(tab) == pair_seated and not is_asking(tab) and tab.is_disabled("Undo")
  expect record_in(tab) == record and tab.address() == plain_link
}

test "the question warns of a hint that the link would bring" {
  tab = open_with_my_seats()
  address = each(link_to_the_pair, hinted_link_to_the_pair)
  tab.visit(address)
  expect tab.has_text(css("dialog"), "A hint counts") == (address == hinted_link_to_the_pair)
}

const hint_warning = "A hint counts with the link's seats, so they can earn only one star. "
  + "Clearing the car ends that."

test "an empty car that takes a link's hint says so, until the player is done with it" {
  tab = open_tab(hinted_link_to_the_pair)
  expect whereabouts(tab) == pair_seated and not is_asking(tab) and tab.is_visible(hint_warning)
  press_keys(tab, "n backspace n n n up escape ]")
  wait(1m)
  expect tab.is_visible(hint_warning)
  tab.click(each("Dismiss", "Clear", "Next day"))
  expect not tab.is_visible(hint_warning)
  tab.press("h")
  expect not tab.is_visible(hint_warning)
  expect not open_tab(link_to_the_pair, browser: "friend").has_text(css("body"), "hint")
}

test "Undo ends the warning, and Redo brings back the hint without it" {
  tab = open_tab(hinted_link_to_a_solution)
  expect tab.is_visible(hint_warning)
  tab.click("Undo")
  expect seated(tab).is_empty() and not tab.is_visible(hint_warning)
  tab.click("Redo")
  expect seated(tab).size == 4 and stars_in(tab, ".forecast") == "1 star"
  expect not tab.is_visible(hint_warning)
}

test "a reload ends the warning, but not the hint" {
  tab = open_tab(hinted_link_to_a_solution)
  tab.reload()
  expect stars_in(tab, ".forecast") == "1 star" and not tab.is_visible(hint_warning)
}

test "the warning stays during the journey, which plays on when it's dismissed" {
  tab = open_tab(hinted_link_to_a_solution)
  tab.set_frame_rate(5)
  tab.click("Depart")
  expect tab.is_visible(hint_warning)
  tab.click("Dismiss")
  wait(2s)
  expect not tab.is_visible(hint_warning) and tab.is_visible("Pause")
  expect tab.count(css(".actor[data-doing=boarding]")) == 2
  tab.click("Skip to the end")
  expect stars_in(tab, ".ending") == "1 star"
}

test "only the link's tab has the warning, and keeps it until another tab empties the car" {
  (tab, other) = (open_tab(hinted_link_to_a_solution), open_tab(plain_link))
  expect tab.is_visible(hint_warning) and not other.is_visible(hint_warning)
  press_keys(other, "n backspace")
  expect seated(tab) == ["Val", "Percy", "Hank"] and tab.is_visible(hint_warning)
  other.click("Clear")
  expect seated(tab).is_empty() and not tab.is_visible(hint_warning)
}

// The second tab works on the puzzle while the question is open, so that may be out of date.
test "a link's hint is told of, whatever the car had before the question and has after it" {
  set_time_limit(120s)
  cars = ["", "n n up escape", "h"]
  (before, after) = (each(cars[1..]), each(cars))
  other = open_tab(plain_link)
  press_keys(other, before)
  tab = open_tab(hinted_link_to_the_pair)
  told_of_hint = tab.has_text(css("dialog"), "A hint counts")
  other.click("Clear")
  press_keys(other, after)
  tab.click("Use the link's seats")
  expect whereabouts(tab) == pair_seated and told_of_hint == (before != "h")
  expect tab.is_visible(hint_warning) == (after == "" or (after != "h" and not told_of_hint))
}

test "the question says how long Undo lasts, and Undo then brings back a three-star solution" {
  tab = open_tab(link_to_a_solution)
  tab.visit(link_to_the_pair)
  expect tab.has_text(
    css("dialog"),
    "Undo can bring yours back only in this tab, and only until you reload or leave this puzzle",
  )
  tab.click("Use the link's seats")
  tab.click("Undo")
  expect tab.is_visible("4 of 4 seated") and stars_in(tab, ".forecast") == "3 stars"
}

// What a player might do between using a link's seats and wanting their own back, with the words
// that would warn of it.
table Detour                    | warning: Str {
  play_on                       | ""
  open_the_season_ticket        | ""
  play_another_puzzle_elsewhere | ""
  turn_to_another_tab           | "only in this tab"
  reload                        | "until you reload"
  look_at_the_next_day          | "leave this puzzle"
  look_at_another_train         | "leave this puzzle"
  play_this_puzzle_elsewhere    | "play it in another tab"
}

test "whatever the player does next, Undo brings their seats back unless the question warned" {
  var tab = open_with_my_seats()
  tab.visit(link_to_the_pair)
  question = tab.texts(css("dialog")).join("")
  tab.click("Use the link's seats")
  detour = each(Detour.all)
  match detour {
    :play_on => press_keys(tab, "h h d escape")
    :open_the_season_ticket => {
      tab.click("Day 1")
      tab.press("escape")
    }
    :play_another_puzzle_elsewhere => open_tab("/?train=dawn&day=2").press("h")
    :turn_to_another_tab => tab = open_tab(plain_link)
    :reload => tab.reload()
    :look_at_the_next_day => {
      tab.click("Next day")
      tab.click("Previous day")
    }
    :look_at_another_train => {
      tab.click(css(".departures a", showing: "Early Bird"))
      tab.back()
    }
    :play_this_puzzle_elsewhere => open_tab(plain_link).press("h")
  }

  if tab.is_visible("Back to the plan") { tab.click("Back to the plan") }
  while tab.is_enabled("Undo") { tab.click("Undo") }
  expect (whereabouts(tab) == mine) == detour.warning.is_empty()
  expect question.contains(detour.warning)
}

test "a link that's cut short says so, and opens the puzzle with the player's own seats" {
  set_time_limit(120s)
  tab = open_with_my_seats()
  for size in plain_link.size + "&s".size..link_to_the_pair.size {
    tab.visit(link_to_the_pair[..size])
    expect tab.is_visible(apology) and whereabouts(tab) == mine and not is_asking(tab)
    expect tab.address() == plain_link
  }

  tab.reload()
  expect not tab.is_visible(apology)
}

test "so does one whose seats are nonsense, or are another puzzle's" {
  (query, shown) = each(
    ("train=dawn&day=1&s=%F0%9F%A6%95%ff%", plain_link),
    ("train=dawn&day=2&s={code_of_the_pair}", "/?train=dawn&day=2"),
    ("train=early&day=1&s={code_of_the_pair}", "/?train=early&day=1"),
    ("train=ghost&s=boo", plain_link),
  )
  tab = open_tab("/?{query}")
  expect tab.is_visible(apology) and tab.count(css(".ride.seated")) == 0 and tab.address() == shown
}

test "a link can be opened when nothing can be saved" {
  tab = open_blank_tab()
  tab.set_storage_full(true)
  tab.visit(link_to_the_pair)
  expect whereabouts(tab) == pair_seated and tab.address() == plain_link
}

test "a link doesn't ask about seats that are on another tab's screen but no longer saved" {
  tab = open_tab(link_to_a_solution)
  set_record(tab, none)
  expect seated(tab).size == 4
  other = open_tab(link_to_the_pair)
  expect not is_asking(other) and not is_asking(tab)
  expect whereabouts(other) == pair_seated and whereabouts(tab) == pair_seated
}
