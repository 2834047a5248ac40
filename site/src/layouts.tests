// Where things are on screens of every size, from a phone's to a wide desktop's.
import test_tabs { BoundingBox, BrowserTab, css, open_tab, wait }
import ./helpers/player { notice, open_seated, presence, press_keys }
import ./helpers/record { open_saved, record_of, set_record }
import ./helpers/screen { holds, open_on_screen, window_of }
import ./rules/samples { hinted_link_to_the_pair, link_to_a_solution, plain_link, seat_at }
import ./rules/search
import ./rules/service { Day, Service, Train }
import ./rules/timetable { Timetable }

with test_tabs

const on_its_side = [(844, 390), (667, 375)]

// An area of the page, and the parts of it that need room there.
const masthead_area = (".masthead", ".masthead :is(h1, a, button)")
const desk_area = (".desk", ".notice p, .desk :is(button, a)")
const timetable_area = (".timetable", ".timetable > header > *, .line-map, .stops li > *")

// Each of these areas is in the window, has room for its parts, and covers none of the others.
fn expect_to_show(tab: BrowserTab, size: (Int, Int), areas: [(Str, Str)]) {
  var earlier = List<BoundingBox>()
  for (area, parts) in areas {
    box = tab.bounding_box(css(area))
    expect holds(window_of(size), box) and not earlier.any(it => it.overlaps(box))
    expect tab.bounding_boxes(css(parts)).all(it => holds(box, it))
    earlier.push(box)
  }

  expect tab.bounding_boxes(css(".tile")).all(it => it.width >= 28.0)
}

fn expect_all_to_show(tab: BrowserTab, size: (Int, Int), in_the_stage: Str) {
  expect holds(window_of(size), tab.bounding_box(css(".page")))
  expect_to_show(tab, size, [masthead_area, (".stage", in_the_stage), desk_area, timetable_area])
}

test "on a phone, the largest train's floor, buttons and line all show at once" {
  tab = open_tab("/?train=express&day=1")
  tab.resize(each(360, 390), 800)
  expect not tab.overflows_horizontally(css("html"))
    and not tab.overflows_horizontally(css(".desk"))
  line = tab.bounding_box(css(".line-map"))
  expect line.y + line.height <= 800.0 and tab.bounding_box(css("#scene .floor")).width > 300.0
}

// This player has a star on every train on this day, which widens the departure board.
fn regular(day: Day) -> BrowserTab {
  trains = Service.all.map(service => Train { service, day })
  tab = open_saved(record_of(visited: trains, awards: trains))
  expect tab.count(css(".best")) == 6
  tab
}

test "on a phone that's on its side, the stars don't push Next day off the screen" {
  tab = regular(1)
  tab.resize(844, 390)
  next_day = tab.bounding_box("Next day")
  expect next_day.x + next_day.width <= 844.0
}

test "the page fits any window, on any day, while planning and during the journey" {
  set_time_limit(120s)
  tab = regular(each(1, 365, Int.max_value()))
  if each(false, true) {
    press_keys(tab, "h ".repeat(12) + "d")
    tab.click("Pause")
  }

  // These take in the narrowest width of each layout in css/layouts.css.
  for width in 321..1300 by 64 {
    tab.resize(width, 600)
    for part in ["html", ".masthead", ".masthead h1", ".desk"] {
      expect not tab.overflows_horizontally(css(part))
    }
  }
}

test "on a phone that's on its side, the Express shows whole, and Terry can be dragged aboard" {
  size = each(on_its_side)
  tab = open_tab("/?train=express&day=37")
  tab.resize(size.0, size.1)
  expect tab.count(css(".ticket")) == 12
  expect_all_to_show(tab, size, ".floor, .ticket")
  tab.hover(css(".slot.coat-pteranodon .patch"))
  tab.pointer_down()
  tab.point_at(css("#scene"), 50.0, 100.0)
  tab.pointer_up()
  expect presence(tab, "pteranodon") == "aboard"
}

test "so does every train, while planning, during the journey and at its end" {
  set_time_limit(120s)
  (size, service) = (each(on_its_side), each(Service.all))
  tab = open_tab("/?train={service.name}&day=365")
  tab.set_frame_rate(2)
  tab.resize(size.0, size.1)
  expect_all_to_show(tab, size, ".floor, .door, .ticket, .figure")
  press_keys(tab, "h ".repeat(service.commuters) + "d")
  wait(1s)
  expect_all_to_show(tab, size, ".floor, .actor[data-doing=boarding]")
  tab.click("Skip to the end")
  wait(2s)
  expect tab.is_visible("Everyone gets to work")
  expect_all_to_show(tab, size, ".floor, .ending")
}

const wide_and_low = [(993, 411), (1096, 411), (1000, 450), (960, 490), (1280, 550), (1600, 375)]

test "a wide, low screen shows the scene and the controls, and scrolls to every ride and wish" {
  set_time_limit(120s)
  tab = open_on_screen(each("/?train=express&day=37", plain_link), is_touch: each(false, true))
  tab.set_frame_rate(2)
  for size in wide_and_low {
    tab.resize(size.0, size.1)
    tab.reload()
    expect_all_to_show(tab, size, ".floor, .door, .ticket, .figure")
    list = tab.bounding_box(css(".timetable"))
    expect holds(list, tab.bounding_box(css(".rides li:first-child")))
    tab.scroll_by(css(".rides li:first-child"), 0.0, 2000.0)
    wait(1s)
    expect holds(list, tab.bounding_box(css(".wishes li:last-child")))
  }

  tab.reload()
  press_keys(tab, "h ".repeat(12) + "d")
  for size in wide_and_low {
    tab.resize(size.0, size.1)
    expect_all_to_show(tab, size, ".floor")
  }
}

// These take in both sides of each size at which css/layouts.css changes the layout.
const widths = [667, 832, 833, 993, 1152, 1153, 1199, 1200, 2560]
const heights = [375, 480, 481, 576, 577, 666]

// The Express has the tallest scene, and a long day with every star makes the tallest masthead.
test "every screen that's wider than it's tall shows the scene and the controls at once" {
  set_time_limit(120s)
  day = each(37, Int.max_value())
  tab = open_on_screen("/?train=express&day={day}", is_touch: each(false, true))
  tab.set_frame_rate(2)
  trains = Service.all.map(service => Train { service, day })
  set_record(tab, record_of(visited: trains, awards: trains + trains + trains))
  expect tab.count(css(".masthead .won")) == 18
  has_arrived = each(false, true)
  if has_arrived {
    press_keys(tab, "h ".repeat(12) + "d")
    tab.click("Skip to the end")
    wait(2s)
  }

  in_the_stage = if has_arrived { ".floor, .ending" } else { ".floor, .door, .ticket, .figure" }
  for width in widths {
    for height in heights {
      tab.resize(width, height)
      expect_to_show(tab, (width, height), [(".stage", in_the_stage), desk_area])
    }
  }
}

test "the line stays in sight when the rides are scrolled to the last" {
  size = each(on_its_side)
  tab = open_tab("/?train=express&day=37")
  tab.resize(size.0, size.1)
  tab.click(css(".rides li:last-child .ride"))
  expect holds(tab.bounding_box(css(".timetable")), tab.bounding_box(css(".rides li:last-child")))
  expect_all_to_show(tab, size, ".floor")
}

test "the conductor's longest words have room, and don't move the scene, on any screen" {
  set_time_limit(120s)
  train = Train { service: :express, day: 7 }
  seats = Timetable(train).solution.passengers.map(it => match it.species {
    :stegosaurus => some(seat_at(2, 2, facing: :west))
    :brachiosaurus => some(seat_at(4, 1, facing: :south))
    else => none
  })

  tab = open_seated(train, seats)
  for (width, height) in [
    (844, 390), (667, 375), (360, 800), (390, 800), (833, 600), (1280, 800), (1600, 375),
  ] {
    tab.resize(width, height)
    expect notice(tab).size > 100 and tab.is_visible("Show me")
    (words, stage) = (tab.bounding_box(css(".notice p")), tab.bounding_box(css(".stage")))
    expect holds(tab.bounding_box(css(".desk")), words)
    expect not words.overlaps(tab.bounding_box(css(".tools")))
    tab.click("Clear")
    expect tab.bounding_box(css(".stage")) == stage
    tab.click("Undo")
  }
}

test "on its side, the wishes scroll into sight with the rides" {
  size = each(on_its_side)
  tab = open_tab("/?train=express&day=37")
  tab.resize(size.0, size.1)
  expect_all_to_show(tab, size, "#scene .wish-mark")
  tab.click(css(".wishes li:last-child"))
  expect holds(tab.bounding_box(css(".timetable")), tab.bounding_box(css(".wishes li:last-child")))
  expect_all_to_show(tab, size, ".floor")
}

test "a long wish has room on the desk, on any screen" {
  set_time_limit(120s)
  tab = open_tab("/?train=express&day=1")
  tab.click(css(".ride", showing: "Stella"))
  for (width, height) in [
    (844, 390), (667, 375), (360, 800), (390, 800), (833, 600), (1153, 800), (1600, 375),
  ] {
    tab.resize(width, height)
    expect notice(tab).ends_with("to share a square with Brenda (open).")
    expect holds(tab.bounding_box(css(".notice")), tab.bounding_box(css(".notice p")))
  }
}

test "the forecast and the paper have room, even if five wishes are missed" {
  set_time_limit(120s)
  timetable = Timetable(Train { service: :express, day: 8 })
  :found(worst) = search.finish(
    timetable.blank(),
    100_000,
    wishes: timetable.wishes,
    wanted: :missed,
  ) else panic("they can all be missed")
  tab = open_seated(timetable.train, worst.seats())
  tab.set_frame_rate(2)
  sizes = [
    (844, 390), (667, 375), (360, 640), (390, 800), (833, 600), (1153, 600), (833, 481),
    (1600, 375),
  ]
  tab.click(css(".ride", showing: "Hank"))
  for (width, height) in sizes {
    tab.resize(width, height)
    desk = tab.bounding_box(css(".notice"))
    expect holds(desk, tab.bounding_box(css(".notice p")))
    expect holds(desk, tab.bounding_box(css(".forecast")))
  }

  tab.click("Depart")
  tab.click("Skip to the end")
  wait(2s)
  expect tab.has_text(
    css(".review"),
    "The wishes of Ken, Trish, Hank, Brenda and Stella were missed.",
  )
  for (width, height) in sizes {
    tab.resize(width, height)
    expect holds(tab.bounding_box(css(".stage")), tab.bounding_box(css(".ending")))
  }
}

test "all fifty of the season ticket's entries show on a phone, with its pages and its field" {
  set_time_limit(120s)
  (width, height) = each((667, 375), (390, 800))
  tab = open_tab("/?train=rush&day=37")
  tab.resize(width, height)
  tab.click("Day 37")
  tab.type("Go to day", "soon")
  tab.click("Go")
  wait(1s)
  window = window_of((width, height))
  (table, entries) = (tab.bounding_box(css(".entries")), tab.bounding_boxes(css(".entries a")))
  expect holds(window, table) and entries.size == 50
  expect entries.all(it => holds(table, it) and it.width >= 28.0 and it.height >= 28.0)
  for box in tab.bounding_boxes(css(".season-ticket :is(button, input, p)")) {
    expect holds(window, box) and not box.overlaps(table)
  }

  tab.click("Extinction Express, day 40: not begun")
  expect tab.address() == "/?train=express&day=40"
}

test "a link's longest question fits on a phone, with both of its buttons" {
  size = each((667, 375), (390, 800))
  tab = open_on_screen(link_to_a_solution, size: size)
  tab.visit(hinted_link_to_the_pair)
  wait(1s)
  expect tab.has_text(css("dialog"), "only in this tab")
  expect tab.has_text(css("dialog"), "A hint counts") and tab.count(css("dialog button")) == 2
  question = tab.bounding_box(css("dialog"))
  expect holds(window_of(size), question)
  expect tab.bounding_boxes(css("dialog :is(h2, p, button)")).all(it => holds(question, it))
}

test "the warning of a link's hint is in sight, and covers neither the floor nor a button" {
  set_time_limit(120s)
  size = each((667, 375), (390, 800), (320, 480), (700, 481), (1280, 800))
  tab = open_on_screen(hinted_link_to_the_pair, size: size)
  wait(1m)
  (warning, floor) = (tab.bounding_box(css(".hint-warning")), tab.bounding_box(css(".floor")))
  expect holds(window_of(size), warning)
  expect holds(warning, tab.bounding_box(css(".hint-warning p")))
  expect not warning.overlaps(floor)
  for button in tab.bounding_boxes(css("a, input, button:not(.hint-warning *)")) {
    expect not warning.overlaps(button)
  }

  // The scene would otherwise shift under a finger when the warning goes.
  stage = tab.bounding_box(css(".stage"))
  tab.tap(css(".rides li:last-child .ride"))
  expect tab.count(css(".figure.held")) == 1
  tab.tap("Dismiss")
  expect tab.count(css(".hint-warning")) == 0
  expect tab.bounding_box(css(".stage")).height == stage.height
}
