import test_tabs { BrowserTab, becomes_true, css, open_tab, wait }
import ../helpers/player { notice, press_keys, stars_in }
import ../helpers/screen { open_on_screen }
import ../rules/samples { link_to_a_solution }

with test_tabs

fn departed() -> BrowserTab {
  tab = open_tab("/")
  tab.set_frame_rate(5)
  press_keys(tab, "h h h h")
  tab.click("Depart")
  tab
}

fn doings(tab: BrowserTab) -> Text {
  cast = ["pteranodon", "velociraptor", "parasaurolophus", "ankylosaurus"]
  cast.map(it => tab.attribute(css(".actor.coat-{it}"), "data-doing") else "?").join(" ")
}

fn door(tab: BrowserTab) -> Text? { tab.attribute(css(".door"), "data-open") }

test "the train won't leave without everyone, or with someone boxed in" {
  tab = open_tab("/")
  press_keys(tab, "h h h d")
  expect tab.is_disabled("Depart") and tab.count(css(".actor")) == 0
  tab.click("Clear")
  press_keys(tab, "n r r up right right n r r up up n up n r up right")
  expect tab.count(css(".ride.seated")) == 4
  tab.press("d")
  expect tab.is_disabled("Depart") and tab.count(css(".actor")) == 0
}

test "the journey calls at each stop, and ends with the morning's figures" {
  set_time_limit(120s)
  tab = departed()
  expect notice(tab) == "This is Amber Gate. Terry, Val and Percy get on."
  wait(2s)
  expect door(tab) == "1.0" and doings(tab) == "boarding boarding waiting waiting"
  wait(6s)
  expect door(tab) == "0.0" and doings(tab) == "riding riding riding waiting"
  expect tab.count(css(".actor .newspaper")) == 2 and tab.count(css(".actor .yawn")) == 1
  expect notice(tab).starts_with("In the paper")
  expect becomes_true(
    5s,
    () => notice(tab) == "This is Basalt Bay. Terry and Val get off. Hank gets on.",
  )
  expect tab.value("Stretch of the line") == "1"
  expect becomes_true(30s, () => tab.is_visible("Everyone gets to work"))
  expect doings(tab) == "arrived arrived arrived arrived"
  expect notice(tab) == "This is Cycad Cross. Percy and Hank get off."
  expect tab.is_visible(
    "The 6:10 carried 4 commuters today, fitting 16 squares of dinosaur onto 15 squares of floor."
  )
}

test "someone who stays aboard is drawn in one seat, while the others get off and on" {
  tab = departed()
  percy = css(".actor.coat-parasaurolophus")
  expect tab.attribute(css(".ride.coat-parasaurolophus"), "aria-label")
      ?.ends_with("column 2, row 1, facing west.")
    == true
  wait(6s)
  var seen = Set<Text>()
  for _ in 0..18 {
    expect tab.attribute(percy, "transform") == "translate(100.0 0.0) rotate(180.0) scale(1.000)"
    seen.add(doings(tab))
    wait(1s)
  }

  expect seen.has("leaving leaving riding waiting") and seen.has("arrived arrived riding boarding")
}

test "the journey can be paused, scrubbed, skipped and watched again" {
  tab = departed()
  tab.click("Pause")
  wait(10s)
  expect doings(tab) == "waiting waiting waiting waiting"
  tab.type("Stretch of the line", "1")
  expect doings(tab) == "arrived arrived riding riding"
  tab.click("Skip to the end")
  tab.click("Watch again")
  wait(1s)
  expect doings(tab) == "boarding waiting waiting waiting" and tab.count(css(".ending")) == 0
}

test "the keys can't change the plan during the journey, and it's all there afterward" {
  tab = departed()
  press_keys(tab, "n backspace ctrl+z")
  tab.click("Back to the plan")
  expect tab.count(css(".ride.seated")) == 4 and tab.is_enabled("Depart")
}

test "going back to another train ends the journey, and each keeps its own seats" {
  tab = open_tab("/?train=early&day=1")
  tab.press("h")
  tab.click(css(".departures a", showing: "Dawn Shuttle"))
  tab.set_frame_rate(5)
  press_keys(tab, "h h h h d")
  wait(2s)
  expect tab.count(css(".actor")) == 4
  tab.back()
  wait(2s)
  expect tab.count(css(".actor")) == 0 and tab.count(css(".ticket")) == 6
  expect tab.count(css(".ride.seated")) == 1
  tab.forward()
  expect tab.count(css(".actor")) == 0 and tab.is_enabled("Depart")
}

test "a second departure plays from the start, even if the first was left paused" {
  tab = departed()
  tab.click("Pause")
  tab.click("Skip to the end")
  tab.click("Back to the plan")
  tab.click("Depart")
  wait(2s)
  expect doings(tab) == "boarding boarding waiting waiting"
}

// Presses whatever is at this point of a page that hasn't been scrolled.
fn press_at(tab: BrowserTab, x: F64, y: F64, is_touch: Bool) {
  if is_touch {
    tab.finger_down(css("body"), x, y)
    tab.finger_up()
  } else {
    tab.point_at(css("body"), x, y)
    tab.pointer_down()
    tab.pointer_up()
  }
}

test "a slow second press on Depart doesn't skip the journey, and then Next train works" {
  (width, is_touch) = each((390, true), (1280, false))
  tab = open_on_screen(link_to_a_solution, is_touch: is_touch, size: (width, 800))
  tab.set_frame_rate(5)
  depart = tab.bounding_box("Depart")
  for pause in [500ms, 1s, 1.5s] {
    press_at(tab, depart.x + depart.width / 2.0, depart.y + depart.height / 2.0, is_touch)
    expect tab.address() == "/?train=dawn&day=1" and tab.is_visible("Pause")
    expect stars_in(tab, ".day") == "3 stars"
    wait(pause)
  }

  press_at(tab, depart.x + depart.width / 2.0, depart.y + depart.height / 2.0, is_touch)
  expect tab.address() == "/?train=early&day=1"
}

test "Next train doesn't wait once the journey has been skipped to its end" {
  tab = departed()
  tab.click("Skip to the end")
  if each(false, true) { tab.click("Watch again") }
  tab.click("Next train")
  expect tab.address() == "/?train=early&day=1"
}

// The very last train has no Next train to take Depart's place.
test "on any screen, no press where Depart was disturbs a journey's first two seconds" {
  set_time_limit(120s)
  is_touch = each(false, true)
  address = each("/?train=dawn&day=1", "/?train=express&day={Int.max_value()}")
  tab = open_on_screen(address, is_touch: is_touch)
  tab.set_frame_rate(2)
  press_keys(tab, "h ".repeat(12))
  for (width, height) in [(320, 640), (667, 375), (833, 600), (1153, 600), (1600, 800)] {
    tab.resize(width, height)
    depart = tab.bounding_box("Depart")
    tab.click("Depart")
    wait(300ms)
    for (across, down) in [(0.5, 0.5), (0.02, 0.05), (0.98, 0.05), (0.02, 0.95), (0.98, 0.95)] {
      wait(320ms)
      press_at(tab, depart.x + depart.width * across, depart.y + depart.height * down, is_touch)
      expect tab.address() == address and tab.is_visible("Pause")
      expect tab.is_enabled("Skip to the end") and notice(tab).starts_with("This is Amber Gate.")
    }

    tab.click("Back to the plan")
  }
}

test "the two seconds are by the clock, and pass while the journey is paused" {
  tab = departed()
  tab.click("Pause")
  wait(1.9s)
  expect tab.is_disabled("Next train")
  wait(100ms)
  tab.click("Next train")
  expect tab.address() == "/?train=early&day=1"
}
