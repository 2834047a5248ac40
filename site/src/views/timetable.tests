import test_tabs { BrowserTab, css, open_tab }
import ../helpers/player { presence, press_keys }
import ../rules/service { Service }

with test_tabs

const slider = "Stretch of the line"

test "scrubbing shows who is aboard along each stretch" {
  tab = open_tab("/")
  press_keys(tab, "n up left left escape")
  expect tab.texts(css(".timetable > header > *")) == ["Amber Gate to Basalt Bay", "1 of 4 seated"]
  expect presence(tab, "pteranodon") == "aboard"
  tab.type(slider, "1")
  expect tab.texts(css(".timetable > header > *")) == ["Basalt Bay to Cycad Cross", "1 of 4 seated"]
  expect presence(tab, "pteranodon") == "elsewhere"
  press_keys(tab, "] [ [")
  expect tab.value(slider) == "0" and presence(tab, "pteranodon") == "aboard"
}

fn headcount(tab: BrowserTab) -> Text { tab.texts(css(".timetable > header p")).join("") }

test "the count is of the whole train, on either stretch" {
  tab = open_tab("/")
  expect headcount(tab) == "0 of 4 seated"
  press_keys(tab, "h h h")
  for stretch in 0..2 {
    tab.type(slider, "{stretch}")
    expect headcount(tab) == "3 of 4 seated"
  }
}

test "the count agrees with the platform, on every stretch of every train" {
  set_time_limit(120s)
  service = each(Service.all)
  tab = open_tab("/?train={service.name}&day=37")
  for keys in ["", "h h h", "h h", "backspace", "h ".repeat(8), "d"] {
    press_keys(tab, keys)
    for stretch in 0..service.stretches() {
      tab.type(slider, "{stretch}")
      waiting = tab.count(css(".figure[data-presence=waiting]"))
      expect headcount(tab) == "{service.commuters - waiting} of {service.commuters} seated"
    }
  }
}

test "each thumbnail has just those who ride its stretch" {
  tab = open_tab("/")
  press_keys(tab, "n up left left n n up right")
  expect tab.count(css(".thumbnail:nth-child(1) .footprint")) == 2
  expect tab.count(css(".thumbnail:nth-child(2) .footprint")) == 1
  expect tab.count(css(".thumbnail:nth-child(2) .coat-parasaurolophus")) == 1
}

test "choosing a ride goes to its first stretch, and scrubbing past its end lets go" {
  tab = open_tab("/")
  tab.click("Hank the Ankylosaurus rides from Basalt Bay to Cycad Cross. On the platform.")
  expect tab.value(slider) == "1" and tab.texts(css(".ride[aria-pressed=true]")) == ["Hank"]
  tab.press("up")
  expect tab.name_of(css(".ride.seated")).ends_with("Seated at column 3, row 3, facing east.")
  tab.press_in(slider, "left")
  expect tab.value(slider) == "0" and tab.count(css(".ride[aria-pressed=true]")) == 0
  expect tab.name_of(css(".ride.seated")).ends_with("Seated at column 3, row 3, facing east.")
}

test "each bar runs from its first stop to its last" {
  tab = open_tab("/")
  stops = tab.bounding_boxes(css(".stops b")).map(it => it.x + it.width / 2.0)
  bars = tab.bounding_boxes(css(".ride"))
  for who, (boards, leaves) in [(0, 1), (0, 1), (0, 2), (1, 2)] {
    expect (bars[who].x - stops[boards]).abs() < 4.0
    expect (bars[who].x + bars[who].width - stops[leaves]).abs() < 4.0
  }
}

test "a thumbnail has a passenger where the floor plan does" {
  tab = open_tab("/")
  press_keys(tab, "n n up right")
  floor = tab.bounding_boxes(css(".thumbnail:first-child .inside"))[0]
  val = tab.bounding_box(css(".thumbnail .footprint"))
  cell = floor.width / 5.0
  expect ((val.x - floor.x) / cell).round() == 3.0 and ((val.y - floor.y) / cell).round() == 1.0
}
