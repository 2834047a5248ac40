import test_tabs { BrowserTab, css, open_tab }
import ../helpers/player {
  drag_from_slot, drawn_at, point_at_cell, point_at_slot, presence, press_keys,
}

with test_tabs

const scene = css("#scene")

// Val sits in the top left corner, and has been dragged by the tail to the middle of the car.
fn mid_drag() -> BrowserTab {
  tab = open_tab("/")
  press_keys(tab, "n n up up left left escape")
  expect drawn_at(tab, "velociraptor") == "0,0 to 1,1"
  point_at_cell(tab, 0, 0)
  tab.pointer_down()
  point_at_cell(tab, 3, 1)
  tab
}

test "a passenger is dragged from the platform by its middle, and lands where it's shown" {
  tab = open_tab("/")
  drag_from_slot(tab, 3, 310.0, 60.0)
  expect presence(tab, "ankylosaurus") == "dragged"
  shown = tab.bounding_box(css(".landing"))
  tab.pointer_up()
  expect drawn_at(tab, "ankylosaurus") == "2,0 to 4,1"
  expect (tab.bounding_box(css(".figure.held .footprint")).x - shown.x).abs() < 1.0
}

test "in the car, it's held by the part that was grabbed" {
  tab = mid_drag()
  tab.pointer_up()
  expect drawn_at(tab, "velociraptor") == "3,1 to 4,2"
}

test "a turn during a drag goes about the pointer" {
  tab = mid_drag()
  tab.press("r")
  expect presence(tab, "velociraptor") == "dragged"
  tab.pointer_up()
  expect drawn_at(tab, "velociraptor") == "2,1 to 3,2"
}

test "dropping it outside the car sends it back" {
  tab = mid_drag()
  point_at_slot(tab, 0)
  tab.pointer_up()
  expect presence(tab, "velociraptor") == "waiting" and tab.count(css(".ride.seated")) == 0
}

test "a drag that's cut short by a key changes nothing" {
  set_time_limit(120s)
  tab = mid_drag()
  press_keys(tab, each("escape", "n", "]", "] n n"))
  point_at_cell(tab, 3, 0)
  tab.pointer_up()
  tab.press("[")
  expect drawn_at(tab, "velociraptor") == "0,0 to 1,1" and tab.count(css(".ride.seated")) == 1
}

test "a right click turns a passenger that wasn't chosen" {
  tab = open_tab("/")
  press_keys(tab, "n up escape")
  point_at_cell(tab, 2, 1)
  tab.right_click(scene)
  expect drawn_at(tab, "pteranodon") == "1,1 to 3,2"
}

test "a second finger turns, and a touch that's interrupted leaves the platform as it was" {
  tab = open_tab("/")
  tab.finger_down(scene, -25.0, 390.0)
  tab.finger_move(scene, 100.0, 50.0)
  tab.finger_down(scene, 400.0, 200.0, finger: 2)
  tab.finger_up(finger: 2)
  tab.finger_up()
  expect drawn_at(tab, "pteranodon") == "0,0 to 2,1"
  tab.finger_down(scene, 125.0, 390.0)
  tab.finger_move(scene, 350.0, 150.0)
  expect presence(tab, "velociraptor") == "dragged"
  tab.cancel_touch()
  expect presence(tab, "velociraptor") == "waiting"
}

test "a press on one train doesn't drag anyone on the next" {
  tab = open_tab("/?train=dawn&day=2")
  tab.click("Previous day")
  point_at_slot(tab, 0)
  tab.pointer_down()
  tab.back()
  point_at_cell(tab, 2, 1)
  tab.pointer_up()
  expect tab.texts(css(".day")) == ["Day 2"] and tab.count(css(".ride.seated")) == 0
}
