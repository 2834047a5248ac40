import test_tabs { css, open_tab }
import ../helpers/player { drawn_at, presence, press_keys, tap_cell, tap_slot }

with test_tabs

test "one tap chooses a passenger, the next seats it, and another turns it" {
  tab = open_tab("/")
  tap_slot(tab, 2)
  tap_cell(tab, 1, 1)
  expect drawn_at(tab, "parasaurolophus") == "0,0 to 2,1"
  tap_cell(tab, 1, 1)
  expect drawn_at(tab, "parasaurolophus") == "1,0 to 2,2"
  expect tab.texts(css(".seated .ticket")) == ["Percy A→C"]
}

test "a tap on the floor lets go of a passenger that has sat down, and doesn't move it" {
  tab = open_tab("/")
  tap_slot(tab, 0)
  tap_cell(tab, 0, 1)
  expect tab.count(css(".figure.held")) == 1
  tap_cell(tab, 4, 0)
  expect tab.count(css(".figure.held")) == 0 and drawn_at(tab, "pteranodon") == "0,0 to 1,2"
}

test "the keys bring a passenger in, move it up to the walls, and send it back" {
  tab = open_tab("/")
  press_keys(tab, "n n r up")
  expect drawn_at(tab, "velociraptor") == "2,1 to 3,2"
  press_keys(tab, "up up up right right right")
  expect drawn_at(tab, "velociraptor") == "3,0 to 4,1"
  tab.press("backspace")
  expect presence(tab, "velociraptor") == "waiting"
}

test "a passenger is held over a seat that's taken, and goes back if it's let go" {
  tab = open_tab("/")
  press_keys(tab, "n up left left n up left")
  expect presence(tab, "velociraptor") == "lifted"
  expect tab.count(css(".contested")) == 1
  expect tab.attribute(css(".contested"), "transform") == "translate(100.0 100.0)"
  tab.press("escape")
  expect drawn_at(tab, "velociraptor") == "2,1 to 3,2" and tab.count(css(".contested")) == 0
}

test "those who have left make room, and those who are still to board don't" {
  tab = open_tab("/")
  press_keys(tab, "n up left left n n n up left")
  expect presence(tab, "ankylosaurus") == "aboard" and presence(tab, "pteranodon") == "elsewhere"
  tap_slot(tab, 2)
  expect presence(tab, "ankylosaurus") == "aboard" and presence(tab, "pteranodon") == "ghost"
  tap_slot(tab, 0)
  tap_slot(tab, 2)
  expect presence(tab, "ankylosaurus") == "ghost"
  press_keys(tab, "up left")
  expect presence(tab, "parasaurolophus") == "lifted"
}

test "a cell isn't marked as contested for someone who'll have left by then" {
  tab = open_tab("/")
  press_keys(tab, "n up left left n n up up right n up up")
  expect presence(tab, "ankylosaurus") == "lifted" and tab.count(css(".contested")) == 1
  expect tab.attribute(css(".contested"), "transform") == "translate(200.0 0.0)"
}
