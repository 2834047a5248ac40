// Several tabs of one browser, which share what's saved.
import test_tabs { open_tab }
import ../helpers/player { press_keys, seated }
import ../helpers/record { record_in, set_record }

with test_tabs

test "two tabs don't erase each other's trains" {
  (one, two) = (open_tab("/?train=dawn&day=1"), open_tab("/?train=early&day=1"))
  one.press("h")
  press_keys(two, "h h")
  one.press("h")
  two.reload()
  one.reload()
  expect seated(one).size == 2 and seated(two).size == 2
}

test "a move in a tab that was left open doesn't erase what was done in another" {
  (old_tab, new_tab) = (open_tab("/"), open_tab("/"))
  press_keys(new_tab, "h h h")
  old_tab.press("h")
  expect seated(open_tab("/")) == ["Terry", "Val", "Percy", "Hank"]
}

test "nor does a move in a tab that was asleep, and didn't hear of that work" {
  elsewhere = open_tab("/", browser: "elsewhere")
  press_keys(elsewhere, "h h h")
  tab = open_tab("/")
  set_record(tab, record_in(elsewhere), is_heard: false)
  tab.press("h")
  tab.reload()
  expect seated(tab) == ["Terry", "Val", "Percy", "Hank"]
}

test "nor does its Undo" {
  (old_tab, new_tab) = (open_tab("/"), open_tab("/"))
  old_tab.press("h")
  new_tab.reload()
  press_keys(new_tab, "h h h")
  old_tab.press("ctrl+z")
  expect seated(open_tab("/")) == ["Terry", "Val", "Percy", "Hank"]
}

test "a journey plays on while another tab changes the seats, which show afterward" {
  (watching, other) = (open_tab("/"), open_tab("/"))
  press_keys(watching, "h h h h d")
  press_keys(other, "n backspace")
  expect watching.is_visible("Pause") and seated(watching).size == 4
  watching.click("Back to the plan")
  expect seated(watching) == ["Val", "Percy", "Hank"]
}

test "only another tab's work on this train lets go of a passenger and ends Undo" {
  (tab, other) = (open_tab("/"), open_tab("/?train=dawn&day=2"))
  tab.press("h")
  other.press("h")
  other.click("Previous day")
  expect tab.is_enabled("Turn") and tab.is_enabled("Undo")
  other.press("h")
  expect tab.is_disabled("Turn") and tab.is_disabled("Undo") and seated(tab).size == 2
}
