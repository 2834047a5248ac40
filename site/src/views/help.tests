import test_tabs { css, open_tab }
import ../helpers/player { press_keys, seated }

with test_tabs

test "the help lists the keys, and they do nothing behind it" {
  tab = open_tab("/")
  tab.click("How to play")
  expect tab.has_text(css("dialog"), "Ask for a hint")
  press_keys(tab, "h escape")
  expect tab.count(css("dialog")) == 0 and seated(tab).is_empty()
}

test "the help explains each kind of wish" {
  tab = open_tab("/")
  tab.click("How to play")
  expect tab.texts(css("dialog .wishes li")).map(it => "{it.cut(':').0}")
    == ["a corner", "a snack", "a chat", "peace", "a warm seat"]
}
