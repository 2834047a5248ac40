import test_tabs { css, open_tab }
import ../helpers/marks { marks }
import ../helpers/player { notice, open_seated, press_keys, tap_slot }
import ../rules/samples { first, misses_the_corner }

with test_tabs

test "the Express has five open wishes from five commuters, and twelve hints grant them all" {
  tab = open_tab("/?train=express&day=37")
  expect tab.texts(css(".wishes li")) == [
    "Dot wishes for a chat: to touch Val (open).",
    "Pip wishes for a corner: to cover a corner square (open).",
    "Hank wishes for a corner: to cover a corner square (open).",
    "Percy wishes for a warm seat: to share a square with Rex (open).",
    "Gail wishes for peace: not to touch Percy (open).",
  ]

  expect tab.count(css("#scene .wish-mark")) == 5
  expect marks(tab, :platform).has("Percy's open warm_seat") and marks(tab, :car).is_empty()
  press_keys(tab, "h ".repeat(12))
  for stretch in 0..5 {
    tab.type("Stretch of the line", "{stretch}")
    expect tab.texts(css(".wishes li")).count(it => it.ends_with("(granted).")) == 5
  }
}

test "a wish is told to whoever chooses the wisher, by touch or by key, and describes its ride" {
  tab = open_tab("/")
  if each(false, true) { tap_slot(tab, 1) } else { press_keys(tab, "n n") }
  wish = "Val wishes for a corner: to cover a corner square (open)."
  expect notice(tab) == "Val the Velociraptor rides from Amber Gate to Basalt Bay. {wish}"
  expect tab.attribute(css(".ride.coat-velociraptor"), "aria-describedby") == "wish-1"
  expect tab.texts(css("#wish-1")) == [wish] and tab.count(css(".ride[aria-describedby]")) == 1
}

test "a missed wish doesn't hold up Depart, and the last hint says that it's out of reach" {
  tab = open_seated(first, misses_the_corner)
  press_keys(tab, "n n")
  expect notice(tab)
    .ends_with("All aboard! Val wishes for a corner: to cover a corner square (missed).")
  expect tab.is_enabled("Depart") and tab.is_disabled("Hint")
  press_keys(tab, "n n backspace h")
  expect notice(tab)
    == "The conductor shows Hank to a seat. Not every wish can be granted from here. Everyone fits now."
}
