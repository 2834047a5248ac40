import test_tabs { css, open_tab }

with test_tabs

test "the address names the train, and gives a friend the same puzzle" {
  tab = open_tab("/")
  expect tab.address() == "/?train=dawn&day=1"
  tab.click(css(".departures a", showing: "Early Bird"))
  yesterday = tab.texts(css(".ticket"))
  tab.click("Next day")
  expect tab.address() == "/?train=early&day=2" and tab.count(css(".ticket")) == 6
  expect tab.texts(css(".ticket")) != yesterday
  expect open_tab(tab.address(), browser: "friend").texts(css(".ticket"))
    == tab.texts(css(".ticket"))
  tab.back()
  expect tab.texts(css(".ticket")) == yesterday
}

test "a mangled address still gives a puzzle" {
  tab = open_tab(each("/?train=ghost", "/?train=dawn&day=0", "/?train=dawn&day=x", "/?day=2"))
  expect tab.texts(css(".day")) == ["Day 1"] and tab.count(css(".ticket")) == 4
}

// rules/published.tests pins the puzzles in native code. This does it in the page's JavaScript.
test "an old link gives the same puzzle, even if its day is too large for a JavaScript number" {
  tab = open_tab("/?train=express&day=9007199254740993")
  expect tab.texts(css(".ticket")) == [
    "Dot A→B", "Gail A→C", "Trish A→D", "Hank A→D", "Percy B→E", "Pip B→F", "Brenda C→D", "Ken D→E",
    "Stella D→F", "Val D→F", "Rex E→F", "Terry E→F",
  ]
}
