import test_tabs { css, open_tab }

with test_tabs

test "the first train's commuters wait on the platform with their tickets" {
  tab = open_tab("/")
  expect tab.texts(css(".ticket")) == ["Terry A→B", "Val A→B", "Percy A→C", "Hank B→C"]
  expect tab.count(css(".tile")) == 15 and tab.count(css(".door")) == 1
}
