import test_tabs { BrowserTab, css, open_tab }
import ./player { presence }

with test_tabs

// Expects that every match is wholly in the window, which hasn't been scrolled.
fn expect_on_screen(tab: BrowserTab, part: Str, size: (Int, Int)) {
  for box in tab.bounding_boxes(css(part)) {
    expect box.x >= 0.0 and box.x + box.width <= F64(size.0)
    expect box.y >= 0.0 and box.y + box.height <= F64(size.1)
  }
}

test "on a phone that's on its side, the Express shows whole, and Terry can be dragged aboard" {
  size = each((844, 390), (667, 375))
  tab = open_tab("/?train=express&day=37")
  tab.resize(size.0, size.1)
  expect tab.count(css(".ticket")) == 12
  for part in ["#scene .floor", ".ticket", ".notice p", ".line-map", ".tools > *"] {
    expect_on_screen(tab, part, size)
  }

  tab.drag(css(".slot.coat-pteranodon .patch"), css("#scene .floor"))
  expect presence(tab, "pteranodon") == "aboard"
}
