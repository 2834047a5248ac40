// Screens of other kinds and sizes, and the boxes on them. A size is a width and a height.
import test_tabs { BoundingBox, BrowserTab, open_blank_tab }

// The screen is set up before the page loads, which touch needs.
pub fn open_on_screen(address: Str, is_touch: Bool = true, size: (Int, Int)? = none) -> BrowserTab {
  tab = open_blank_tab()
  if is_touch { tab.add_touch_screen() }
  if size is some((width, height)) { tab.resize(width, height) }
  tab.visit(address)
  tab
}

pub fn window_of(size: (Int, Int)) -> BoundingBox {
  BoundingBox { x: 0.0, y: 0.0, width: F64(size.0), height: F64(size.1) }
}

pub fn holds(outer: BoundingBox, box: BoundingBox) -> Bool {
  outer.x <= box.x
    and box.x + box.width <= outer.x + outer.width + 0.5
    and outer.y <= box.y
    and box.y + box.height <= outer.y + outer.height + 0.5
}
