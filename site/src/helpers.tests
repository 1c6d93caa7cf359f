import test_tabs { BrowserTab, TestColor, css, open_tab, wait }
import ./rules/space { Vec }

pub fn open_page() -> BrowserTab {
  tab = open_tab("/")
  tab.set_frame_rate(4)
  wait(500ms)
  tab
}

pub fn text_of(tab: BrowserTab, selector: Str) -> Text { tab.texts(css(selector)).join(" | ") }

// Where the upward view should have a direction, with south at the top and east on the right.
pub fn sky_position(tab: BrowserTab, direction: Vec) -> (F64, F64) {
  middle = tab.bounding_box(css("#sky")).width / 2.0
  radius = middle - 16.0
  (middle + radius * direction.east, middle + radius * direction.north)
}

pub fn sky_color(tab: BrowserTab, direction: Vec, layer: Str = "#sky") -> TestColor {
  (x, y) = sky_position(tab, direction)
  tab.color_at(css(layer), x, y)
}
