import test_tabs { BrowserTab, css, wait }
import ../helpers { kit, open_page, text_of }
import ../rules/game { opening_gap }
import ../rules/shape { Leaf, shape_of }
import ../rules/stand { Stand }

with test_tabs

fn leaf_position(tab: BrowserTab, id: Int, leaf: Leaf, bearing: F64 = 0.0) -> Point {
  box = tab.bounding_box(css("#scene"))
  lens = Camera(poses.from_edge(0.0, bearing), Frame { width: box.width, height: box.height })
  lens.sight(shape_of(Stand(opening_gap).plants[id]).leaf_point(leaf)).at
}

fn click_at(tab: BrowserTab, at: Point) {
  tab.point_at(css("#scene"), at.x, at.y)
  tab.pointer_down()
  tab.pointer_up()
  wait(500ms)
}

test "clicking a leaf marks it and looks up from it, and clicking the forest does nothing" {
  set_time_limit(120s)
  tab = open_page()
  at = leaf_position(tab, kit, :west)
  expect tab.color_at(css("#scene"), at.x, at.y).b < 255
  click_at(tab, at)
  expect tab.color_at(css("#scene"), at.x, at.y).b == 255
  click_at(tab, Point { x: 700.0, y: 250.0 })
  expect text_of(tab, ".who h2") == "Kit the sapodilla"
  expect text_of(tab, ".leaves [aria-pressed=true] small") == "West"
}

test "a drag walks round the gap, and doesn't choose the leaf that it ends on" {
  set_time_limit(120s)
  tab = open_page()
  at = leaf_position(tab, kit, :top)
  tab.point_at(css("#scene"), at.x - 150.0, at.y)
  tab.pointer_down()
  tab.point_at(css("#scene"), at.x, at.y)
  tab.pointer_up()
  expect text_of(tab, ".who h2") == "Cleo the mahogany"
  click_at(tab, leaf_position(tab, kit, :top, bearing: 0.9))
  expect text_of(tab, ".who h2") == "Kit the sapodilla"
}

test "the arrow keys walk round the gap too" {
  set_time_limit(120s)
  tab = open_page()
  (key, bearing) = each(("left", 0.45), ("right", -0.45))
  tab.press_in("Kit", "enter")
  at = leaf_position(tab, kit, :top, bearing)
  expect tab.color_at(css("#scene"), at.x, at.y).b < 255
  for _ in 0..3 { tab.press_in(css("#scene"), key) }
  wait(500ms)
  expect tab.color_at(css("#scene"), at.x, at.y).b == 255
}
