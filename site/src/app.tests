// These tests run the shaders, and look at what they draw.
import shading { Vec2 }
import test_tabs { BrowserTab, TestColor, css, open_blank_tab, wait }
import ./atlas/geography { project }
import ./scene/lens { Lens }

with test_tabs

fn open_with_gpu() -> BrowserTab {
  tab = open_blank_tab()
  tab.add_gpu()
  tab.visit("/")
  wait(50ms)
  tab
}

fn color_at(tab: BrowserTab, point: Vec2) -> TestColor {
  (x, y) = Lens {}.pixel_of(point)
  tab.color_at(css("canvas"), x, y)
}

test "the sea and the lakes are blue, the desert is red, and the jungle is green" {
  set_time_limit(120s)
  tab = open_with_gpu()
  for water in [project(30, 135), project(59, 86), project(47.6, 87)].map(
    point => color_at(tab, point)
  ) {
    expect water.b > water.g > water.r
  }

  (desert, jungle) = (color_at(tab, project(29, 105)), color_at(tab, project(7, 67)))
  expect desert.r > desert.g and jungle.g > max(jungle.r, jungle.b)
}
