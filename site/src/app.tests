// These tests run the shaders, and look at what they draw.
import shading { Vec2, direction }
import test_tabs { BrowserTab, TestColor, css, open_blank_tab, wait }
import ./atlas/geography { point_of, project }
import ./atlas/wetlands { Wetland, starting_flyway }
import ./scene/lens { Lens }
import ./scene/pools { radius_of }

with test_tabs

fn open_with_gpu() -> BrowserTab {
  tab = open_blank_tab()
  tab.add_gpu()
  tab.set_frame_rate(4)
  tab.visit("/")
  wait(1500ms)
  tab
}

fn color_at(tab: BrowserTab, point: Vec2) -> TestColor {
  (x, y) = Lens {}.pixel_of(point)
  tab.color_at(css("canvas"), x, y)
}

test "the sea and the lakes are blue, the desert is red, and the jungle is green" {
  set_time_limit(120s)
  tab = open_with_gpu()
  for water in [project(30, 135), project(59, 86), project(47.6, 87)].map(
    point => color_at(tab, point)
  ) {
    expect water.b > water.g > water.r
  }

  (desert, jungle) = (color_at(tab, project(29, 105)), color_at(tab, project(7, 67)))
  expect desert.r > desert.g and jungle.g > max(jungle.r, jungle.b)
}

// Twelve colors from a circle about a wetland, this many kilometers outside its edge.
fn colors_around(tab: BrowserTab, wetland: Wetland, beyond: F32) -> List<TestColor> {
  marsh = starting_flyway().marshes[wetland.id()]
  List.filled_by(
    12,
    k => color_at(
      tab,
      point_of(marsh.spot) + direction(F32(k) * 0.5236) * (radius_of(marsh) + beyond),
    ),
  )
}

fn is_water(color: TestColor) -> Bool { color.b > 130 and color.b > color.g > color.r + 40 }

fn is_orange(color: TestColor) -> Bool { color.r > 220 and 140 < color.g < 190 and color.b < 110 }

test "a marsh has water, and only an essential one has an orange ring" {
  set_time_limit(120s)
  tab = open_with_gpu()
  expect colors_around(tab, :mingan, -50).count(is_water) >= 8
  expect colors_around(tab, :platte, 50).all(is_orange)
  expect not colors_around(tab, :salt_lake, 50).any(is_orange)
}
