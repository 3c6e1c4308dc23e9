// These tests run the shaders, and look at what they draw.
import shading { Vec2, direction, vec2 }
import test_tabs { BrowserTab, TestColor, css, wait }
import extra/gestures { Motion }
import ./atlas/geography { is_land, point_of, project }
import ./atlas/wetlands { Wetland, starting_flyway }
import ./scene/lens { Lens }
import ./scene/pools { radius_of }
import ./visits {
  advice, card, drag, hover, marker, middle_of, open_exhibit, place_of, stranded, touch,
}

with test_tabs

fn color_at(tab: BrowserTab, point: Vec2) -> TestColor {
  (x, y) = Lens {}.pixel_of(point)
  tab.color_at(css("canvas"), x, y)
}

test "the sea and the lakes are blue, the desert red, the jungle green and the Arctic snowy" {
  set_time_limit(40m)
  tab = open_exhibit(gpu: :drawing, is_running: true)

  // No birds fly over these.
  (pacific, hudson_bay, erie) = (project(30, 135), project(59, 80), project(42.2, 81.3))
  for point in [pacific, hudson_bay, erie] {
    water = color_at(tab, point)
    expect water.b > water.g > water.r
  }

  (desert, jungle) = (color_at(tab, project(29, 105)), color_at(tab, project(7, 67)))
  expect desert.r > desert.g and jungle.g > max(jungle.r, jungle.b)
  baffin = color_at(tab, project(71, 78))
  expect baffin.b > baffin.r + 15 and baffin.r > 55
}

// Twelve colors from a circle about a wetland, this many kilometers outside its edge.
fn colors_around(tab: BrowserTab, wetland: Wetland, beyond: F32) -> List<TestColor> {
  marsh = starting_flyway().marshes[wetland.id()]
  List.filled_by(
    12,
    k => color_at(
      tab,
      point_of(marsh.spot) + direction(F32(k) * 0.5236) * (radius_of(marsh) + beyond),
    ),
  )
}

fn is_water(color: TestColor) -> Bool { color.b > 130 and color.b > color.g > color.r + 40 }

fn is_orange(color: TestColor) -> Bool { color.r > 220 and 140 < color.g < 190 and color.b < 110 }

test "an ungrazed marsh has water and green reeds, and only an essential one has an orange ring" {
  set_time_limit(40m)
  tab = open_exhibit(gpu: :drawing, is_running: true)
  expect colors_around(tab, :mingan, -50).count(is_water) >= 8
  expect colors_around(tab, :mingan, -6).count(reeds => reeds.g > max(reeds.r, reeds.b) + 25) >= 8
  expect colors_around(tab, :platte, 52).all(is_orange)
  expect not colors_around(tab, :salt_lake, 52).any(is_orange)
}

// Twelve colors from the middle of the hop between two wetlands.
fn colors_between(tab: BrowserTab, from: Wetland, to: Wetland) -> List<TestColor> {
  (start, end) = (place_of(from), place_of(to))
  List.filled_by(12, k => color_at(tab, start.mix(end, 0.35 + F32(k) * 0.025)))
}

fn is_pink(color: TestColor) -> Bool { min(color.r, color.b) > color.g + 25 }

fn is_yellow(color: TestColor) -> Bool { color.r > color.g > 150 and color.g > color.b + 50 }

fn is_white(color: TestColor) -> Bool { min(color.r, min(color.g, color.b)) > 110 }

fn is_teal(color: TestColor) -> Bool { color.g > color.b > color.r + 40 }

fn is_blue(color: TestColor) -> Bool { color.b > 110 and color.b > color.g + 20 }

test "each species streams along its own hops in its own color, and a queue wheels over its marsh" {
  set_time_limit(40m)
  tab = open_exhibit(gpu: :drawing, is_running: true)
  expect colors_between(tab, :southampton, :james_bay).count(is_pink) >= 6
  expect colors_between(tab, :banks_island, :mills_lake).count(is_white) >= 6
  expect colors_between(tab, :platte, :salt_plains).count(is_yellow) >= 6
  expect colors_between(tab, :old_crow, :ramparts).count(is_teal) >= 6
  expect colors_between(tab, :yukon_delta, :copper_river).count(is_blue) >= 6
  expect not colors_between(tab, :mingan, :bigi_pan).any(color => color.g > 80)
  expect colors_around(tab, :platte, 130).count(is_yellow) >= 6
}

fn is_red(color: TestColor) -> Bool { color.r > 190 and max(color.g, color.b) < 110 }

fn is_mud(color: TestColor) -> Bool { color.r > color.g > color.b }

fn is_green(color: TestColor) -> Bool { color.g > 220 and color.g > max(color.r, color.b) + 50 }

test "the picture shows what each tool has done, and the stranded birds" {
  set_time_limit(40m)
  tab = open_exhibit(gpu: :drawing, is_running: true)
  ohio = project(40, 83)
  expect not is_water(color_at(tab, ohio)) and not colors_around(tab, :platte, 60).any(is_red)
  tab.set_gpu_drawing(false)
  touch(tab, place_of(:platte))
  touch(tab, place_of(:mingan))
  touch(tab, ohio, tool: "Add")
  touch(tab, place_of(:chapala), tool: "Protect")
  wait(500ms)
  tab.set_gpu_drawing(true)
  wait(500ms)

  expect colors_around(tab, :platte, 60).count(is_red) >= 9
  expect colors_around(tab, :mingan, -50).all(is_mud)
  expect is_water(color_at(tab, ohio))
  expect colors_around(tab, :chapala, 20).all(is_green)
}

test "the map comes back as it was after the GPU has been lost" {
  set_time_limit(40m)
  tab = open_exhibit(gpu: :drawing, is_running: true)
  touch(tab, place_of(:mingan))
  tab.lose_gpu(missing_for: 1s)
  wait(3s)
  expect colors_around(tab, :mingan, -50).all(is_mud)
  expect colors_around(tab, :orinoco, 52).all(is_orange)
}

test "zooming and dragging move the picture, the labels and the pointer together" {
  set_time_limit(40m)
  tab = open_exhibit(gpu: :drawing, is_running: true)
  tab.click("Zoom in")
  drag(tab, (700.0, 300.0), (500.0, 600.0))
  wait(250ms)

  (start_x, start_y) = Lens {}.pixel_of(place_of(:mingan))
  (x, y) = (start_x * 2.0 - 640.0 - 200.0, start_y * 2.0 - 400.0 + 300.0)
  expect is_water(tab.color_at(css("canvas"), x, y))
  (marker_x, marker_y) = middle_of(tab, marker("Mingan Islands"))
  expect (marker_x - x).abs() < 1.0 and (marker_y - y).abs() < 1.0
  tab.point_at(css("canvas"), x, y)
  expect card(tab) == "Mingan Islands"
}

test "following a species dims the others, but not the stranded, and shows its route and range" {
  set_time_limit(40m)
  tab = open_exhibit(gpu: :drawing, is_running: true)
  touch(tab, place_of(:platte))
  tab.click("Red knot")
  hover(tab, place_of(:cabo_rojo))
  wait(2s)
  expect not colors_between(tab, :banks_island, :mills_lake).any(is_white)
  expect colors_around(tab, :platte, 60).count(is_red) >= 9
  expect colors_between(tab, :orinoco, :bigi_pan).any(color => min(color.r, color.g) > 235)
  expect is_pink(color_at(tab, place_of(:cabo_rojo) + vec2(1600, 0)))
  expect not is_pink(color_at(tab, place_of(:cabo_rojo) + vec2(1650, 0)))
}

test "the land where a marsh would close a gap is hatched, and digging there does close it" {
  set_time_limit(40m)
  tab = open_exhibit(gpu: :drawing, is_running: true)
  (site, too_far) = (project(5, 63), project(2, 56))
  (plain_site, plain_far) = (color_at(tab, site), color_at(tab, too_far))
  touch(tab, place_of(:orinoco))
  expect tab.has_text(css("tbody"), "No route")
  tab.click("Add")
  wait(250ms)
  expect color_at(tab, site).r > plain_site.r + 20 and color_at(tab, too_far).r < plain_far.r + 5
  touch(tab, site)
  expect not tab.has_text(css("tbody"), "No route")
}

test "only one gap is hatched: that of the species that's followed, or else the first one's" {
  set_time_limit(40m)
  tab = open_exhibit(gpu: :drawing)
  for wetland in [Wetland.platte, :orinoco] { touch(tab, place_of(wetland)) }
  (iowa, guiana) = (project(42, 94), project(5, 63))
  (plain_iowa, plain_guiana) = (color_at(tab, iowa), color_at(tab, guiana))
  tab.click("Add")
  wait(250ms)
  expect advice(tab) == "The gap is too wide for soras and red knots. Choose Add, and bridge it."
  yellowed = color_at(tab, iowa)
  expect yellowed.r > plain_iowa.r + 15 and yellowed.r > yellowed.b + 15
  expect color_at(tab, guiana) == plain_guiana

  tab.click("Red knot")
  wait(250ms)
  pinked = color_at(tab, guiana)
  expect pinked.r > plain_guiana.r + 15 and pinked.b > plain_guiana.b + 15
  expect color_at(tab, iowa) == plain_iowa
}

test "stranded birds aren't hidden by another species' queue at the same marsh" {
  set_time_limit(40m)
  tab = open_exhibit(gpu: :drawing, is_running: true)
  tab.set_gpu_drawing(false)

  // Teal can then get no farther than Cuba, where the sandpipers now have to feed too.
  touch(tab, place_of(:fonseca))
  wait(12s)
  tab.set_gpu_drawing(true)
  wait(500ms)
  expect colors_around(tab, :cauto, 100).count(is_red) >= 9
}

test "birds that are counted as stranded in a pause are red, even just after the hour" {
  set_time_limit(40m)
  tab = open_exhibit(gpu: :drawing, is_running: true)
  tab.set_gpu_drawing(false)
  tab.click("Pause")
  touch(tab, place_of(:platte))

  // The world goes on a frame at a time, which is about eight of its minutes.
  tab.set_frame_rate(50)
  wait(250ms)
  while stranded(tab) == 0 {
    for _ in 0..2 {
      tab.click("Pause")
      wait(20ms)
    }
  }

  tab.set_gpu_drawing(true)
  wait(40ms)
  expect colors_around(tab, :platte, 130).count(is_red) >= 6
}

test "land that's too close to a marsh to dig isn't hatched" {
  set_time_limit(40m)
  tab = open_exhibit(gpu: :drawing, is_running: true)
  tab.click("Pause")
  touch(tab, place_of(:tamiahua))
  (site, too_close) =
    (place_of(:tehuantepec) - vec2(350, 100), place_of(:tehuantepec) - vec2(140, 80))
  (plain_site, plain_close) = (color_at(tab, site), color_at(tab, too_close))
  tab.click("Add")
  wait(250ms)
  expect color_at(tab, site).r > plain_site.r + 15
  expect color_at(tab, too_close).r < plain_close.r + 5
}

test "a marsh can be dug on a cape" {
  set_time_limit(40m)
  tab = open_exhibit(gpu: :drawing, is_running: true)
  cape = vec2(11_165, 8795)
  jungle = color_at(tab, cape)
  expect jungle.g > jungle.b
  tab.set_gpu_drawing(false)
  touch(tab, cape, tool: "Add")
  expect tab.count(marker("New Marsh 1")) == 1
}

test "the coast that's drawn is the one that digging goes by, to within 6 km" {
  set_time_limit(40m)
  tab = open_exhibit(gpu: :drawing, is_running: true)

  // This closes in on Venezuela, which has jungle to the south and no birds overhead.
  var lens = Lens {}
  for _ in 0..3 { tab.click("Zoom in") }
  for _ in 0..4 { drag(tab, (880.0, 600.0), (200.0, 100.0)) }
  lens.follow(Motion { x: 640.0, y: 400.0, scale: 8.0 })
  lens.follow(Motion { x: 640.0, y: 400.0, dx: 4.0 * -680.0, dy: 4.0 * -500.0 })
  wait(500ms)
  for x in 10_900..11_400 by 50 {
    var coast = vec2(F32(x), 9100)
    while is_land(coast) { coast.y -= 1 }
    (land, sea) = (lens.pixel_of(coast + vec2(0, 6)), lens.pixel_of(coast - vec2(0, 6)))
    (green, blue) =
      (tab.color_at(css("canvas"), land.0, land.1), tab.color_at(css("canvas"), sea.0, sea.1))
    expect green.g > green.b and blue.b > blue.g
  }
}

// Waits for water to ebb and rings to fade.
fn let_settle(tab: BrowserTab) {
  tab.set_gpu_drawing(false)
  wait(2s)
  tab.set_gpu_drawing(true)
  wait(500ms)
}

test "a removed marsh leaves plain land, and gives the Platte back its ring" {
  set_time_limit(40m)
  tab = open_exhibit(gpu: :drawing, is_running: true)
  tab.click("Pause")
  (iowa, quebec) = (project(41.5, 96), project(55, 70))
  wait(250ms)
  (plain_iowa, plain_quebec) = (color_at(tab, iowa), color_at(tab, quebec))
  touch(tab, iowa, tool: "Add")
  touch(tab, quebec, tool: "Add")
  let_settle(tab)
  expect is_water(color_at(tab, iowa)) and not colors_around(tab, :platte, 52).any(is_orange)

  // One goes while it's wet, and the other while it's dry.
  touch(tab, quebec, tool: "Drain")
  touch(tab, iowa, tool: "Remove")
  touch(tab, quebec, tool: "Remove")
  let_settle(tab)
  expect color_at(tab, iowa) == plain_iowa and color_at(tab, quebec) == plain_quebec
  expect colors_around(tab, :platte, 52).all(is_orange)

  // The next marsh is drawn in its own place from its first frame.
  ohio = project(40, 83)
  touch(tab, ohio, tool: "Add")
  expect is_water(color_at(tab, ohio))
}

test "birds that are stranded where a marsh was removed are still red" {
  set_time_limit(40m)
  (tab, site) = (open_exhibit(gpu: :drawing, is_running: true), project(41.5, 96))
  tab.set_gpu_drawing(false)
  touch(tab, site, tool: "Add")
  wait(8s)
  touch(tab, site, tool: "Remove")
  let_settle(tab)
  pile = List.filled_by(12, k => color_at(tab, site + direction(F32(k) * 0.5236) * 130))
  expect pile.count(is_red) >= 9 and not is_water(color_at(tab, site))
}
