// Steps that the page's tests share.
import shading { Vec2 }
import test_tabs { BoundingBox, BrowserTab, css, open_blank_tab, wait }
import ./atlas/geography { project }
import ./atlas/wetlands { Wetland }
import ./scene/lens { Lens }

// A test's GPU is drawn in software, so there are only a few frames in each second.
pub fn open_exhibit(has_gpu: Bool = false) -> BrowserTab {
  tab = open_blank_tab()
  if has_gpu { tab.add_gpu() }
  tab.set_frame_rate(4)
  tab.visit("/")
  wait(1s)
  tab
}

// The exhibit at its opening hour, with droughts turned off.
pub fn open_paused() -> BrowserTab {
  tab = open_blank_tab()
  tab.set_frame_rate(4)
  tab.visit("/")
  tab.click("Pause")
  tab.click("Droughts")
  wait(250ms)
  tab
}

// The same in a window of this size. It has a GPU that draws nothing, since without one a notice
// would cover some of the map.
pub fn open_paused_at(width: Int, height: Int) -> BrowserTab {
  tab = open_blank_tab()
  tab.add_gpu()
  tab.set_gpu_drawing(false)
  tab.set_frame_rate(4)
  tab.resize(width, height)
  tab.visit("/")
  tab.click("Pause")
  tab.click("Droughts")
  wait(250ms)
  tab
}

pub fn place_of(wetland: Wetland) -> Vec2 { project(wetland.north, wetland.west) }

pub fn hover(tab: BrowserTab, point: Vec2) {
  (x, y) = Lens {}.pixel_of(point)
  tab.point_at(css("canvas"), x, y)
}

// Clicks on the map, and waits for the next frame.
pub fn touch(tab: BrowserTab, point: Vec2) {
  hover(tab, point)
  tab.pointer_down()
  tab.pointer_up()
  wait(250ms)
}

pub fn use(tab: BrowserTab, tool: Str, point: Vec2) {
  tab.click(tool)
  touch(tab, point)
}

pub fn marker(name: Str) -> Text { css(".marker [aria-label='{name}']") }

pub fn tag_with(words: Str) -> Text { css(".tag", text: words) }

// The pixel of the canvas that's at the middle of an element.
pub fn middle_of(tab: BrowserTab, target: Str) -> (F64, F64) {
  box = boxes_on_canvas(tab, target)[0]
  (box.x + box.width / 2.0, box.y + box.height / 2.0)
}

pub fn boxes_on_canvas(tab: BrowserTab, target: Str) -> List<BoundingBox> {
  canvas = tab.bounding_box(css("canvas"))
  tab.bounding_boxes(target)
    .map(box => BoundingBox { ..box, x: box.x - canvas.x, y: box.y - canvas.y })
}

// Touches a pixel of the canvas with a finger, and waits.
pub fn tap(tab: BrowserTab, pixel: (F64, F64), pause: Duration = 750ms) {
  tab.finger_down(css("canvas"), pixel.0, pixel.1)
  tab.finger_up()
  wait(pause)
}

// The pixel that a point is at, while the whole map shows.
pub fn pixel_of(tab: BrowserTab, point: Vec2) -> (F64, F64) {
  canvas = tab.bounding_box(css("canvas"))
  Lens { width: canvas.width.round(), height: canvas.height.round() }.pixel_of(point)
}

// This waits for the toast to go, so that it can't be taken for the next.
pub fn has_said(tab: BrowserTab, words: Str) -> Bool {
  is_shown = tab.is_visible(words)
  wait(6s)
  is_shown and not tab.is_visible(words)
}

// The name on the card, if there is one.
pub fn card(tab: BrowserTab) -> Text { tab.texts(css(".marsh-card h2")).join("") }

pub fn are_soras_cut_off(tab: BrowserTab) -> Bool {
  tab.texts(css(".species-table tbody tr"))[0].contains("No route")
}

// The number in each match, such as 1200 for "1,200 stranded".
pub fn numbers_in(tab: BrowserTab, selector: Str) -> List<Int> {
  tab.texts(css(selector))
    .map(text => text.cut(' ').0.replace(",", "").to_int() else panic("no number"))
}

// From a pause, this runs for so many hours and up to 21 minutes more, and pauses again.
pub fn pass_hours(tab: BrowserTab, hours: Int) {
  // A long frame in fast forward is 315 of the world's minutes, and a short one at the usual pace
  // is 21.
  tab.click("Fast forward")
  wait(250ms * (hours * 60 / 315))
  tab.click("Fast forward")
  tab.set_frame_rate(20)
  wait(50ms * ((hours * 60 % 315) / 21 + 1))
  tab.click("Pause")
  tab.set_frame_rate(4)
  wait(500ms)
}
