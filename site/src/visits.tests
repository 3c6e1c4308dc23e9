// Steps and questions that the page's tests share.
import shading { Vec2 }
import test_tabs { BoundingBox, BrowserTab, css, open_blank_tab, wait }
import ./atlas/geography { project }
import ./atlas/wetlands { Wetland }
import ./scene/lens { Lens }

// Without a GPU, a notice covers some of the map. An idle one draws nothing, which is far quicker.
pub type Gpu = missing | idle | drawing

// The exhibit is paused at its opening hour, with droughts turned off, unless it `is_running`. Then
// it has been left to itself for a second.
pub fn open_exhibit(
  window: (Int, Int) = (1280, 800),
  gpu: Gpu = :missing,
  is_running: Bool = false,
) -> BrowserTab {
  tab = open_blank_tab()
  if gpu != :missing { tab.add_gpu() }
  if gpu == :idle { tab.set_gpu_drawing(false) }

  // A test's GPU is drawn in software, so there are only a few frames in each second.
  tab.set_frame_rate(4)
  tab.resize(window.0, window.1)
  tab.visit("/")
  if is_running {
    wait(1s)
  } else {
    tab.click("Pause")
    tab.click("Droughts")
    wait(250ms)
  }

  tab
}

// From a pause, this runs for so many hours and up to 21 minutes more, and pauses again.
pub fn pass_hours(tab: BrowserTab, hours: Int) {
  // A long frame in fast forward is 315 of the world's minutes, and a short one at the usual pace
  // is 21.
  tab.click("Fast forward")
  wait(250ms * (hours * 60 / 315))
  tab.click("Fast forward")
  tab.set_frame_rate(20)
  wait(50ms * ((hours * 60 % 315) / 21 + 1))
  tab.click("Pause")
  tab.set_frame_rate(4)
  wait(500ms)
}

pub fn place_of(wetland: Wetland) -> Vec2 { project(wetland.north, wetland.west) }

// The pixel that a point is at, while the whole map shows.
pub fn pixel_of(tab: BrowserTab, point: Vec2) -> (F64, F64) {
  canvas = tab.bounding_box(css("canvas"))
  Lens { width: canvas.width.round(), height: canvas.height.round() }.pixel_of(point)
}

pub fn hover(tab: BrowserTab, point: Vec2) {
  (x, y) = pixel_of(tab, point)
  tab.point_at(css("canvas"), x, y)
}

// After a click, a test waits for the next frame. After a tap, it waits until another wouldn't be
// a double tap.
pub table Pointer | pause: Duration {
  mouse           | 250ms
  finger          | 750ms
}

// Touches a point while the whole map shows, after choosing the tool if one is named.
pub fn touch(tab: BrowserTab, point: Vec2, tool: Str? = none, using: Pointer = :mouse) {
  if tool is some(label) { tab.click(label) }
  touch_pixel(tab, pixel_of(tab, point), using: using)
}

pub fn touch_pixel(
  tab: BrowserTab,
  pixel: (F64, F64),
  using: Pointer = :mouse,
  pause: Duration? = none,
) {
  (x, y) = pixel
  match using {
    :mouse => {
      tab.point_at(css("canvas"), x, y)
      tab.pointer_down()
      tab.pointer_up()
    }
    :finger => {
      tab.finger_down(css("canvas"), x, y)
      tab.finger_up()
    }
  }

  wait(pause else using.pause)
}

pub fn drag(tab: BrowserTab, from: (F64, F64), to: (F64, F64)) {
  tab.point_at(css("canvas"), from.0, from.1)
  tab.pointer_down()
  tab.point_at(css("canvas"), to.0, to.1)
  tab.pointer_up()
}

pub const crosshair = "Crosshair, moved by the arrow keys"

pub fn marker(name: Str) -> Text { css(".marker [aria-label='{name}']") }

pub fn tag_with(words: Str) -> Text { css(".tag", text: words) }

pub fn tags_at(name: Str, class: Str = "tag") -> Text {
  css(".marker:has([aria-label='{name}']) + .tags .{class}")
}

// The pixel of the canvas that's at the middle of an element.
pub fn middle_of(tab: BrowserTab, target: Str) -> (F64, F64) {
  box = boxes_on_canvas(tab, target)[0]
  (box.x + box.width / 2.0, box.y + box.height / 2.0)
}

pub fn boxes_on_canvas(tab: BrowserTab, target: Str) -> List<BoundingBox> {
  canvas = tab.bounding_box(css("canvas"))
  tab.bounding_boxes(target)
    .map(box => BoundingBox { ..box, x: box.x - canvas.x, y: box.y - canvas.y })
}

// This waits for the toast to go, so that it can't be taken for the next.
pub fn has_said(tab: BrowserTab, words: Str) -> Bool {
  is_shown = tab.is_visible(words)
  wait(6s)
  is_shown and not tab.is_visible(words)
}

pub fn advice(tab: BrowserTab) -> Text { tab.texts(css(".advice")).join(" ") }

// The name on the card, if there is one.
pub fn card(tab: BrowserTab) -> Text { tab.texts(css(".marsh-card h2")).join("") }

pub fn has_ring(tab: BrowserTab, name: Str) -> Bool {
  tab.count(css(".tag.essential", text: name)) == 1
}

pub fn are_soras_cut_off(tab: BrowserTab) -> Bool {
  tab.texts(css(".species-table tbody tr"))[0].contains("No route")
}

// The board's counts of birds, from Arrived to Stranded.
pub fn board_counts(tab: BrowserTab) -> List<Int> { numbers_in(tab, css(".counts dd")) }

pub fn stranded(tab: BrowserTab) -> Int { board_counts(tab)[5] }

// The number in each match, such as 1200 for "1,200 stranded".
pub fn numbers_in(tab: BrowserTab, target: Str) -> List<Int> {
  tab.texts(target).map(text => text.cut(' ').0.replace(",", "").to_int() else panic("no number"))
}

// This moves the focus to the marsh, to read its card.
pub fn is_dry(tab: BrowserTab, name: Str) -> Bool {
  tab.focus(marker(name))
  tab.texts(css(".role")) == ["Drained. There's nothing to eat here."]
}
