// What a touch on the page counts for.
import random
import shading { vec2 }
import test_tabs { BrowserTab, css, wait }
import ../atlas/geography { project }
import ../atlas/wetlands { Wetland }
import ../visits {
  are_soras_cut_off, boxes_on_canvas, card, drag, is_dry, marker, middle_of, open_exhibit,
  pass_hours, pixel_of, place_of, tag_with, tags_at, touch, touch_pixel,
}

with test_tabs

test "on a phone, a touch on a name is for that marsh, and Add goes through it" {
  set_time_limit(10m)
  tab = open_exhibit(window: (390, 844), gpu: :idle)
  tab.click("Look")
  names = tab.texts(css(".tag"))
  expect names.size == 6
  for name in names {
    touch_pixel(tab, middle_of(tab, tag_with(name)), using: :finger)
    expect card(tab) == name
  }

  tab.click("Drain")
  touch_pixel(tab, middle_of(tab, tag_with("Platte River")), using: :finger)
  expect is_dry(tab, "Platte River") and not is_dry(tab, "Great Salt Lake")
  expect are_soras_cut_off(tab)

  tab.resize(1280, 800)
  tab.click("Start over")
  tab.click("Pause")
  tab.click("Add")
  wait(250ms)
  (x, y) = middle_of(tab, tag_with("Platte River"))
  touch_pixel(tab, (x, y), using: :finger)
  (dug_x, dug_y) = middle_of(tab, marker("New Marsh 1"))
  expect (dug_x - x).abs() < 0.5 and (dug_y - y).abs() < 0.5
}

test "every part of every kind of tag is for its own marsh, with any tool but Add" {
  set_time_limit(20m)
  tab = open_exhibit(gpu: :idle)
  tab.click("Droughts")
  for wetland in [Wetland.platte, :fraser, :james_bay] {
    tab.press_in(marker(wetland.title), "enter")
  }

  pass_hours(tab, 340)
  tab.click("Teal")
  tab.click("Close the report")
  expect tab.count(css(".tag.weather")) == 1 and tab.count(css(".tag.stranded")) > 3
  var turn = 0
  for (width, height) in [(1280, 800), (1024, 768), (390, 844)] {
    tab.resize(width, height)
    wait(500ms)
    for wetland in Wetland.all {
      its_tags = tags_at(wetland.title)
      if tab.count(its_tags) == 0 { continue }
      for box in boxes_on_canvas(tab, its_tags) {
        turn += 1
        tab.press(["l", "d", "p", "r"][turn % 4])
        for share in [0.0, 0.5, 1.0] {
          tab.point_at(
            css("canvas"),
            box.x + share * (box.width - 1.0),
            box.y + share * (box.height - 1.0),
          )
          expect card(tab) == wetland.title
        }
      }
    }
  }
}

test "a double tap with Remove only removes the marsh that was tapped" {
  set_time_limit(10m)
  tab = open_exhibit(window: (1024, 768), gpu: :idle)
  touch(tab, place_of(:platte), tool: "Drain", using: :finger)
  for west in [F32(92.5), 95.2] { touch(tab, project(41.5, west), tool: "Add", using: :finger) }
  pass_hours(tab, 100)
  tab.click("Remove")
  first = middle_of(tab, marker("New Marsh 1"))
  tab.set_frame_rate(20)
  touch_pixel(tab, first, using: :finger, pause: 100ms)
  touch_pixel(tab, first, using: :finger, pause: 1s)
  expect tab.count(marker("New Marsh 1")) == 0 and tab.count(marker("New Marsh 2")) == 1
  expect not are_soras_cut_off(tab) and tab.texts(css(".toasts")).join("") == ""

  touch_pixel(tab, middle_of(tab, marker("New Marsh 2")), using: :finger)
  expect tab.count(css(".marker")) == 49 and are_soras_cut_off(tab)
}

test "from close up, a touch on the sea beside a marsh does nothing" {
  set_time_limit(10m)
  tab = open_exhibit(gpu: :idle)
  touch(tab, project(35.5, 77), tool: "Add", using: :finger)
  for _ in 0..3 { tab.click("Zoom in") }
  for _ in 0..2 {
    (x, y) = middle_of(tab, marker("New Marsh 1"))
    drag(tab, (880.0, 500.0), (880.0 + max(640.0 - x, -800.0), 900.0 - y))
  }

  (x, y) = middle_of(tab, marker("New Marsh 1"))
  expect (x - 640.0).abs() < 2.0 and (y - 400.0).abs() < 2.0
  for tool in ["Drain", "Remove"] {
    tab.click(tool)
    before = tab.screen()
    touch_pixel(tab, (x + 165.0, y), using: :finger)
    expect tab.screen() == before
  }

  touch_pixel(tab, (x + 50.0, y), using: :finger)
  expect tab.count(css(".marker")) == 49
}

// What the card says of each of the first few dug marshes, which is nothing if it has gone.
fn states_of_dug(tab: BrowserTab, count: Size) -> List<Text> {
  List.filled_by(count, at => {
    if tab.count(marker("New Marsh {at + 1}")) == 0 { return "" }
    tab.focus(marker("New Marsh {at + 1}"))
    tab.texts(css(".role"))[0]
  })
}

test "no run of quick taps changes two marshes, with any tool, and however it wanders" {
  set_time_limit(20m)
  tab = open_exhibit()
  tab.resize(820, 1180)
  wait(250ms)
  sites = List.filled_by(4, at => project(54, 72) + vec2(F32(at % 2), F32(at / 2)) * 215)
  (x, y) = pixel_of(tab, sites[0])
  var dice = random.new(3)
  for tool in ["Drain", "Remove", "Protect"] {
    // Two taps on one marsh can undo each other, so not every run changes one.
    var changes = 0
    for _ in 0..6 {
      if tab.count(css(".marker")) < 53 {
        for site in sites { touch(tab, site, tool: "Add", using: :finger) }
      }

      tab.click(tool)
      before = states_of_dug(tab, 4)
      for _ in 0..2 + dice.below(3) {
        pixel = (x + dice.float() * 15.0, y + dice.float() * 15.0)
        touch_pixel(tab, pixel, using: :finger, pause: 100ms * (1 + dice.below(4)))
      }

      wait(750ms)
      after = states_of_dug(tab, 4)
      changed = List.filled_by(4, at => after[at] != before[at]).count(differs => differs)
      expect changed <= 1
      changes += changed
    }

    expect if tool == "Remove" { changes == 6 } else { changes > 0 }
  }
}

test "a touch that's refused says why, and the keyboard works as a touch does" {
  set_time_limit(5m)
  tab = open_exhibit(is_running: true)
  tab.click("Protect")
  tab.press_in(marker("Platte River"), "enter")
  wait(250ms)
  expect tab.has_text(css(".hint"), "You have 4 left.")
  touch(tab, place_of(:platte), tool: "Drain")
  expect tab.is_visible("That marsh is protected.")
  touch(tab, project(30, 65), tool: "Add")
  expect tab.is_visible("A marsh has to be dug on land.")
}
