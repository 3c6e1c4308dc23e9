// Where Add digs, where it refills a dry bed, and where it's refused.
import test_tabs { css, wait }
import ../atlas/geography { project }
import ../visits {
  card, has_ring, has_said, is_dry, marker, middle_of, open_exhibit, place_of, touch, touch_pixel,
}

with test_tabs

test "a dig that another window couldn't show is refused, and the others outlast a tablet's turning" {
  set_time_limit(10m)
  tab = open_exhibit(window: (820, 1180), gpu: :idle)
  tab.click("Add")
  for site in [project(-3, 72), project(78, 40)] {
    touch(tab, site, using: :finger)
    expect has_said(tab, "That's too far from the flyway.") and tab.count(css(".marker")) == 49
  }

  touch(tab, project(18, 125), using: :finger)
  expect has_said(tab, "A marsh has to be dug on land.")
  for site in [project(-1, 70), project(0, 62)] { touch(tab, site, using: :finger) }
  expect tab.count(css(".marker")) == 51

  // This is too close to New Marsh 1 as well.
  touch(tab, project(-2, 70), using: :finger)
  expect has_said(tab, "That's too far from the flyway.")

  tab.resize(1180, 820)
  tab.click("Drain")
  wait(500ms)
  canvas = tab.bounding_box(css("canvas"))
  for name in ["New Marsh 1", "New Marsh 2"] {
    (x, y) = middle_of(tab, marker(name))
    expect 0.0 < x < canvas.width and 0.0 < y < canvas.height and not is_dry(tab, name)
    touch_pixel(tab, (x, y), using: :finger)
    expect is_dry(tab, name)
  }
}

test "Add refills a dry bed from 168 km away, and is then too close to it" {
  set_time_limit(10m)
  (tab, near_miss) = (open_exhibit(gpu: :idle), project(41, 97))
  touch(tab, place_of(:platte), using: :finger)
  touch(tab, place_of(:platte), tool: "Protect", using: :finger)
  expect has_said(tab, "Refill that marsh before you protect it.")
  expect not has_ring(tab, "Platte River")

  touch(tab, near_miss, tool: "Add", using: :finger)
  expect has_ring(tab, "Platte River") and not is_dry(tab, "Platte River")
  expect tab.count(css(".marker")) == 49
  touch(tab, near_miss, using: :finger)
  expect has_said(tab, "That's too close to another marsh.")
}

test "Add refills a dry bed from outside the flyway's bounds, and is then too far" {
  set_time_limit(10m)
  (tab, outside) = (open_exhibit(window: (820, 1180), gpu: :idle), project(-2, 70))
  for tool in ["Add", "Drain"] { touch(tab, project(-1, 70), tool: tool, using: :finger) }
  expect is_dry(tab, "New Marsh 1")

  touch(tab, outside, tool: "Add", using: :finger)
  expect not is_dry(tab, "New Marsh 1") and tab.count(css(".marker")) == 50
  expect tab.texts(css(".toasts")).join("") == ""
  touch(tab, outside, using: :finger)

  // That touch isn't for the marsh, and so shows no card.
  expect card(tab) == "" and has_said(tab, "That's too far from the flyway.")
}
