import test_tabs { css, wait }
import ../visits { open_exhibit }

with test_tabs

test "all five tools fit, in one row" {
  set_time_limit(5m)
  tab = open_exhibit()
  expect tab.texts(css(".tools button")) == ["Look", "Drain", "Add", "Protect", "Remove"]
  for width in [1280, 390, 320] {
    tab.resize(width, 800)
    wait(250ms)
    boxes = tab.bounding_boxes(css(".tools button"))
    for at, box in boxes {
      expect box.y == boxes[0].y and box.x >= 0.0 and box.x + box.width <= F64(width)
      expect box.width >= 44.0 and not boxes[..at].any(other => other.overlaps(box))
      expect not tab.overflows_horizontally(css(".tools button:nth-child({at + 1})"))
    }

    expect not tab.overflows_horizontally(css("html"))
  }
}
