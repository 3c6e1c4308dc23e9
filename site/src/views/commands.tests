import test_tabs { css, wait }
import ../visits { board_counts, marker, open_exhibit, place_of, touch }

with test_tabs

test "the migration can be paused, hurried and started over" {
  set_time_limit(5m)
  tab = open_exhibit(is_running: true)
  tab.click("Pause")
  counts = board_counts(tab)
  touch(tab, place_of(:platte))
  wait(5s)
  expect board_counts(tab) == counts and tab.has_text(css("tbody"), "No route")

  tab.press("f")
  wait(3s)
  expect tab.texts(css(".board header h2")) == ["Autumn of year 1, day 15"]
  tab.click("Start over")
  wait(500ms)
  expect tab.texts(css(".board header h2")) == ["Autumn of year 1, day 12"]
  expect not tab.has_text(css("tbody"), "No route")
}

test "keys choose a tool and open the help, and the page fits a phone" {
  set_time_limit(5m)
  tab = open_exhibit(is_running: true)
  tab.press("a")
  expect tab.texts(css(".tools [aria-pressed=true]")) == ["Add"]
  tab.press("?")
  expect tab.is_visible("Why one small marsh can matter to a continent")
  tab.click("Back to the birds")
  expect not tab.is_visible("Why one small marsh can matter to a continent")
  tab.resize(390, 800)
  wait(250ms)
  expect not tab.overflows_horizontally(css("html"))
}

test "How it works explains the comparison, and opens at its top in a short window" {
  set_time_limit(5m)
  tab = open_exhibit()
  for (width, height) in [(1100, 600), (390, 500)] {
    tab.resize(width, height)
    tab.click("How it works")
    expect tab.has_text(css(".help"), "untouched flyway")
      and tab.has_text(css(".help"), "Small differences can be chance.")
    expect tab.has_text(css(".help"), "has shifted a species by 1,712 within six seasons.")
    (help, heading) = (tab.bounding_box(css(".help")), tab.bounding_box(css(".help h2")))
    expect 0.0 <= help.y <= heading.y and tab.bounding_box("Back to the birds").y > F64(height)
    tab.click("Back to the birds")
    expect tab.count(css(".help")) == 0
  }
}

test "Start over keeps the zoom, the tool and the Droughts switch, and nothing else" {
  set_time_limit(5m)
  tab = open_exhibit()
  for button in ["Zoom in", "Protect", "Teal"] { tab.click(button) }
  zoomed = tab.bounding_box(marker("Platte River"))
  expect tab.texts(css(".board [aria-pressed=true]")).has("Teal")
  tab.click("Start over")
  wait(250ms)
  expect tab.texts(css(".board header h2")) == ["Autumn of year 1, day 12"]

  // Neither Pause, Fast forward nor any species is chosen.
  expect tab.count(css(".board [aria-pressed=true]")) == 0
  expect tab.bounding_box(marker("Platte River")) == zoomed and tab.is_enabled("Zoom out")
  expect tab.texts(css(".tools [aria-pressed=true]")) == ["Protect"]
  expect not tab.is_checked("Droughts")
  wait(3s)
  expect tab.texts(css(".board header h2")) == ["Autumn of year 1, day 13"]
}
