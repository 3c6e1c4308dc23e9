import test_tabs { css, wait }
import ../visits { numbers_in, open_exhibit, place_of, touch }

with test_tabs

test "the migration can be paused, hurried and started over" {
  set_time_limit(5m)
  tab = open_exhibit()
  tab.click("Pause")
  counts = numbers_in(tab, ".counts dd")
  touch(tab, place_of(:platte))
  wait(5s)
  expect numbers_in(tab, ".counts dd") == counts and tab.has_text(css("tbody"), "No route")

  tab.press("f")
  wait(3s)
  expect tab.texts(css(".board header h2")) == ["Autumn of year 1, day 15"]
  tab.click("Start over")
  wait(500ms)
  expect tab.texts(css(".board header h2")) == ["Autumn of year 1, day 12"]
  expect not tab.has_text(css("tbody"), "No route")
}

test "keys choose a tool and open the help, and the page fits a phone" {
  set_time_limit(5m)
  tab = open_exhibit()
  tab.press("a")
  expect tab.texts(css(".tools [aria-pressed=true]")) == ["Add"]
  tab.press("?")
  expect tab.is_visible("Why one small marsh can matter to a continent")
  tab.click("Back to the birds")
  expect not tab.is_visible("Why one small marsh can matter to a continent")
  tab.resize(390, 800)
  wait(250ms)
  expect not tab.overflows_horizontally(css("html"))
}
