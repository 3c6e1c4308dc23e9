import test_tabs { css, open_tab, wait }
import ../world { World }
import ../visits { open_exhibit }

expect kilograms(1_234_999_999) == "1,234 kg"

test "the scoreboard accounts for every bird, even with no GPU to draw them" with test_tabs {
  set_time_limit(5m)
  tab = open_tab("/")
  expect tab.is_visible("The map needs a browser that has WebGPU.")
  expect tab.texts(css(".board h2")) == ["Autumn of year 1, day 12"]

  world = World()
  birds = world.census.all
  expect birds.resting() + birds.flying + birds.queuing + birds.feeding == 100_000
  expect tab.texts(css(".counts div")) == [
    "Arrived 2,007",
    "Waiting 15,411",
    "Flying {birds.flying.with_commas()}",
    "Queuing {birds.queuing.with_commas()}",
    "Feeding {birds.feeding.with_commas()}",
    "Stranded 0",
  ]

  days = (world.migration.forecast_hours(:teal) else 0).ceil_div(24)
  expect tab.texts(css("tbody tr"))[1] == "Teal 1,100 km {days} days 0" and 10 <= days <= 20
  eaten = kilograms(world.migration.larders.sum(larder => larder.eaten))
  expect tab.texts(css(".ledger")) == ["{eaten} of food eaten, {eaten} of fat gained"]
  wait(3s)
  expect tab.texts(css(".board h2")) == ["Autumn of year 1, day 13"]
}

test "the planner's times are headed Forecast, which fits a phone and is explained" with test_tabs {
  set_time_limit(5m)
  tab = open_exhibit()
  expect tab.texts(css("thead th")) == ["Species", "Range", "Forecast", "Stranded"]
  expect tab.texts(css("tbody td:nth-child(3)"))
    == ["17 days", "13 days", "9 days", "10 days", "9 days"]
  for width in [390, 320] {
    tab.resize(width, 800)
    wait(250ms)
    expect not tab.overflows_horizontally(css("html"))
    for count in 1..=6 {
      expect not tab.overflows_horizontally(css(".counts > div:nth-child({count})"))
    }

    for column in 1..=4 {
      expect not tab.overflows_horizontally(css("thead th:nth-child({column})"))
    }
  }

  tab.click("How it works")
  expect tab.has_text(
    css(".help"),
    "the planner's guess at its journey, from today's queues and food. Most birds take longer.",
  )
}
