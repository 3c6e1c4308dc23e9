// How droughts come and go on the visitor's flyway.
import test_tabs { becomes_true, css, wait }
import ../atlas/geography { project, spot_at }
import ../atlas/wetlands { Wetland, starting_flyway }
import ../rules/drought { Drought, Weather, warning_hours }
import ../visits {
  advice, has_said, is_dry, middle_of, open_exhibit, pass_hours, place_of, stranded, tag_with,
  touch, touch_pixel,
}
import ../world { World, parch }

test "a drought is announced on its marsh, dries it, and ends when droughts are turned off"
    with test_tabs {
  set_time_limit(10m)
  tab = open_exhibit(is_running: true)
  tab.click("Fast forward")
  expect becomes_true(20s, () => tab.is_visible("Drought in 4 days"))
  name = tab.name_of(css(".threatened button"))
  expect advice(tab) == "A drought is coming to {name}. Protect it to keep it wet."
  wait(5s)
  expect tab.texts(css(".tag.weather")) == ["Rain in 7 days"]
  tab.click("Droughts")
  wait(500ms)
  expect tab.count(css(".tag.weather")) == 0 and tab.count(css(".tag.stranded")) == 0
}

test "turning droughts off brings the rain at once" {
  var world = World(bird_count: 50)
  world.has_droughts = true
  while world.drought.weather is not :parched(_) { world.advance(1) }
  expect world.migration.flyway != starting_flyway()
  world.has_droughts = false
  world.advance(1)
  expect world.migration.flyway == starting_flyway()
}

test "the marks follow the map into a drought and out of it" {
  var world = World(bird_count: 50)
  (platte, aransas) = (Wetland.platte.id(), Wetland.aransas.id())
  parch(edit world, platte)

  // The soras are now cut off, and so have nothing left to lose.
  expect world.dependents(platte).is_empty() and world.dependents(aransas).is_empty()
  world.advance(7 * 24)
  expect world.dependents(platte) == [:sora] and world.dependents(aransas) == [:sora]
}

test "the rain leaves a marsh that a visitor refilled and drained again, even within the hour" {
  var world = World(bird_count: 50)
  platte = Wetland.platte.id()
  parch(edit world, platte)
  world.apply(:refill(platte))
  world.apply(:drain(platte))
  world.advance(8 * 24)
  expect not world.migration.flyway.marshes[platte].is_wet()
}

test "a drought or a warning ends with its marsh, and no other marsh's does" {
  var world = World(bird_count: 50)
  world.has_droughts = true
  world.apply(:drain(Wetland.platte.id()))
  world.apply(:dig(spot_at(project(41.5, 96)), "Bridge"))
  world.apply(:dig(spot_at(project(55, 70)), "Far off"))
  weather = each(Weather.looming(49), Weather.parched(49))
  while world.drought.weather != weather { world.advance(1) }
  world.apply(:remove(50))
  expect world.drought.weather == weather
  world.apply(:remove(49))
  expect world.drought == Drought {}

  // A marsh that's dug there within the hour has the same id, and none of its weather.
  world.apply(:dig(spot_at(project(41.5, 96)), "Bridge"))
  world.advance(F64(warning_hours))
  expect world.migration.flyway.marshes[49].is_wet()
}

const platte_advice = "All the soras depend on Platte River. What if it were drained?"

test "a drought's advice is to protect its marsh, even with no protection left" with test_tabs {
  set_time_limit(10m)
  tab = open_exhibit(gpu: :idle)
  tab.click("Droughts")
  for wetland in [Wetland.devils_lake, :platte, :aransas, :tamiahua, :fonseca] {
    touch(tab, place_of(wetland), tool: "Protect")
  }

  pass_hours(tab, 650 - 270)
  expect advice(tab) == "A drought is coming to Orinoco Delta. Protect it to keep it wet."
  warning = middle_of(tab, tag_with("Drought in 3 days"))
  touch_pixel(tab, warning)
  expect has_said(tab, "Only 5 marshes can be protected at once.")

  touch(tab, place_of(:platte))
  touch_pixel(tab, warning)
  expect tab.count(css(".tag.weather")) == 0 and advice(tab) == platte_advice
}

test "the rain comes an hour after droughts are turned off, and the birds go an hour later"
    with test_tabs {
  set_time_limit(10m)
  tab = open_exhibit()
  tab.click("Droughts")
  pass_hours(tab, 800 - 270)
  in_drought = (12_340, "The gap is too wide for red knots. Choose Add, and bridge it.")
  expect stranded(tab) == in_drought.0 and advice(tab) == in_drought.1
  tab.click("Droughts")
  wait(1s)
  expect stranded(tab) == in_drought.0 and advice(tab) == in_drought.1

  pass_hours(tab, 1)
  expect not is_dry(tab, "Orinoco Delta")
  expect stranded(tab) == 12_455 and advice(tab) == platte_advice
  pass_hours(tab, 1)
  expect stranded(tab) == 0
}
