import random
import test_tabs { css }
import ./atlas/geography { project, spot_at }
import ./atlas/wetlands { Wetland }
import ./rules/calendar { date_at }
import ./rules/flyway { Change }
import ./rules/marsh { Spot }
import ./rules/report { Score }
import ./visits {
  advice, boxes_on_canvas, marker, middle_of, open_exhibit, pass_hours, place_of, stranded,
  tag_with, touch, touch_pixel,
}
import ./world { World }

expect list_species([:sora, :teal, :knot]) == "soras, teal and red knots"

test "the advice follows a marsh's loss and the flyway's repair" {
  var world = World(bird_count: 2000)
  expect advise(Snapshot.of(world))
    == "All the soras depend on Platte River. What if it were drained?"
  world.apply(:drain(Wetland.platte.id()))
  expect advise(Snapshot.of(world)) == "The gap is too wide for soras. Choose Add, and bridge it."

  world.advance(20)
  world.apply(:dig(spot_at(project(42, 94)), "Bridge"))
  world.advance(2)
  expect advise(Snapshot.of(world)) == "Birds are stranded at Platte River. Refill it to feed them."

  world.apply(:refill(Wetland.platte.id()))
  world.advance(2)
  for row in Snapshot.of(world).marshes {
    if not row.dependents.is_empty() { world.apply(:protect(row.id)) }
  }

  expect advise(Snapshot.of(world)).starts_with("Well done.")
}

fn sum_up_differences(differences: [Int]) -> Text {
  scores = differences.map(more => Score { arrived: 5000 + more, untouched: 5000, stranded: 0 })
  all = Score { arrived: 25_000 + differences.sum(), untouched: 25_000, stranded: 0 }
  sum_up(SeasonReport { date: date_at(575), all, by_species: scores, is_touched: true })
}

expect sum_up_differences([999, -999, 999, 999, 0])
  == "Your changes made little difference to how many birds arrived."

expect sum_up_differences([0, 0, 0, -1000, 999])
  == "With your changes, 1,000 fewer red knots arrived."

expect sum_up_differences([1000, -2000, 2000, -1000, 2001])
  == "With your changes, 2,001 more snow geese, 2,000 fewer teal, 2,000 more sandpipers, "
    + "1,000 more soras and 1,000 fewer red knots arrived."

// The advice on stranded birds, found by trying: it's for those that the next hour would leave
// stranded, and only says to dig if that can be done.
fn plain_advice(world: World) -> Text? {
  var next = copy world.migration
  next.pass_hour()
  marshes = next.flyway.marshes
  var unhelped = List.filled(marshes.size, 0)
  for number, bird in world.migration.birds {
    if bird.activity is :stranded and next.birds[number].activity is :stranded {
      unhelped[bird.marsh] += 1
    }
  }

  most = try unhelped.max()
  if most == 0 { return none }
  id = try unhelped.find(most)
  marsh = marshes[id]
  if marsh.history != :removed {
    remedy = if marsh.is_wet() {
      "Add a marsh within their range."
    } else {
      "Refill it to feed them."
    }

    return "Birds are stranded at {marsh.name}. {remedy}"
  }

  next.apply(:dig(marsh.spot, "Relief")) catch _ {
    return "Birds are stranded where a marsh was removed. There's no room to dig there."
  }

  "Birds are stranded where a marsh was removed. Choose Add, and touch their count."
}

// This leaves some at Great Salt Lake, with food but no way out, though the species has a route.
fn maroon_soras(edit world: World) {
  world.apply(:drain(Wetland.platte.id()))
  world.advance(200)
  world.apply(:drain(Wetland.freezout.id()))
  world.apply(:refill(Wetland.platte.id()))
}

test "whatever visitors do, the advice is for birds that still need help, and can be followed" {
  set_time_limit(10m)
  var sentences = Set<Text>(), helped = 0
  for seed in 0..12 {
    var world = World(bird_count: 400), dice = random.new(u64(seed))
    if seed % 2 == 0 { maroon_soras(edit world) }
    for _ in 0..120 {
      marshes = world.migration.flyway.marshes
      bird = world.migration.birds[dice.below(400)]
      pile = world.migration.birds.first_where(other => other.activity is :stranded)?.marsh
        else bird.marsh
      near = marshes[bird.marsh].spot
      change: Change = match dice.below(7) {
        0 => :drain(bird.marsh)
        1 | 2 => :refill(pile)
        3 => :dig(marshes[pile].spot, "Relief")
        4 | 5 =>
          :dig(Spot { x: near.x + dice.below(700) - 350, y: near.y + dice.below(700) - 350 }, "Dug")
        else => :remove(world.migration.birds.last_where(other => other.marsh >= 49)?.marsh else 0)
      }

      // A change that's refused does nothing.
      world.apply(change) catch _ {}
      snapshot = Snapshot.of(world)
      if snapshot.cut_off().is_empty() {
        said = advise(snapshot)
        if plain_advice(world) is some(expected) {
          expect said == expected
          sentences.add(said.cut_text(". ").1 else said)
        } else {
          expect not said.contains("stranded")
          if snapshot.birds.stranded > 0 { helped += 1 }
        }
      }

      world.advance(F64(dice.below(3) * 8))
    }
  }

  expect sentences.size == 4 and helped > 20
}

test "Add on a removed marsh's count digs at just that spot, which frees all its birds"
    with test_tabs {
  set_time_limit(10m)
  (tab, site) = (open_exhibit(gpu: :idle), project(40.4, 96))
  touch(tab, place_of(:platte), tool: "Drain", using: :finger)
  touch(tab, site, tool: "Add", using: :finger)
  was_at = middle_of(tab, marker("New Marsh 1"))
  pass_hours(tab, 100)
  touch(tab, site, tool: "Remove", using: :finger)
  touch(tab, place_of(:platte), tool: "Drain", using: :finger)
  pass_hours(tab, 48)
  expect stranded(tab) == 1027
  expect advice(tab)
    == "Birds are stranded where a marsh was removed. Choose Add, and touch their count."

  count = boxes_on_canvas(tab, tag_with("1,027 stranded"))[0]
  left = (count.x + 1.0, count.y + 1.0)
  right = (count.x + count.width - 1.0, count.y + count.height - 1.0)
  touch(tab, project(18, 113), tool: "Look", using: :finger)
  for tool in ["Look", "Drain", "Protect", "Remove"] {
    tab.click(tool)
    before = tab.screen()
    for pixel in [left, middle_of(tab, tag_with("1,027 stranded")), right] {
      touch_pixel(tab, pixel, using: :finger)
    }

    expect tab.screen() == before
  }

  // The second tap mustn't go through what is by then the new marsh's count.
  tab.click("Add")
  touch_pixel(tab, right, using: :finger, pause: 250ms)
  touch_pixel(tab, right, using: :finger)
  expect middle_of(tab, marker("New Marsh 1")) == was_at and tab.count(css(".marker")) == 50
  expect advice(tab) == "All the soras depend on Platte River. What if it were drained?"
  expect stranded(tab) == 1027
  pass_hours(tab, 2)
  expect stranded(tab) == 0
}

test "the advice says so when there's no room to dig where birds are stranded" with test_tabs {
  set_time_limit(10m)
  tab = open_exhibit(gpu: :idle)
  touch(tab, project(41.5, 92.5), tool: "Add", using: :finger)
  pass_hours(tab, 100)
  touch(tab, project(41.5, 92.5), tool: "Remove", using: :finger)
  touch(tab, project(41.5, 94.5), tool: "Add", using: :finger)
  pass_hours(tab, 48)
  expect stranded(tab) == 391
  expect advice(tab)
    == "Birds are stranded where a marsh was removed. There's no room to dig there."
  touch_pixel(tab, middle_of(tab, tag_with("391 stranded")), using: :finger)
  expect tab.is_visible("That's too close to another marsh.") and tab.count(css(".marker")) == 50
  expect stranded(tab) == 391 and tab.texts(css(".tag.stranded")) == ["391 stranded"]
}

test "birds that have been helped in a pause are still counted, but get no more advice"
    with test_tabs {
  set_time_limit(10m)
  tab = open_exhibit(gpu: :idle)
  touch(tab, place_of(:platte), tool: "Drain", using: :finger)
  pass_hours(tab, 100)
  touch(tab, project(41.5, 96), tool: "Add", using: :finger)
  pass_hours(tab, 24)
  expect advice(tab) == "Birds are stranded at Platte River. Refill it to feed them."
  touch(tab, place_of(:platte), tool: "Drain", using: :finger)
  expect advice(tab) == "All the soras depend on Tamiahua Lagoon. What if it were drained?"
  expect stranded(tab) == 5926
  pass_hours(tab, 2)
  expect stranded(tab) == 0
}
