import ./flyway { Flyway }
import ./samples { chain }

// A sora at the middle marsh of three, with a larder and a queue to itself.
data Visit { bird: Bird, flyway: Flyway, larder: Larder, queue: Queue }

fn Visit.new(next_hop: Km) -> Visit {
  flyway = chain([0, 500, 500 + next_hop])
  var bird = Bird(:sora, 1)
  bird.set_off(:south)
  Visit { bird, flyway, larder: Larder(flyway.marshes[1]), queue: Queue() }
}

fn Visit.pass_hours(edit self, hours: Int, way: Way = :hop(2)) {
  for _ in 0..hours {
    @queue.call_next(1)
    if @bird.activity is :flying(_) {
      @bird.fly()
    } else {
      @bird.stop_over(way, @flyway.marshes, edit @larder, edit @queue)
    }
  }
}

test "a bird queues, feeds, flies and lands with a little to spare" {
  var visit = Visit(400)
  visit.pass_hours(1)
  expect visit.bird.activity == :queuing(0) and visit.bird.fat == 0
  visit.pass_hours(5)
  expect visit.bird.activity == :feeding and visit.bird.fat == 700 * 14
  visit.pass_hours(1)
  expect visit.bird.activity == :flying(Flight { from: 1, length: 400, left: 400 })
  expect visit.queue.feeding() == 0
  visit.pass_hours(9)
  expect visit.bird.activity == :flying(Flight { from: 1, length: 400, left: 22 })
  visit.pass_hours(1)
  expect visit.bird.activity == :landed and visit.bird.marsh == 2
  expect visit.bird.fat == 300 * 14 and visit.larder.eaten == 700 * 14
}

test "a bird won't try a hop that's beyond its range" {
  var visit = Visit(851)
  visit.pass_hours(50)
  expect visit.bird.activity == :stranded and visit.bird.marsh == 1
}

test "a bird that's half fed when its marsh is drained is stranded until the water is back" {
  var visit = Visit(400)
  visit.pass_hours(3)
  visit.flyway.apply(:drain(1))
  visit.pass_hours(20)
  expect visit.bird.activity == :stranded and visit.bird.fat == 4400
  expect visit.queue.feeding() == 0
  visit.flyway.apply(:refill(1))
  visit.pass_hours(5)
  expect visit.bird.activity is :flying(_)
}

test "a bird leaves a drained marsh if it has just enough" {
  var visit = Visit(314)
  visit.pass_hours(3)
  visit.flyway.apply(:drain(1))
  visit.pass_hours(9)
  expect visit.bird.activity == :landed and visit.bird.fat == 4
}

test "a bird whose way is blocked gives up its feeding place" {
  var visit = Visit(400)
  visit.pass_hours(2)
  visit.pass_hours(1, way: :blocked)
  expect visit.bird.activity == :stranded and visit.queue.feeding() == 0
}
