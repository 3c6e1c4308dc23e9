import ./marsh { Spot }
import ./samples { chain }

test "a stepping stone is essential only to those who can't fly past it" {
  flyway = chain([0, 800, 1600])
  expect essential_marshes(flyway, :sandpiper) == [0, 1, 2]
  expect essential_marshes(flyway, :goose) == [0, 2]
}

test "of two marshes side by side, neither is essential until the other is drained" {
  var flyway = chain([0, 800, 1600])
  flyway.apply(:dig(Spot { x: 250, y: 800 }, "Second"))
  expect essential_marshes(flyway, :sora) == [0, 2]
  flyway.apply(:drain(1))
  expect essential_marshes(flyway, :sora) == [0, 3, 2]
}

test "nothing is essential to a species that's already cut off" {
  expect essential_marshes(chain([0, 800, 3000]), :sora).is_empty()
}
