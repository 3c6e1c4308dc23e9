import ./samples { chain }

test "a distance is rounded up" {
  expect distance(Spot { x: 0, y: 0 }, Spot { x: 300, y: 400 }) == 500
  expect distance(Spot { x: 1, y: 1 }, Spot { x: 0, y: 0 }) == 2
  expect distance(Spot { x: 0, y: 16_000 }, Spot { x: 16_000, y: 0 }) == 22_628
}

test "a drained marsh can be refilled, but not protected" {
  var flyway = chain([0, 500, 1000])
  flyway.apply(:drain(1))
  expect flyway.marshes.map(marsh => marsh.is_wet()) == [true, false, true]
  expect flyway.apply(:protect(1)) fails Refusal.is_dry
  flyway.apply(:refill(1))
  expect flyway == chain([0, 500, 1000])
}

test "neither a refuge nor a protected marsh can be drained" {
  var flyway = chain([0, 500, 1000])
  expect flyway.apply(:protect(0)) fails Refusal.is_refuge
  flyway.apply(:unprotect(0))
  flyway.apply(:refill(0))
  expect flyway.apply(:drain(0)) fails Refusal.is_refuge
  flyway.apply(:protect(1))
  expect flyway.apply(:drain(1)) fails Refusal.is_protected
  flyway.apply(:unprotect(1))
  flyway.apply(:drain(1))
  expect not flyway.marshes[1].is_wet()
}

test "only five marshes can be protected at once" {
  var flyway = chain([0, 500, 1000, 1500, 2000, 2500, 3000, 3500])
  for id in 1..=5 { flyway.apply(:protect(id)) }
  expect flyway.apply(:protect(6)) fails Refusal.no_protection_left
  flyway.apply(:unprotect(2))
  flyway.apply(:protect(6))
  expect flyway.protections_left() == 0
}

test "a new marsh needs room" {
  var flyway = chain([0, 1000])
  expect flyway.apply(:dig(Spot { x: 0, y: 199 }, "Near")) fails Refusal.too_close
  flyway.apply(:dig(Spot { x: 0, y: 200 }, "Clear"))
  expect flyway.marshes[2].name == "Clear" and flyway.km_between(2, 1) == 800
}

test "a full map takes no more marshes" {
  var flyway = chain(List.filled_by(most_marshes, id => id * 100))
  expect flyway.apply(:dig(Spot { x: 5000, y: 0 }, "Extra")) fails Refusal.map_full
}

test "only a dug marsh can be removed, wet or dry, and not while it's protected" {
  var flyway = chain([0, 500, 1000, 1500, 2000])
  flyway.apply(:protect(1))
  flyway.apply(:drain(2))
  for id in 0..5 { expect flyway.apply(:remove(id)) fails Refusal.not_dug }

  flyway.apply(:dig(Spot { x: 500, y: 0 }, "Dug"))
  flyway.apply(:protect(5))
  expect flyway.apply(:remove(5)) fails Refusal.is_protected
  flyway.apply(:unprotect(5))
  if each(false, true) { flyway.apply(:drain(5)) }
  flyway.apply(:remove(5))

  // There's no bed left to refill, or to keep another marsh away.
  flyway.apply(:refill(5))
  expect not flyway.marshes[5].is_on_map() and not flyway.marshes[5].is_wet()
  expect flyway.has_room_at(Spot { x: 500, y: 0 })
}
