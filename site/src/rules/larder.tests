import ./marsh { Spot }

const pond = Marsh { name: "Pond", spot: Spot { x: 0, y: 0 }, places: 2 }

test "a crowded marsh is grazed down, feeds more slowly, and grows back" {
  var larder = Larder(pond)
  expect larder.serve(50_000) == 2200 and larder.serve(300) == 300
  for _ in 0..600 {
    larder.grow(pond)
    for _ in 0..2 { _ = larder.serve(50_000) }
  }

  expect larder.food == 0 and larder.ration == 1000
  for _ in 0..100 { larder.grow(pond) }
  expect larder.food == 180_000 and larder.ration == 2200
}

test "a drained marsh's food withers, and isn't counted as eaten" {
  var larder = Larder(pond)
  larder.grow(Marsh { ..pond, status: :drained })
  expect larder.serve(100) == 0 and larder.eaten == 0 and larder.withered == 180_000
}
