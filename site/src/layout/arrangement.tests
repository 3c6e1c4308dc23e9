const screen = Room { canvas: Area { x: 0, y: 0, width: 400, height: 300 } }

fn count_at(x: Int, y: Int) -> Wish {
  Wish { marsh: Area { x, y, width: 10, height: 10 }, width: 60, height: 14, gives_way: false }
}

fn name_at(x: Int, y: Int) -> Wish { Wish { ..count_at(x, y), width: 80, gives_way: true } }

fn corners_of(wishes: [Wish], room: Room = screen) -> List<(Int, Int)?> {
  arrange(wishes, [], room).map(place => place.map(area => (area.x, area.y)))
}

test "a tag goes to the left of its marsh, and a second one goes over it" {
  expect corners_of([count_at(200, 100), name_at(200, 100)]) == [some((140, 98)), some((120, 82))]
}

test "a tag goes to the right if the left has another tag, a panel or the map's edge" {
  expect corners_of([count_at(200, 100), name_at(220, 100)])[1] == some((230, 98))
  expect corners_of([count_at(50, 100)]) == [some((60, 98))]
  room = Room { ..screen, panels: [Area { x: 0, y: 0, width: 150, height: 300 }] }
  expect corners_of([count_at(200, 100)], room: room) == [some((210, 98))]
}

test "a tag stays with a marsh that's out of sight" {
  room = Room { ..screen, panels: [Area { x: 0, y: 0, width: 150, height: 300 }] }
  expect corners_of([count_at(100, 100), count_at(900, 100)], room: room)
    == [some((40, 98)), some((840, 98))]
}

test "a tag stays with a marsh that's off the map, where two panels meet below it" {
  panels = [0, 200].map(x => Area { x, y: 300, width: 200, height: 300 })
  expect corners_of([count_at(195, 350)], room: Room { ..screen, panels }) == [some((135, 348))]
}

test "in a crowd the names give way, and every count is in sight" {
  spots = List.filled_by(49, at => (170 + at % 7 * 7, 120 + at / 7 * 7))
  places = arrange(
    spots.map(((x, y)) => count_at(x, y)) + spots.map(((x, y)) => name_at(x, y)),
    [],
    screen,
  )
  expect places[..49].all(place => place is some(area) and screen.canvas.encloses(area))
  expect places[49..].has(none)
}

test "the counts all get places, even on a canvas that's too small for one" {
  room = Room { canvas: Area { x: 0, y: 0, width: 20, height: 20 } }
  expect not arrange(List.filled(5, count_at(5, 5)), [], room).has(none)
}

test "a tag keeps off another marsh if it can" {
  other = Area { x: 150, y: 85, width: 10, height: 10 }
  expect arrange([count_at(200, 100), name_at(200, 100)], [other], screen)[1]?.y == 114
}

test "a tag stays in sight while any of its marsh does" {
  expect corners_of([count_at(200, 295)]) == [some((175, 281))]
  room = Room { ..screen, panels: [Area { x: 0, y: 0, width: 208, height: 300 }] }
  expect corners_of([count_at(200, 100)], room: room) == [some((210, 98))]
}

type Near = Int where 0 <= it <= 160
type Radius = Int where 0 <= it <= 60
type Crowd = List<(Near, Near, Radius)> where it.size <= 8

test "a tag is only on another marsh's pile if no place that touches its own would do" (
  crowd: Crowd,
) {
  counts = crowd.map(((x, y, _)) => count_at(x, y))
  wishes = counts + crowd.map(((x, y, _)) => name_at(x, y))
  piles = List.filled_by(crowd.size, at => Pile(counts[at].marsh, crowd[at].2))
  places = arrange(wishes, counts.map(wish => wish.marsh), screen, piles: piles)
  for at, wish in wishes {
    found = places[at] else continue
    others = piles.filter(pile => pile.marsh != wish.marsh)
    if not others.any(pile => pile.is_under(found)) { continue }
    for x in wish.marsh.x - wish.width..=wish.marsh.right() {
      for y in wish.marsh.y - wish.height..=wish.marsh.bottom() {
        place = Area { ..found, x, y }
        expect place.overlaps(wish.marsh)
          or not screen.canvas.encloses(place)
          or not is_free(place, places[..at])
          or others.any(pile => pile.is_under(place))
      }
    }
  }
}

test "a tag may lie on its own pile, and would sooner hide a marsh than lie on another's" {
  own = Pile(count_at(200, 100).marsh, 40)
  expect arrange([count_at(200, 100)], [], screen, piles: [own])[0]?.x == 140
  other = Pile(count_at(150, 100).marsh, 52)
  wall = List.filled_by(8, at => Area { x: 230, y: 65 + 10 * at, width: 10, height: 10 })
  expect arrange([count_at(200, 100)], wall, screen, piles: [own, other])[0]?.x == 210
}
