import ./body { Body }
import ./helpers { Placed, above_ledge, arch, column, pile_of, rest }
import ./tally { tally_of }
import ../vector { Vector }

fn ids_of(bodies: [Body]) -> List<Int> { bodies.map(body => body.id) }

// Whether every two blobs are as far apart as they were.
fn has_same_shape(now: [Body], was: [Body]) -> Bool {
  for i, body in now {
    for j, other in now {
      if not (body.at - other.at).length().is_near((was[i].at - was[j].at).length(), 0.01) {
        return false
      }
    }
  }

  now.size == was.size
}

test "the top of a carved column falls in one piece, and lands on a stump that never moves" {
  var pile = pile_of(column(460.0))
  before = copy pile.bodies

  // The piece has to fall wherever the cut comes between two beats.
  for _ in 0..each(0..6) { _ = pile.tick() }
  expect ids_of(pile.carve([above_ledge(460.0, 45.0)])) == [3, 4, 5]
  for _ in 0..120 {
    _ = pile.tick()
    expect pile.bodies[..3] == before[..3] and has_same_shape(pile.bodies[3..], before[6..])
  }

  expect pile.bodies.all(body => body.footing == :firm)
  expect tally_of(pile).tallest_spire.is_near(70.0, 1.0) and tally_of(pile).blobs_left == 1993
}

test "a drag takes the blobs that are near its path, though they're far from both its ends" {
  var pile = pile_of(column(460.0))
  expect ids_of(pile.carve([above_ledge(360.0, 50.0), above_ledge(560.0, 50.0)])) == [4, 5]
  expect ids_of(pile.bodies) == [0, 1, 2, 3, 6, 7, 8, 9]
}

test "a blob is carved if its center is 12 mm away, and not if it's a hair farther" {
  (x, count) = each((472.0, 1), (472.01, 0))
  var pile = pile_of([Placed { x: 460.0, height: 5.0 }])
  expect pile.carve([above_ledge(x, 5.0)]).size == count
}

test "an arch stands on one foot, and falls as one piece when both are gone" {
  var pile = pile_of(arch())
  standing = copy pile.bodies[2..]
  expect ids_of(pile.carve([above_ledge(430.0, 5.0)])) == [0, 1]
  rest(edit pile, 2)
  expect pile.bodies == standing

  expect ids_of(pile.carve([above_ledge(490.0, 5.0)])) == [10, 11]
  cut_off = copy pile.bodies
  expect cut_off.size == 21 and cut_off.all(body => body.footing == :loose(0))
  rest(edit pile, 2)
  expect has_same_shape(pile.bodies, cut_off) and tally_of(pile).tallest_spire.is_near(80.0, 1.0)
}

test "a falling piece that's carved through goes on as two" {
  var pile = pile_of(column(460.0).map(it => Placed { ..it, height: it.height + 300.0 }))
  for _ in 0..10 { _ = pile.tick() }
  pile.carve([pile.bodies[4].at])
  expect pile.bodies.map(body => body.footing)
    == List.filled(3, body.Footing.loose(0)) + List.filled(4, body.Footing.loose(3))
}

test "a carved blob's water is drained, whether it was set, soft or trickling" {
  var pile = pile_of([
    Placed { x: 300.0, height: 5.0, units: 300 },
    Placed { x: 400.0, height: 5.0, units: 70 },
    Placed { x: 310.0, height: 5.0, units: 900 },
  ])

  pile.drip(above_ledge(305.0, 15.0), Vector {}, 600)
  pile.carve([above_ledge(305.0, 8.0)])
  water = pile.water
  expect (water.in_mud(), water.drained, water.evaporated, water.poured) == (70, 1800, 0, 1870)
}
