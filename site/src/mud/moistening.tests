import ./helpers { Placed, above_ledge, column, pile_of, rest }
import ./pile { Pile }
import ../vector { Vector }

fn readings(pile: Pile) -> List<(Int, Bool)> {
  pile.water.blobs.map(blob => (Int(blob.units), blob.is_set))
}

test "a dose gives 80 units, or what fills a blob, to those in reach that aren't trickling" {
  var pile = pile_of([
    Placed { x: 385.0, height: 5.0, units: 0 },
    Placed { x: 395.0, height: 5.0, units: 399 },
    Placed { x: 405.0, height: 5.0, units: 400 },
    Placed { x: 415.0, height: 5.0, units: 970 },
    Placed { x: 379.0, height: 5.0, units: 100 },
  ])

  pile.drip(above_ledge(400.0, 18.0), Vector {}, 600)
  before = copy pile
  pile.moisten(above_ledge(400.0, 5.0))
  expect readings(pile)
    == [(80, true), (479, true), (480, false), (1000, false), (100, true), (600, false)]
  expect pile.water.poured == before.water.poured + 270
  expect pile.bodies.map(body => body.at) == before.bodies.map(body => body.at)
}

test "a blob is moistened if its center is 20 mm away, and not if it's a hair farther" {
  (height, units) = each((21.0, 80), (21.01, 0))
  var pile = pile_of([Placed { x: 400.0, height: 5.0 }])
  pile.moisten(above_ledge(412.0, height))
  expect pile.water.poured == units
}

test "a full blob takes nothing, and nothing counts as poured" {
  var pile = pile_of([Placed { x: 400.0, height: 5.0, units: 1000 }])
  pile.moisten(above_ledge(400.0, 5.0))
  expect (pile.water.poured, pile.water.drained) == (1000, 0)
}

test "softening a column's foot loosens its top at once, and it all sets again" {
  var pile = pile_of(column(460.0))
  for _ in 0..5 { pile.moisten(above_ledge(460.0, 0.0)) }
  expect pile.bodies.all(body => body.footing == :firm)
  pile.moisten(above_ledge(460.0, 0.0))
  expect pile.bodies[..2].all(body => body.footing == :soft)
  expect pile.bodies[2..].all(body => body.footing == :loose(2))

  rest(edit pile, 5)
  expect pile.bodies.all(body => body.footing == :firm)
}
