// Heavy pieces that fall on the stone, and on the mud that's lying there.
import ./body { Body }
import ./helpers { Placed, above_ledge, column, pile_of, read_back, rest, slab }
import ./neighbors
import ./pile { Pile }
import ./stone { ledge_top }
import ../vector { Vector }

test "a dry block that falls on a soft blob doesn't bury it in the ledge" {
  block = (column(400.0) + column(410.0) + column(420.0)).map(it => Placed {
    ..it,
    height: it.height + 100.0,
  })

  var pile = pile_of([Placed { x: 410.0, height: 5.0, units: 660 }] + block)
  rest(edit pile, 30)
  expect pile.bodies.size == 31 and pile.bodies.all(body => body.footing == :firm)
  for body in pile.bodies { expect body.at.y < ledge_top }
}

// The wall is at 110, and the ledge goes from there to 810, between 490 and 545.
fn is_buried(body: Body) -> Bool {
  body.at.x <= 110.0 or (body.at.x <= 810.0 and 490.0 <= body.at.y <= 545.0)
}

table Spot | x: F64 {
  by_wall  | 116.0
  middle   | 400.0
  at_end   | 770.0
}

// A block of the smallest blobs, which have the least room to sink.
data Block { columns: u8, rows: u8, tilt: i8, height: u8 }

fn drop(block: Block, spot: Spot, soft_count: Int) -> Pile {
  (columns, rows) = (1 + Int(block.columns % 10), 1 + Int(block.rows % 20))
  places = List.filled_by(columns * rows, i => {
    Vector { x: 10.0 * F64(i % columns), y: -10.0 * F64(i / columns) }.turned(
      F64(block.tilt) / 200.0
    )
  })

  corner = Vector {
    x: places.map(at => at.x).min() else 0.0,
    y: places.map(at => at.y).max() else 0.0,
  }

  dry = places.map(at => Placed {
    x: spot.x + at.x - corner.x,
    height: 20.0 + F64(block.height) + corner.y - at.y,
  })

  soft =
    List.filled_by(soft_count, i => Placed { x: spot.x + 10.0 * F64(i), height: 5.0, units: 900 })
  pile = pile_of(dry + soft)
  Pile.restored(pile.bodies.map(body => Body { ..body, radius: 4.2, footing: :soft }), pile.water)
}

test "whatever falls, and on whatever, no center goes into the stone, and it all comes to rest" (
  block: Block,
  spot: Spot,
  soft_count: u8,
) {
  set_time_limit(2m)
  var pile = drop(block, spot, Int(soft_count % 5))
  while pile.bodies.any(body => body.footing != :firm) {
    _ = pile.tick()
    expect not pile.bodies.any(is_buried) and pile.ticks < 60 * 60
  }
}

test "a piece that the stone stops dead keeps its shape" (block: Block, spot: Spot) {
  set_time_limit(2m)
  var pile = drop(block, spot, 0)
  before = pile.bodies.map(body => body.at)
  for _ in 0..120 {
    _ = pile.tick()

    // Some of it has fallen off the ledge's end, and out of sight.
    if pile.bodies.size < before.size { return }
    for i, body in pile.bodies {
      expect (body.at - pile.bodies[0].at).length().is_near((before[i] - before[0]).length(), 0.01)
    }
  }
}

fn cut_level(edit pile: Pile, height: F64, from: F64, to: F64) {
  pile.carve([above_ledge(from, height), above_ledge(to, height)])
}

test "a heavy piece that's dropped on a stump again and again never crushes it, or spoils the save" {
  set_time_limit(2m)
  var pile = pile_of(slab(2000, 200.0, 50, is_packed: true))
  for _ in 0..4 {
    for height in [5.0, 23.0] {
      cut_level(edit pile, height, 100.0, 425.0)
      cut_level(edit pile, height, 475.0, 900.0)
    }

    cut_level(edit pile, 40.0, 100.0, 900.0)
    rest(edit pile, 2)
    grid = neighbors.Grid(pile.bodies)
    expect pile.bodies.all(body => grid.touching(pile.bodies, body).size <= 12)
    expect read_back(pile).water == pile.water
  }
}

test "a heavy piece that lands on its corner doesn't sink into the ledge" {
  set_time_limit(2m)
  var pile = pile_of(slab(2000, 200.0, 50, is_packed: true))
  for step in 0..8 {
    pile.carve([
      above_ledge(190.0, 100.0 - 20.0 * F64(step)),
      above_ledge(710.0, 260.0 - 20.0 * F64(step)),
    ])
  }

  for step in 0..6 { cut_level(edit pile, 5.0 + 20.0 * F64(step), 300.0, 900.0) }
  cut_level(edit pile, 5.0, 100.0, 900.0)
  for _ in 0..180 {
    _ = pile.tick()
    expect pile.bodies.all(body => body.at.y < ledge_top or body.at.x > 810.0)
  }
}
