import ../mud/helpers { dribble, rest }
import ../vector { Vector }

// This is long enough for a whole wobble, there and back.
const wobble_ticks = 13

// How much a blob's lump changes in height during one wobble, if the blob itself is held as it is.
fn wobble_of(pile: Pile, index: Int) -> F64 {
  heights = List.filled_by(wobble_ticks, later => {
    lump = lump_of(pile.bodies[index], pile.water.blobs[index], 0.0, pile.ticks + later, 0.0)
    lump.half_height
  })

  (heights.max() else 0.0) - (heights.min() else 0.0)
}

test "a blob wobbles for as long as it's soft, and hardest when it has just landed" {
  var pile = Pile()
  pile.drip(Vector { x: 300.0, y: 400.0 }, Vector {}, each(600, 800, 1000))
  while pile.tick().is_empty() {}
  expect wobble_of(pile, 0) > 2.0

  while not pile.water.blobs[0].is_set {
    expect wobble_of(pile, 0) >= 0.25
    _ = pile.tick()
  }

  expect wobble_of(pile, 0) == 0.0
}

test "long after the last landing, and with no tap, every soft lump wobbles and no firm one" {
  var pile = Pile()
  dribble(edit pile, 450.0, 120, 700, 4)
  rest(edit pile, 3)
  before = copy pile.bodies
  var heights = List.filled(before.size, List<F64>())
  for _ in 0..wobble_ticks {
    for i, lump in lumps_of(pile) { heights[i].push(lump.half_height) }
    _ = pile.tick()
  }

  expect 20 < pile.water.soft_count() < 100
  for i, body in pile.bodies {
    swing = (heights[i].max() else 0.0) - (heights[i].min() else 0.0)
    if before[i].footing == :soft and body.footing == :soft { expect swing >= 0.25 }
    if before[i].footing == :firm and body.footing == :firm { expect swing == 0.0 }
  }
}

test "a lump lies at its blob's tilt, and is as wet and as soft as its blob" {
  var pile = Pile()
  dribble(edit pile, 450.0, 60, 700, 4)
  rest(edit pile, 1)
  expect pile.bodies.any(body => body.shape.tilt.abs() > 0.5) and 0 < pile.water.soft_count() < 60
  for i, lump in lumps_of(pile) {
    (body, moisture) = (pile.bodies[i], pile.water.blobs[i])
    expect (Vector { x: lump.x, y: lump.y } - body.at).length() < 0.1
    expect lump.tilt.is_near(body.shape.tilt, 0.02) and lump.is_soft == not moisture.is_set
    expect lump.wetness.is_near(F64(moisture.units) / 1000.0, 0.013)
  }
}

test "a tap sets every soft lump trembling, and no firm one" {
  var pile = Pile()
  dribble(edit pile, 450.0, 120, 700, 4)
  rest(edit pile, 3)
  still = lumps_of(pile)
  pile.tap()
  shaken = lumps_of(pile)
  expect 20 < pile.water.soft_count() < 100
  for i, body in pile.bodies {
    has_moved = (shaken[i].x, shaken[i].y) != (still[i].x, still[i].y)
    expect has_moved == (body.footing == :soft)
  }
}
