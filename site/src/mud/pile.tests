import ./helpers { breadth, dribble, rest, tallness }
import ./stone { ledge_end, ledge_top, wall_face }
import ./water { Exposure, bare }

fn built(count: Int, units: Runniness, ticks_apart: Int) -> Pile {
  var pile = Pile()
  dribble(edit pile, 450.0, count, units, ticks_apart)
  rest(edit pile, 2)
  pile
}

test "a blob lands on the ledge without bouncing, stays soft for a while, and sets there" {
  var pile = Pile()
  pile.drip(Vector { x: 300.0, y: 100.0 }, Vector {}, 700)
  var splats = 0
  for _ in 0..90 { splats += pile.tick().size }
  expect splats == 1 and pile.bodies[0].footing == :soft

  rest(edit pile, 2)
  body = pile.bodies[0]
  expect body.footing == :firm and body.at.x == 300.0
  expect (body.at.y + body.radius).is_near(ledge_top, 1.0)
}

test "a blob falls as a drop, and has spread into a dollop a third of a second after it lands" {
  var pile = Pile()
  pile.drip(Vector { x: 300.0, y: 400.0 }, Vector {}, 700)
  while pile.tick().is_empty() { expect pile.bodies[0].shape.flatness == 0.0 }
  for _ in 0..20 { _ = pile.tick() }
  expect pile.bodies[0].shape.flatness > 0.95
}

test "pointing between two blobs reads the nearer one" {
  var pile = Pile()
  pile.drip(Vector { x: 300.0, y: 100.0 }, Vector {}, 600)
  pile.drip(Vector { x: 310.0, y: 100.0 }, Vector {}, 900)
  readings = [280.0, 304.0, 306.0, 330.0].map(x => pile.moisture_at(Vector { x, y: 100.0 }))
  expect readings.map(it => it?.units else 0) == [0, 600, 900, 0]
}

test "stiff mud stands tall, and runny mud spreads" {
  (stiff, runny) = (built(120, 520, 10), built(120, 1000, 10))
  expect tallness(stiff) > 2.0 * tallness(runny)
  expect breadth(runny) > 1.5 * breadth(stiff)
}

test "a spire tapers toward its tip" {
  pile = built(150, 640, 12)
  third = tallness(pile) / 3.0
  in_top = pile.bodies.count(body => ledge_top - body.at.y > 2.0 * third)
  in_bottom = pile.bodies.count(body => ledge_top - body.at.y < third)
  expect tallness(pile) > 2.0 * breadth(pile) and in_top * 3 < in_bottom * 2
}

test "a pile that's built fast is lower, and stays soft inside" {
  var slow = built(150, 680, 20), fast = built(150, 680, 3)
  expect tallness(slow) > 1.25 * tallness(fast)

  rest(edit slow, 2)
  rest(edit fast, 2)
  expect slow.water.soft_count() == 0 and fast.water.soft_count() >= 20

  // By now there's a crust, and most of what's soft is hidden under it.
  exposures = neighbors.survey(fast.bodies).exposures
  hidden =
    List.filled_by(exposures.size, i => exposures[i].air == 0 and not fast.water.blobs[i].is_set)
  expect hidden.count(it => it) * 3 > fast.water.soft_count() * 2
}

test "stiff mud sticks to the wall just below the fingers, and runny mud slides down it" {
  var pile = Pile()
  pile.drip(Vector { x: wall_face + 6.0, y: 300.0 }, Vector {}, 1000)
  pile.drip(Vector { x: wall_face + 6.0, y: 200.0 }, Vector {}, 550)
  rest(edit pile, 5)
  expect pile.bodies[0].at.y > 350.0 and 220.0 < pile.bodies[1].at.y < 240.0
}

test "mud that misses the ledge takes its water with it" {
  var pile = Pile()
  pile.drip(Vector { x: ledge_end + 40.0, y: 400.0 }, Vector {}, 800)
  pile.drip(Vector { x: 300.0, y: 400.0 }, Vector {}, 600)
  rest(edit pile, 2)
  expect pile.bodies.map(body => body.id) == [1]
  expect pile.water.drained > 700 and pile.water.poured == 1400
}

test "dry mud drinks from a blob that touches it, and not from one that's just out of reach" {
  (gap, is_touching) = each((2.9, true), (3.1, false))
  var water = Water()
  water.pour(480)
  while water.in_mud() > 0 { water.seep([], [Exposure { air: bare }]) }
  water.pour(800)
  dry = Body { id: 0, at: Vector { x: 300.0, y: ledge_top - 5.0 }, radius: 5.0 }
  wet = Body { ..dry, id: 1, at: dry.at + Vector { x: 10.0 + gap } }
  var pile = Pile.restored([dry, wet], water)
  for _ in 0..ticks_a_beat { _ = pile.tick() }
  expect (pile.water.blobs[0].units > 0) == is_touching
}

test "a blob keeps all its water until it has stopped trickling" {
  var pile = built(60, 640, 12), ticks = 0
  pile.drip(Vector { x: 450.0, y: ledge_top - tallness(pile) - 40.0 }, Vector {}, 900)
  while pile.bodies[60].is_trickling() {
    expect pile.water.blobs[60].units == 900
    _ = pile.tick()
    ticks += 1
  }

  rest(edit pile, 1)
  expect ticks > 30 and pile.water.blobs[60].units < 700
}

test "the stiffest mud is still soft when it lands after a long fall, and splats" {
  var pile = Pile(), splats = 0
  pile.drip(Vector { x: 300.0, y: 100.0 }, Vector {}, 480)
  for _ in 0..120 { splats += pile.tick().size }
  expect splats == 1 and pile.bodies[0].shape.flatness > 0.9
}

test "any mud has all its water when it lands, however far it falls" (units: Runniness, y: u8) {
  var pile = Pile()
  pile.drip(Vector { x: 300.0, y: 1.7 * F64(y) }, Vector {}, units)
  while pile.bodies[0].at.y < ledge_top - 10.0 {
    expect pile.water.blobs[0].units == units
    _ = pile.tick()
  }
}

test "mud that sets in the air goes on falling" {
  var pile = Pile()
  expect pile.press_pellet(Vector { x: 300.0, y: 0.0 })
  rest(edit pile, 1)
  expect pile.bodies[0].footing is :loose(_)
  rest(edit pile, 2)
  expect pile.bodies[0].footing == :firm and pile.bodies[0].at.y > ledge_top - 10.0
}

test "slurry at the foot of a thin spire softens it, and brings it down" {
  var pile = built(60, 500, 15)
  standing = tallness(pile)
  for i in 0..200 {
    side = if i % 2 == 0 { -28.0 } else { 28.0 }
    pile.drip(Vector { x: 450.0 + side, y: ledge_top - 110.0 }, Vector { y: 120.0 }, 1000)
    for _ in 0..3 { _ = pile.tick() }
  }

  expect pile.bodies[..60].any(body => body.footing == :soft)
  rest(edit pile, 60)
  expect pile.bodies.all(body => body.footing == :firm)
  expect tallness(pile) < 0.7 * standing
}

// Marks the firm blobs that a chain of firm blobs joins to the ledge's top. This has its own sums,
// since the claims share `touches` and `touches_stone` with the code.
fn joined_to_ledge(bodies: [Body]) -> List<Bool> {
  var is_joined = bodies.map(it => it.footing == :firm and it.at.y + it.radius + 3.0 > ledge_top)
  var has_grown = true
  while has_grown {
    has_grown = false
    for i, body in bodies {
      if is_joined[i] or body.footing != :firm { continue }
      for j, other in bodies {
        gap = (body.at.x - other.at.x).hypot(body.at.y - other.at.y) - body.radius - other.radius
        if is_joined[j] and gap < 3.0 { (is_joined[i], has_grown) = (true, true) }
      }
    }
  }

  is_joined
}

test "while a spire is soaked and topples, all its firm mud is joined to the ledge" {
  var pile = built(60, 500, 15), has_come_loose = false
  for i in 0..200 {
    side = if i % 2 == 0 { -28.0 } else { 28.0 }
    pile.drip(Vector { x: 450.0 + side, y: ledge_top - 110.0 }, Vector { y: 120.0 }, 1000)
    for _ in 0..3 { _ = pile.tick() }
    expect joined_to_ledge(pile.bodies) == pile.bodies.map(body => body.footing == :firm)
    if pile.bodies[..60].any(body => body.footing is :loose(_)) { has_come_loose = true }
  }

  expect has_come_loose
}
