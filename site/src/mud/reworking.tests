// Rough games with all three tools, and with Flip. These have their own sums for what's in reach
// and what's joined to the stone, since the claims share theirs with the code.
import ./body { Body }
import ./helpers { above_ledge, dribble, pile_of, read_back, rest, shelf, try_to_flip }
import ./pile { Pile }
import ../vector { Vector }

fn distance(a: Vector, b: Vector) -> F64 { (a.x - b.x).hypot(a.y - b.y) }

// This is a triangle's height, from its three sides, unless the point is beyond an end.
fn distance_to_line(point: Vector, from: Vector, to: Vector) -> F64 {
  (a, b, base) = (distance(point, from), distance(point, to), distance(from, to))
  if a * a >= b * b + base * base or b * b >= a * a + base * base { return min(a, b) }
  along = (a * a - b * b + base * base) / (2.0 * base)
  max(a * a - along * along, 0.0).sqrt()
}

// The ledge's top is at 490, its underside at 545 and its end at 810, and the wall is at 110.
fn is_on_ledge(body: Body) -> Bool {
  nearest = Vector { x: body.at.x.clamp(110.0, 810.0), y: body.at.y.clamp(490.0, 545.0) }
  distance(body.at, nearest) < body.radius + 3.0
}

fn is_on_wall(body: Body) -> Bool { body.at.x - 110.0 < body.radius + 3.0 }

// The blobs that no chain of neighbors joins to one of the roots.
fn cut_off(bodies: [Body], is_root: fn(Body) -> Bool) -> List<Body> {
  var waiting = bodies.filter(is_root), apart = bodies.filter(body => not is_root(body))
  while waiting.pop() is some(body) {
    waiting.append(apart.filter(it => distance(it.at, body.at) < it.radius + body.radius + 3.0))
    apart.retain(it => distance(it.at, body.at) >= it.radius + body.radius + 3.0)
  }

  apart
}

fn is_all_joined_to_stone(bodies: [Body]) -> Bool {
  cut_off(bodies, body => is_on_wall(body) or is_on_ledge(body)).is_empty()
}

// Each blob's id, place and water.
fn inventory_of(pile: Pile) -> List<(Int, Vector, Int)> {
  List.filled_by(pile.bodies.size, i => {
    (pile.bodies[i].id, pile.bodies[i].at, Int(pile.water.blobs[i].units))
  })
}

fn check_carve(edit pile: Pile, from: Vector, to: Vector) {
  (before, drained) = (inventory_of(pile), pile.water.drained)
  carved = pile.carve([from, to]).map(body => body.id)
  left = before.filter(((id, at, _)) => {
    // At 12 mm to the last digit, it's rounding that decides, and the two sums round differently.
    away = distance_to_line(at, from, to)
    if away.is_near(12.0, 1e-9) { not carved.has(id) } else { away > 12.0 }
  })

  expect inventory_of(pile) == left
  expect pile.water.drained - drained == before.sum(blob => blob.2) - left.sum(blob => blob.2)
}

test "a slanting cut that passes exactly 12 mm from a blob changes nothing else" {
  var pile = Pile()
  dribble(edit pile, 790.0, 60, 540, 8)
  for body in copy pile.bodies {
    var cut = copy pile
    check_carve(edit cut, body.at + Vector { x: 20.0, y: -30.0 }, body.at - Vector { x: 20.0 })
  }
}

fn check_dose(edit pile: Pile, point: Vector) {
  var expected = inventory_of(pile), poured = pile.water.poured
  for i, body in pile.bodies {
    if distance(body.at, point) > 20.0 or body.is_trickling() { continue }
    poured += min(80, 1000 - expected[i].2)
    expected[i].2 = min(expected[i].2 + 80, 1000)
  }

  pile.moisten(point)
  expect inventory_of(pile) == expected and pile.water.poured == poured
}

fn image_of(at: Vector) -> Vector { Vector { x: 920.0 - at.x, y: at.y } }

// No blob may end up over 25 mm into the wall, or that far under the ledge's top and behind its
// end, or touching one that stays.
fn check_flip(edit pile: Pile) {
  off_wall = cut_off(pile.bodies, is_on_wall)
  staying = cut_off(pile.bodies, is_on_ledge).filter(body => not off_wall.has(body))
  has_room = pile.bodies.filter(body => not staying.has(body)).all(body => {
    Vector { x, y } = body.at
    x <= 835.0
      and (x <= 135.0 or not (515.0 < y < 545.0))
      and staying.all(it => distance(it.at, image_of(body.at)) >= it.radius + body.radius + 3.0)
  })

  expected = inventory_of(pile).map(((id, at, units)) => {
    (id, if has_room and staying.all(it => it.id != id) { image_of(at) } else { at }, units)
  })

  expect try_to_flip(edit pile) == has_room
  expect inventory_of(pile) == expected
}

type Move = dribble | cut(dx: i8, dy: i8) | moisten | flip
data Turn { move: Move, blob: u8, ticks: u8 }

test "however a castle is reworked, just what's in reach changes, and nothing is left in the air" (
  turns: [Turn; 6],
  is_by_wall: Bool,
  has_shelf: Bool,
) {
  set_time_limit(3m)
  var pile = pile_of(if has_shelf { shelf() } else { [] })
  dribble(edit pile, if is_by_wall { 135.0 } else { 790.0 }, 60, 540, 8)
  for turn in turns {
    at = if pile.bodies.is_empty() {
      above_ledge(400.0, 5.0)
    } else {
      pile.bodies[Int(turn.blob) % pile.bodies.size].at
    }

    match turn.move {
      :dribble => dribble(edit pile, max(at.x, 125.0), 8, 700, 4)
      :cut(dx, dy) =>
        check_carve(edit pile, at + Vector { x: F64(dx), y: F64(dy) }, at - Vector { x: F64(dx) })
      :flip => check_flip(edit pile)
      :moisten => for _ in 0..10 {
        check_dose(edit pile, at)
        for _ in 0..6 { _ = pile.tick() }
      }
    }

    expect is_all_joined_to_stone(pile.bodies.filter(body => body.footing == :firm))
    for _ in 0..turn.ticks { _ = pile.tick() }
    expect read_back(pile).water == pile.water
  }

  for _ in 0..60 {
    if pile.bodies.any(body => body.footing != :firm) { rest(edit pile, 1) }
  }

  expect pile.bodies.all(body => body.footing == :firm) and is_all_joined_to_stone(pile.bodies)
}
