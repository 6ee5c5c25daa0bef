import ./helpers {
  Placed, above_ledge, dribble, pile_of, read_back, rest, save_of, slab, try_to_flip,
}
import ./neighbors
import ./water { Runniness, Units, sets_at }

test "a castle reads back with the same water, and its set mud still firm" {
  var pile = Pile()
  dribble(edit pile, 450.0, 80, 700, 5)
  rest(edit pile, 1)
  var restored = read_back(pile)
  expect restored.water == pile.water and 0 < pile.water.soft_count() < 80
  for i, body in pile.bodies {
    expect restored.bodies[i].at == body.at
    expect (restored.bodies[i].footing == :firm) == (body.footing == :firm)
  }

  restored.drip(Vector { x: 200.0, y: 200.0 }, Vector {}, 600)
  expect restored.bodies[80].id == 80
}

test "each blob reads back with its own id, size, tilt and flatness" {
  var pile = Pile()

  // The first blob misses the ledge, so that no blob's id is its index.
  pile.drip(Vector { x: 860.0, y: 500.0 }, Vector {}, 600)
  dribble(edit pile, 450.0, 60, 700, 5)
  expect pile.bodies[0].id == 1 and pile.bodies.any(body => 0.1 < body.shape.flatness < 0.9)
  expect pile.bodies.any(body => body.shape.tilt < -0.5)
  expect pile.bodies.any(body => body.shape.tilt > 0.5)

  restored = read_back(pile)
  for i, body in pile.bodies {
    again = restored.bodies[i]
    expect again.id == body.id and again.radius == body.radius
    expect again.shape.tilt == body.shape.tilt and again.shape.flatness == body.shape.flatness
  }
}

fn rest_until_dry(edit pile: Pile) {
  loop {
    water = copy pile.water
    rest(edit pile, 1)
    if pile.water == water and pile.bodies.all(body => body.footing == :firm) { return }
  }
}

// All that there is to see of each blob, or to go on from once it's still.
fn still_bodies(pile: Pile) -> List<Body> {
  pile.bodies.map(it => Body { ..it, trickle_left: 0.0, shape: Shape { ..it.shape, wobble: 0.0 } })
}

test "any castle that has stopped moving and drying reads back the same, and stays so" (
  place: u8,
  units: Runniness,
  cuts: [(i8, u8); 2],
  is_flipped: Bool,
) {
  var pile = Pile()
  x = 120.0 + 2.7 * F64(place)
  dribble(edit pile, x, 40, units, 8)
  for (dx, height) in cuts {
    rest(edit pile, 2)
    pile.carve([above_ledge(x + F64(dx) / 6.0, F64(height) / 3.0)])
  }

  if is_flipped { _ = try_to_flip(edit pile) }
  rest_until_dry(edit pile)
  var opened = read_back(pile)
  for _ in 0..2 {
    expect still_bodies(opened) == still_bodies(pile) and opened.water == pile.water
    rest(edit opened, 1)
  }
}

// This one is spelled out, since the tests below damage its text.
const one_blob = """
  \{"blobs":[\{"id":0,"x":300,"y":485,"radius":5,"tilt":0,"flatness":1}],
  "water":\{"blobs":[\{"units":100,"is_set":true}],"poured":600,"drained":200,"evaporated":300}}
  """

test "a save that breaks a rule can't be read" {
  (good, bad) = each(
    (`"poured":600`, `"poured":601`),
    (`"is_set":true`, `"is_set":false`),
    (`"radius":5`, `"radius":50`),
    (`"x":300`, `"x":40`),
    (`"x":300`, `"x":84.9`),
    (`"y":485`, `"y":520`),
    (`"y":485`, `"y":5000`),
    (`{"units":100,"is_set":true}`, `{"units":100,"is_set":true},{"units":0,"is_set":true}`),
  )

  expect from_text(one_blob) is not none
  expect from_text(one_blob.replace(good, bad)) is none
}

test "a save is read if its blob is anywhere that play could leave one" {
  place = each(
    `"x":116,"y":200`,
    `"x":98,"y":200`,
    `"x":300,"y":502`,
    `"x":800,"y":530`,
    `"x":780,"y":551`,
    `"x":950,"y":650`,
    `"x":300,"y":-40`,
  )

  expect from_text(one_blob.replace(`"x":300,"y":485`, place)) is not none
}

// Dry blobs with these ids, in a row on the ledge.
fn row_of(ids: [Int]) -> List<Placed> {
  List.filled_by(ids.size, i => Placed { x: 200.0 + 10.0 * F64(i), height: 5.0, id: ids[i] })
}

test "a save is read just if no two of its blobs have the same id" {
  (a, b, c) = (each(0..3), each(0..3), each(0..3))
  is_read = from_text(save_of(row_of([a, b, c]))) is not none
  expect is_read == (a != b and b != c and a != c)
}

test "a castle whose save has the very last id can be built on, and saved again" {
  var pile = pile_of(row_of([99_999_999, 5]))
  dribble(edit pile, 205.0, 3, 600, 20)
  expect read_back(pile).bodies.size == 5
}

test "a castle's save can be read, wherever a blob has got to" (x: i16, y: i16, is_near: Bool) {
  var pile = Pile()
  at = Vector { x: F64(x), y: F64(y) }
  pile.drip(if is_near { Vector { x: 400.0, y: 520.0 } + at / 100.0 } else { at }, Vector {}, 600)
  expect read_back(pile).water == pile.water
}

test "any save that's read can be played on, with little work for each blob" (
  count: u8,
  spacing: u8,
  units: Units,
  drained: Size,
  is_near_top: Bool,
) {
  (apart, total) = (
    F64(spacing) / 16.0,
    if is_near_top { Int.max_value() - Int(count) * units - drained } else { drained },
  )

  heap = slab(count, 300.0, 16, spacing: apart)
    .map(it => { Placed { ..it, units, is_set: units <= sets_at } })

  save = from_text(save_of(heap, drained: total)) else {
    // Mud isn't this tight even under a tower, and nobody pours this much in a lifetime.
    expect apart < 6.0 or total > 100_000_000_000_000
    return
  }

  var pile = save.pile()
  expect neighbors.survey(pile.bodies).links.size <= 12 * Int(count)
  dribble(edit pile, 320.0, 3, 1000, 6)
  expect pile.water.poured == save.water.poured + 3000
}
