// The wall is at 110 and the ledge's end at 810, so a flip takes a blob from x to 920 - x.
import ./body { Body }
import ./helpers {
  Placed, above_ledge, column, dribble, pile_of, read_back, rest, shelf, try_to_flip,
}
import ./pile { Pile, ticks_a_beat }
import ./stone { is_deep_in_stone }
import ./swallows { Swallows }
import ./tally { tally_of }
import ../vector { Vector }

fn is_mirror_image(now: Body, was: Body, tolerance: F64) -> Bool {
  (now.id, now.radius) == (was.id, was.radius)
    and (now.footing == :soft) == (was.footing == :soft)
    and now.is_trickling() == was.is_trickling()
    and [
      now.at.x + was.at.x - 920.0,
      now.at.y - was.at.y,
      now.velocity.x + was.velocity.x,
      now.velocity.y - was.velocity.y,
      now.shape.tilt + was.shape.tilt,
      now.shape.flatness - was.shape.flatness,
    ].all(error => error.abs() <= tolerance)
}

test "two columns change sides and stand still, and a second flip brings them back" {
  var pile = pile_of(column(210.0) + column(560.0)[..4])
  before = copy pile.bodies
  pile.flip()
  rest(edit pile, 2)
  expect pile.bodies == pile_of(column(710.0) + column(360.0)[..4]).bodies
  pile.flip()
  expect pile.bodies == before
}

test "a soft blob is flipped with its 900 units, and has set within five seconds" {
  var pile = pile_of([Placed { x: 310.0, height: 5.0, units: 900 }])
  before = tally_of(pile)
  pile.flip()
  expect pile.bodies[0].at == above_ledge(610.0, 5.0) and pile.bodies[0].footing == :soft
  expect pile.water.blobs[0].units == 900 and tally_of(pile) == before
  rest(edit pile, 5)
  expect pile.bodies[0].footing == :firm
}

test "a falling blob lands on the other side, with all its water" {
  var pile = Pile()
  pile.drip(above_ledge(310.0, 400.0), Vector {}, 660)
  for _ in 0..each(0, 1, 30, 60) { _ = pile.tick() }
  pile.flip()
  while pile.tick().is_empty() { expect pile.water.blobs[0].units == 660 }
  expect pile.bodies[0].at.x == 610.0 and pile.water.blobs[0].units == 660
}

// A spire that's still trickling and slumping, and whose top has been cut off.
fn restless_spire() -> Pile {
  var pile = Pile()
  dribble(edit pile, 300.0, 60, 540, 10)
  dribble(edit pile, 300.0, 20, 700, 4)
  pile.carve([above_ledge(200.0, 20.0), above_ledge(400.0, 60.0)])
  for _ in 0..10 { _ = pile.tick() }
  pile
}

test "mud that's trickling, slumping or falling goes on as the mirror image of what it would do" {
  var pile = restless_spire()
  expect pile.bodies.any(body => body.is_trickling() and body.velocity.x != 0.0)
  expect pile.bodies.any(body => body.footing is :loose(_))

  // A blob's neighbors are taken from left to right. That order shows in an exchange of water and
  // in a hard landing, so each comparison runs between two beats, and they end before the piece
  // lands.
  for _ in 0..4 {
    expect pile.ticks % ticks_a_beat == 0
    var flipped = copy pile
    flipped.flip()
    for _ in 0..ticks_a_beat {
      expect flipped.water == pile.water
      for i, body in pile.bodies { expect is_mirror_image(flipped.bodies[i], body, 1e-6) }
      _ = pile.tick()
      _ = flipped.tick()
    }
  }
}

test "mud that only the wall holds stays, and mud that also stands on the ledge is mirrored" {
  var pile = pile_of(column(115.0) + shelf(height: 200.0))
  pile.flip()
  rest(edit pile, 5)
  expect pile.bodies == pile_of(column(805.0) + shelf(height: 200.0)).bodies
}

test "a flip is refused just if a mirrored blob would be within 3 mm of one that stays" {
  (x, has_room) = each((770.0, true), (772.0, true), (772.01, false), (775.0, false))
  var pile = pile_of(shelf() + column(x))
  before = copy pile
  if has_room {
    pile.flip()
    expect pile.bodies == pile_of(shelf() + column(920.0 - x)).bodies
  } else {
    expect pile.flip() fails :wall_mud
    expect pile == before
  }
}

test "a shelf that touches a column is mirrored with it, and comes back a minute later" {
  var pile = pile_of(shelf() + column(145.0))
  before = copy pile.bodies
  pile.flip()
  rest(edit pile, 60)
  expect pile.bodies.map(body => body.at.x) == [805.0, 795.0, 785.0] + List.filled(10, 775.0)
  pile.flip()
  expect pile.bodies == before
}

test "soft mud joins a blob to the wall or the ledge, as set mud does" {
  (soft, tip_x) = each((0, 135.0), (1, 135.0), (3, 785.0), (12, 785.0))
  var blobs = if soft < 3 { shelf() } else { shelf() + column(145.0) }
  blobs[soft].units = 600
  var pile = pile_of(blobs)
  pile.flip()
  expect pile.bodies[2].at.x == tip_x
}

test "mud that stays can reach past the ledge's end, without barring a flip" {
  var pile = pile_of(List.filled_by(75, i => Placed { x: 115.0 + 10.0 * F64(i), height: 200.0 }))
  before = copy pile.bodies
  pile.flip()
  expect pile.bodies == before
}

test "a blob that's in the wall, and out of reach of the ledge's foot, stays" {
  (x, flipped_x) = each((104.0, 816.0), (103.0, 103.0))
  var pile = pile_of([Placed { x, height: 5.0 }])
  pile.flip()
  expect pile.bodies[0].at.x == flipped_x and pile.bodies[0].footing == :firm
}

test "soft mud that's sagging on the wall goes on just as it would, even straight after a cut" {
  sagging = shelf().map(it => Placed { ..it, units: 520 })
  var pile = pile_of(column(400.0) + column(600.0) + sagging)
  for _ in 0..8 { _ = pile.tick() }
  if each(false, true) { pile.carve([above_ledge(400.0, 95.0)]) }
  var flipped = copy pile
  flipped.flip()
  first = pile.bodies.size - 3
  expect pile.bodies[first..].all(it => it.velocity.x != 0.0 and it.shape.tilt != 0.0)
  for _ in 0..30 {
    expect flipped.bodies[first..] == pile.bodies[first..]
    _ = pile.tick()
    _ = flipped.tick()
  }
}

test "two flips leave a dry castle as it was, with what hangs on the wall" {
  var pile = pile_of(shelf(height: 200.0))
  dribble(edit pile, each(130.0, 333.3, 700.0), 40, 600, 10)
  rest(edit pile, 30)
  before = copy pile.bodies
  pile.flip()
  rest(edit pile, each(0, 5))
  pile.flip()
  rest(edit pile, 1)
  for i, was in before {
    // The sum for a mirrored place is rounded in its last digit.
    expect (pile.bodies[i].at - was.at).length() < 1e-12 and was.footing == :firm
    expect pile.bodies[i] == Body { ..was, at: pile.bodies[i].at }
  }
}

// A place to start building from: on the wall, at its foot, under the ledge, where mud flips toward
// the wall, and round the ledge's end.
table Site  | x: F64 | height: F64 {
  wall      | 112.0  | 70.0
  foot      | 105.0  | 5.0
  underside | 115.0  | -75.0
  near_wall | 150.0  | 5.0
  near_end  | 770.0  | 5.0
  corner    | 808.0  | 2.0
  end_face  | 814.0  | -12.0
}

// Each step leads to a blob that touches the last.
table Step   | x: F64 | height: F64 {
  up         | 0.0    | 10.0
  up_right   | 7.0    | 8.0
  right      | 12.0   | 0.0
  down_right | 8.0    | -7.0
  down       | 0.0    | -11.0
  left       | -10.0  | 0.0
  up_left    | -6.0   | 9.0
}

data Limb { site: Site, shift: i8, steps: [Step; 9], length: u8 }

// Dry mud that's standing still, in any shape that a save can hold.
fn dry_castle(limbs: [Limb]) -> Pile {
  var blobs = List<Placed>()
  for limb in limbs {
    var (x, height) = (limb.site.x + F64(limb.shift % 8), limb.site.height)
    for step in limb.steps[..=limb.length % 9] {
      has_room = blobs.all(other => (other.x - x).hypot(other.height - height) >= 8.0)
      if has_room and not is_deep_in_stone(above_ledge(x, height)) and height > -110.0 {
        blobs.push(Placed { x, height })
      }

      (x, height) = (x + step.x, height + step.height)
    }
  }

  firm = pile_of(blobs).bodies.filter(body => body.footing == :firm)
  pile_of(firm.map(body => Placed { x: body.at.x, height: 490.0 - body.at.y }))
}

test "nothing in a dry castle falls after a flip, and another at any time gives it back" (
  limbs: [Limb; 3],
  ticks: u8,
) {
  var pile = dry_castle(limbs)
  before = copy pile.bodies
  has_flipped = try_to_flip(edit pile)
  between = copy pile.bodies
  for _ in 0..ticks { _ = pile.tick() }
  expect pile.bodies == between and between.all(body => body.footing == :firm)
  expect try_to_flip(edit pile) == has_flipped
  rest(edit pile, 1)
  expect pile.bodies == before
}

test "a flip is refused just if a save couldn't keep a blob where it would be" {
  (x, height, has_room) = each(
    (835.0, 100.0, true),
    (835.01, 100.0, false),
    (815.0, -25.0, true),
    (815.0, -25.01, false),
    (815.0, -55.0, true),
    (780.0, -61.0, true),
    (900.0, -100.0, false),
  )

  var pile = pile_of(column(210.0) + [Placed { x, height }])
  before = copy pile
  if has_room {
    pile.flip()
    expect read_back(pile).bodies[10].at == above_ledge(920.0 - x, height)

    // A falling blob that the flip has put in the wall is now mud that only the wall holds.
    back = if height == 100.0 { pile.bodies[10] } else { before.bodies[10] }
    pile.flip()
    expect pile.bodies == before.bodies[..10] + [back]
  } else {
    expect pile.flip() fails :stone
    expect pile == before
  }
}

test "firm mud that's flipped a little way into the wall stays there, and other mud is pushed out" {
  arm = List.filled_by(3, i => Placed { x: 815.0 + 10.0 * F64(i), height: 95.0 })
  falling = Placed { x: 830.0, height: 300.0, units: each(0, 900) }
  var pile = pile_of(column(805.0) + arm + [falling])

  // It starts from rest, and set mud that isn't tumbling is firm as soon as it touches stone.
  for _ in 0..5 { _ = pile.tick() }
  pile.flip()
  rest(edit pile, 10)
  expect pile.bodies[10..13].map(body => body.at.x) == [105.0, 95.0, 85.0]
  expect pile.bodies[13].at.x > 110.0 and pile.bodies[13].footing == :firm
}

test "the swallows' nest stays through a flip, however far it has got, and they finish it" {
  var birds = Swallows(), pile = pile_of(column(400.0))
  birds.call()
  for _ in 0..40 * 60 {
    _ = pile.tick()
    birds.tick(edit pile)
    if pile.ticks % 50 != 0 { continue }
    nest = pile.bodies[10..].map(body => body.at)
    pile.flip()
    expect pile.bodies[10..].map(body => body.at) == nest
  }

  expect swallows.is_nest_finished(pile) and pile.bodies.size == 37
}
