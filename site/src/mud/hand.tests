import ./helpers { read_back, rest, tallness }
import ./stone { Stone }

fn hold(edit hand: Hand, edit pile: Pile, ticks: Int, pace: Pace, units: Runniness = 660) {
  hand.squeeze(edit pile, units, pace)
  for _ in 0..ticks {
    _ = pile.tick()
    hand.tick(edit pile, units, pace)
  }

  hand.relax()
}

test "a squeeze gives one blob at once, and then keeps to its pace" {
  pace: Pace = each(1, 7, 13, 20)
  var hand = Hand(Vector { x: 400.0, y: 100.0 }), pile = Pile()
  hold(edit hand, edit pile, 2 * ticks_a_second, pace)
  expect pile.bodies.size == 1 + 2 * pace
}

test "well above the mud, every pace is kept for ten seconds" {
  pace: Pace = each(1..=20)
  var hand = Hand(Vector { x: 400.0, y: 100.0 }), pile = Pile()
  hold(edit hand, edit pile, 10 * ticks_a_second, pace)
  expect pile.water.poured == (1 + 10 * pace) * 660
}

// Piles differ by luck, so these limits are a little under the figures in README.md.
test "close over a pile, a slow pace is kept and a fast one falls behind, but only so far" {
  (pace, fewest) = each((4, 40), (7, 70), (10, 95), (13, 115), (16, 120), (20, 135))
  units: Runniness = each(560, 660, 800)
  var hand = Hand(Vector { x: 400.0, y: ledge_top - 90.0 }), pile = Pile()
  hold(edit hand, edit pile, 10 * ticks_a_second, Pace(pace), units: units)
  expect fewest <= pile.water.poured / units - 1 <= 10 * pace
}

test "a blob never starts inside another, however fast the pace" {
  var hand = Hand(Vector { x: each(0.0, 400.0), y: 450.0 }), pile = Pile()
  hand.squeeze(edit pile, 660, 20)
  for _ in 0..5 * ticks_a_second {
    _ = pile.tick()
    count = pile.bodies.size
    hand.tick(edit pile, 660, 20)
    fresh = pile.bodies.get(count) else continue
    for body in pile.bodies[..count] {
      expect (body.at - fresh.at).length() >= body.radius + fresh.radius
    }
  }
}

test "a hand that has been held up for long makes up just one blob" {
  var hand = Hand(Vector { x: 400.0, y: 100.0 }), pile = Pile()
  hand.squeeze(edit pile, 660, 2)

  // The pile isn't ticking, so the first blob stays in the way.
  for _ in 0..10 * ticks_a_second { hand.tick(edit pile, 660, 2) }
  expect pile.bodies.size == 1
  hold(edit hand, edit pile, 2 * ticks_a_second, 2)
  expect pile.bodies.size == 1 + 1 + 2 * 2
}

test "a second squeeze adds nothing while the first is held" {
  var hand = Hand(Vector { x: 400.0, y: 100.0 }), pile = Pile()
  hand.squeeze(edit pile, 660, 1)
  rest(edit pile, 1)
  hand.squeeze(edit pile, 660, 1)
  expect pile.bodies.size == 1
}

test "a hand that's held still rises with its spire, and stops at the eaves" {
  var hand = Hand(Vector { x: 400.0, y: 480.0 }), pile = Pile()
  hold(edit hand, edit pile, 15 * ticks_a_second, 6)
  rest(edit pile, 3)
  expect tallness(pile) > 140.0 and hand.fingertips().y < ledge_top - tallness(pile)

  hold(edit hand, edit pile, 40 * ticks_a_second, 6, units: 480)
  count = pile.bodies.size
  hold(edit hand, edit pile, 5 * ticks_a_second, 6, units: 480)
  expect pile.bodies.size == count and pile.bodies.all(body => body.at.y > 30.0)
}

test "a hand is out of room once its tower has stopped it, and not while it has far to go" {
  var hand = Hand(Vector { x: each(0.0, 400.0), y: each(0.0, 450.0) }), pile = Pile()
  var ticks_waited = 0
  hand.squeeze(edit pile, 480, 6)
  for _ in 0..120 * ticks_a_second {
    poured = pile.water.poured
    _ = pile.tick()
    hand.tick(edit pile, 480, 6)
    ticks_waited = if pile.water.poured == poured { ticks_waited + 1 } else { 0 }
    if ticks_waited == 2 * ticks_a_second { break }
    if hand.is_out_of_room(pile) {
      expect pile.bodies.any(it => it.footing == :firm and it.at.y < 150.0)
    }
  }

  expect ticks_waited == 2 * ticks_a_second and hand.is_out_of_room(pile)
  hand.move_to(Vector { x: 700.0, y: 0.0 })
  expect not hand.is_out_of_room(pile)
}

test "a blob never starts inside the stone, wherever the hand is aimed" (x: i16, y: i16) {
  var hand = Hand(Vector { x: F64(x), y: F64(y) }), pile = Pile()
  hand.squeeze(edit pile, 660, 5)
  body = pile.bodies[0]
  expect body.at.x - body.radius >= wall_face and body.at.y + body.radius < ledge_top
  expect body.at.x < scene_width and body.at.y > 0.0
}

test "mud that's dribbled against the wall clings to it in one unbroken run" {
  var hand = Hand(Vector { x: 0.0, y: 300.0 }), pile = Pile()
  hold(edit hand, edit pile, 3 * ticks_a_second, 7, units: 560)
  rest(edit pile, 5)
  heights = pile.bodies.map(body => body.at.y).filter(y => y < 400.0).sorted()
  expect heights.size >= 18
  for i in 1..heights.size { expect heights[i] - heights[i - 1] < 16.0 }
}

data Stroke { x: u8, y: u8, units: Runniness, pace: Pace, taps: Bool }

test "whatever is built can be saved, dries out, and stands clear of the stone" (
  strokes: [Stroke; 4],
) {
  set_time_limit(3m)
  var hand = Hand(Vector {}), pile = Pile()
  for stroke in strokes {
    hand.move_to(Vector { x: 100.0 + 3.0 * F64(stroke.x), y: 490.0 - F64(stroke.y) })
    hold(edit hand, edit pile, 2 * ticks_a_second, stroke.pace, units: stroke.units)
    if stroke.taps { pile.tap() }
    expect read_back(pile).water == pile.water
  }

  // A buried blob keeps a few units for good, since a difference of one can't be shared.
  for _ in 0..120 {
    if pile.water.blobs.any(blob => blob.units > 10) { rest(edit pile, 1) }
  }

  expect pile.water.blobs.all(blob => blob.units <= 10)
  for body in pile.bodies {
    expect body.footing == :firm
    expect Stone.all.all(stone => stone.clearance(body.at).distance > 0.0)
  }
}
