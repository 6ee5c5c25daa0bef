// What taps do to the mud.
import ./helpers { Placed, above_ledge, dribble, pile_of, rest, tallness }
import ./pile { Pile }
import ../vector { Vector }

fn tap_five_times(edit pile: Pile) {
  for _ in 0..5 {
    pile.tap()
    for _ in 0..20 { _ = pile.tick() }
  }
}

test "a tap rocks a soft blob both ways, and the rocking dies away" {
  var pile = Pile(), speeds = List<F64>()
  pile.drip(Vector { x: 300.0, y: 480.0 }, Vector {}, 1000)
  for _ in 0..20 { _ = pile.tick() }
  expect pile.bodies[0].velocity.x == 0.0
  pile.tap()
  for _ in 0..95 {
    _ = pile.tick()
    speeds.push(pile.bodies[0].velocity.x)
  }

  expect speeds[..20].any(it => it > 5.0) and speeds[..20].any(it => it < -5.0)
  expect pile.bodies[0].footing == :soft and speeds[90..].all(it => it.abs() < 0.5)
}

test "taps make a soft pile slump, and leave a set one as it was" {
  var shaken = Pile()
  dribble(edit shaken, 450.0, 150, 720, 4)
  var left_alone = copy shaken
  tap_five_times(edit shaken)
  rest(edit shaken, 30)
  rest(edit left_alone, 30)
  expect tallness(shaken) < 0.9 * tallness(left_alone)

  before = copy left_alone.bodies
  tap_five_times(edit left_alone)
  expect left_alone.bodies == before
}

// The rest tap at any rhythm, on mud that has no reason to go one way more than the other. A rhythm
// has the ticks from each tap to the next, over and over.
type Gap = Int where 1 <= it <= 100
data Rhythm { gaps: [Gap; 3], length: u8 }

// Calls `meanwhile` at each tick.
fn shake(edit pile: Pile, rhythm: Rhythm, ticks: Int, meanwhile: fn(edit Pile)) {
  var taps = 0, next_tap = 0
  for tick in 0..ticks {
    if tick == next_tap {
      pile.tap()
      next_tap += rhythm.gaps[taps % (1 + rhythm.length % 3)]
      taps += 1
    }

    meanwhile(edit pile)
    _ = pile.tick()
  }
}

fn middle_of(pile: Pile) -> F64 { pile.bodies.sum(body => body.at.x) / F64(pile.bodies.size) }

// Each row has one blob fewer than the row below it.
fn mound(rows: Int, units: Int) -> Pile {
  var blobs = List<Placed>()
  for row in 0..rows {
    for i in 0..rows - row {
      x = 460.0 + 5.0 * F64(2 * i + row + 1 - rows)
      blobs.push(Placed { x, height: 5.0 + 8.66 * F64(row), units })
    }
  }

  pile_of(blobs)
}

test "a soft mound slumps where it stands, however it's tapped" (rhythm: Rhythm, dryness: u8) {
  set_time_limit(2m)
  var pile = mound(8, 1000 - 2 * Int(dryness))
  shake(edit pile, rhythm, 300, (edit _) => {})
  expect middle_of(pile).is_near(460.0, 10.0)
}

// How far a blob of slurry that's kept wet has gone after a minute.
fn creep_of(rhythm: Rhythm) -> F64 {
  var pile = mound(1, 1000)
  shake(edit pile, rhythm, 3600, (edit it) => {
    if it.ticks % 6 == 0 { it.moisten(it.bodies[0].at) }
  })

  (middle_of(pile) - 460.0).abs()
}

test "slurry doesn't creep along the ledge, however it's tapped" (rhythm: Rhythm) {
  set_time_limit(2m)
  expect creep_of(rhythm) <= 10.0
}

test "slurry doesn't wander under slow and uneven taps" {
  expect creep_of(Rhythm { gaps: [64, 20, 1], length: 1 }) <= 10.0
  expect creep_of(Rhythm { gaps: [32, 66, 65], length: 2 }) <= 10.0
}

test "a piece that's cut off falls straight, however the ledge is tapped" (
  rhythm: Rhythm,
  cut_at: u8,
) {
  var pile = pile_of(List.filled_by(40, i => Placed { x: 460.0, height: 5.0 + 10.0 * F64(i) }))
  shake(edit pile, rhythm, Int(cut_at) + 65, (edit it) => {
    if it.ticks == cut_at {
      it.carve([above_ledge(460.0, 0.0), above_ledge(460.0, 360.0)])
    }
  })

  expect pile.bodies.size == 3 and pile.bodies[0].at.y > 440.0
  expect middle_of(pile).is_near(460.0, 1.0)
}
