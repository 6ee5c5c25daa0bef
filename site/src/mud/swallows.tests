import ./helpers { rest }

fn fly(edit swallows: Swallows, edit pile: Pile, seconds: Int) {
  for _ in 0..seconds * 60 {
    _ = pile.tick()
    swallows.tick(edit pile)
  }
}

test "the swallows build a nest that hangs on the wall, and then leave" {
  var swallows = Swallows(), pile = Pile()
  swallows.call()
  fly(edit swallows, edit pile, 20)
  expect not is_nest_finished(pile) and swallows.trips.size == 2
  fly(edit swallows, edit pile, 20)
  expect is_nest_finished(pile) and swallows.trips.is_empty() and not swallows.are_building
  expect pile.bodies.size == 27 and pile.water.poured == 27 * 480
}

test "calling them again and again brings no more birds, and no pellet comes after a shoo" {
  var swallows = Swallows(), pile = Pile()
  for _ in 0..8 {
    swallows.shoo()
    swallows.call()
    fly(edit swallows, edit pile, 1)
    expect swallows.trips.size <= 2
  }

  swallows.shoo()
  count = pile.bodies.size
  fly(edit swallows, edit pile, 3)
  expect pile.bodies.size == count and swallows.trips.is_empty()
}

test "they build round mud that's in the way, and don't go on for ever" (x: u8, y: u8) {
  var swallows = Swallows(), pile = Pile()
  pile.drip(Vector { x: wall_face + 5.0 + F64(x % 3), y: 95.0 + F64(y % 70) }, Vector {}, 480)
  rest(edit pile, 1)
  swallows.call()
  fly(edit swallows, edit pile, 45)
  expect not swallows.are_building and pile.bodies.all(body => body.at.y < 200.0)
}

test "the swallows repair their nest, wherever it's carved" {
  set_time_limit(2m)
  var builders = Swallows(), nested = Pile()
  builders.call()
  fly(edit builders, edit nested, 45)
  for body in nested.bodies {
    // The second cut parts the whole nest from the wall.
    for path in [
      List.filled(1, body.at),
      [body.at, Vector { x: wall_face + 5.0, y: 100.0 }, Vector { x: wall_face + 5.0, y: 160.0 }],
    ] {
      var menders = Swallows(), pile = copy nested
      pile.carve(path)
      expect not is_nest_finished(pile)
      menders.call()
      fly(edit menders, edit pile, 45)
      expect is_nest_finished(pile)
    }
  }
}
