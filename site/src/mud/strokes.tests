import ../vector { Vector }

fn add_blob(edit strokes: Strokes, edit pile: Pile) {
  pile.drip(Vector { x: 200.0 + F64(pile.bodies.size), y: 100.0 }, Vector {}, 600)
  strokes.note_change()
}

test "twenty strokes can be taken back, however many that changed nothing came between" {
  var strokes = Strokes(), pile = Pile()
  for _ in 0..21 {
    expect strokes.begin(:dribble, pile)
    add_blob(edit strokes, edit pile)
    strokes.end()
    expect strokes.begin(:carve, pile)
    strokes.end()
  }

  for left in reverse 1..=20 {
    expect strokes.take_back(edit pile) and pile.bodies.size == left
  }

  expect not strokes.take_back(edit pile) and pile.bodies.size == 1
}

test "a flip is one of the twenty" {
  var strokes = Strokes(), pile = Pile()
  expect strokes.begin(:dribble, pile)
  add_blob(edit strokes, edit pile)
  strokes.end()
  for _ in 0..20 { expect strokes.flip(edit pile) }
  for _ in 0..20 { expect strokes.take_back(edit pile) }
  expect not strokes.can_take_back() and pile.bodies.map(body => body.at.x) == [200.0]
}

test "a stroke keeps its tool" {
  var strokes = Strokes()
  expect strokes.begin(:carve, Pile()) and not strokes.begin(:moisten, Pile())
  expect strokes.held?.tool == some(Tool.carve)
}

type Step = press | change | release | flip | let_time_pass | take_back | clear

test "Take back agrees with a plain list of castles" (steps: [Step; 60]) {
  var strokes = Strokes(), pile = Pile()
  var castles = List<Pile>(), at_press: Pile? = none, has_changed = false
  for step in steps {
    match step {
      :press => {
        expect strokes.begin(:dribble, pile) == (at_press is none)
        if at_press is none { (at_press, has_changed) = (some(pile), false) }
      }
      :change => if at_press is not none {
        add_blob(edit strokes, edit pile)
        has_changed = true
      }
      :release => {
        strokes.end()
        if at_press.take() is some(castle) and has_changed { castles.push(castle) }
      }
      :flip => {
        is_allowed = at_press is none and pile.bodies.size > 0
        places = pile.bodies.map(body => if is_allowed { 920.0 - body.at.x } else { body.at.x })
        if is_allowed { castles.push(pile) }
        expect strokes.flip(edit pile) == is_allowed
        expect pile.bodies.map(body => body.at.x) == places
      }
      :let_time_pass => _ = pile.tick()
      :take_back => {
        expected = (if at_press is none { castles.pop() } else { none }) else copy pile
        _ = strokes.take_back(edit pile)
        expect pile == expected
      }
      :clear => {
        (pile, castles, has_changed) = (Pile(), [], false)
        strokes.start_from(pile)
        if at_press is not none { at_press = pile }
      }
    }

    expect strokes.can_take_back() == (at_press is none and not castles.is_empty())
  }
}
