import ../mud/building { dribble, rest }

test "a tap sets every soft lump trembling, and no firm one" {
  var pile = Pile()
  dribble(edit pile, 450.0, 120, 700, 4)
  rest(edit pile, 3)
  still = lumps_of(pile)
  pile.tap()
  shaken = lumps_of(pile)
  expect 20 < pile.water.soft_count() < 100
  for i, body in pile.bodies {
    has_moved = (shaken[i].x, shaken[i].y) != (still[i].x, still[i].y)
    expect has_moved == (body.footing == :soft)
  }
}
