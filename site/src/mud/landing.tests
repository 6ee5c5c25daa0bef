// Heavy pieces that fall on the stone, and on the soft mud that's lying there.
import ./building { Placed, column, pile_of, rest }
import ./stone { ledge_top }

test "a dry block that falls on a soft blob doesn't bury it in the ledge" {
  block = (column(400.0) + column(410.0) + column(420.0)).map(it => Placed {
    ..it,
    height: it.height + 100.0,
  })

  var pile = pile_of([Placed { x: 410.0, height: 5.0, units: 660 }] + block)
  rest(edit pile, 30)
  expect pile.bodies.size == 31 and pile.bodies.all(body => body.footing == :firm)
  for body in pile.bodies { expect body.at.y < ledge_top }
}
