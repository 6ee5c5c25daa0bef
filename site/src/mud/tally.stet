// The figures that the page shows.
import ./body { Body }
import ./neighbors { Grid }
import ./pile { Pile, most_blobs }
import ./stone { Stone, ledge_top }

pub data Tally {
  poured: Int,
  in_mud: Int,
  drained: Int,
  evaporated: Int,
  soft: Int,
  set: Int,
  blobs_left: Int,
  tallest_spire: F64,
}

pub fn tally_of(pile: Pile) -> Tally {
  claim result.in_mud + result.drained + result.evaporated == result.poured
  claim result.poured == pile.water.poured and result.drained == pile.water.drained
  claim result.evaporated == pile.water.evaporated
  claim result.soft == pile.water.blobs.count(blob => not blob.is_set)
  claim result.soft + result.set == pile.bodies.size

  water = pile.water
  Tally {
    poured: water.poured,
    in_mud: water.in_mud(),
    drained: water.drained,
    evaporated: water.evaporated,
    soft: water.soft_count(),
    set: water.blobs.size - water.soft_count(),
    blobs_left: most_blobs - pile.bodies.size,
    tallest_spire: tallest_spire(pile.bodies),
  }
}

// This only counts mud that's set all the way down to the ledge, and so not what hangs on the wall.
fn tallest_spire(bodies: [Body]) -> F64 {
  var is_reached = bodies.map(body => body.footing == :firm and body.touches_stone(Stone.ledge))
  var waiting = List<Int>()
  for index, is_on_ledge in is_reached {
    if is_on_ledge { waiting.push(index) }
  }

  grid = Grid(bodies)
  var tallest = 0.0
  while waiting.pop() is some(index) {
    body = bodies[index]
    tallest = max(tallest, ledge_top - body.at.y + body.radius)
    for other in grid.touching(bodies, body) {
      if bodies[other].footing == :firm and not is_reached[other] {
        is_reached[other] = true
        waiting.push(other)
      }
    }
  }

  tallest
}
