// Ways for tests to build with mud, and to measure what they've built.
import json
import ./keepsake
import ./motion { ticks_a_second }
import ../noise
import ./pile { Pile }
import ./stone { ledge_top }
import ../vector { Vector }
import ./water { Runniness, softens_at }

pub fn rest(edit pile: Pile, seconds: Int) {
  for _ in 0..seconds * ticks_a_second { _ = pile.tick() }
}

// Drips from a little above the pile, with a hand that wavers as a real one does.
pub fn dribble(edit pile: Pile, x: F64, count: Int, units: Runniness, ticks_apart: Int) {
  for i in 0..count {
    top = pile.bodies.filter(body => body.velocity.length() < 60.0).map(body => body.at.y).min()
    y = (top else ledge_top) - 50.0
    pile.drip(Vector { x: x + 5.0 * noise.signed(i, 7), y }, Vector { y: 120.0 }, units)
    for _ in 0..ticks_apart { _ = pile.tick() }
  }
}

pub fn tallness(pile: Pile) -> F64 {
  pile.bodies.map(body => ledge_top - body.at.y).max() else 0.0
}

pub fn breadth(pile: Pile) -> F64 {
  places = pile.bodies.map(body => body.at.x)
  (places.max() else 0.0) - (places.min() else 0.0)
}

pub fn above_ledge(x: F64, height: F64) -> Vector { Vector { x, y: ledge_top - height } }

// A blob of radius 5 mm, whose center is `height` above the ledge.
pub data Placed { x: F64, height: F64, units: Int = 0 }

// Ten dry blobs, one above another.
pub fn column(x: F64) -> List<Placed> {
  List.filled_by(10, i => Placed { x, height: 5.0 + 10.0 * F64(i) })
}

// Three dry blobs that stick out from the wall, level with a column's top one.
pub fn shelf() -> List<Placed> {
  List.filled_by(3, i => Placed { x: 115.0 + 10.0 * F64(i), height: 95.0 })
}

// Columns at 430 and 490, with a row of five blobs between their tops.
pub fn arch() -> List<Placed> {
  lintel = List.filled_by(5, i => Placed { x: 440.0 + 10.0 * F64(i), height: 95.0 })
  column(430.0) + column(490.0) + lintel
}

// Each blob's id is its place in the list, and it's set unless it's wet enough to have softened.
pub fn save_of(blobs: [Placed]) -> Text {
  places = List.filled_by(blobs.size, id => {
    Vector { x, y } = above_ledge(blobs[id].x, blobs[id].height)
    json.fill(`{"id":?,"x":?,"y":?,"radius":5,"tilt":0,"flatness":1}`, id, x, y)
  })

  water = blobs.map(it => json.fill(`{"units":?,"is_set":?}`, it.units, it.units < softens_at))
  poured = blobs.sum(blob => blob.units)
  `{"blobs":[`
    + places.join(",")
    + `],"water":{"blobs":[`
    + water.join(",")
    + `],"poured":`
    + "{poured}}}"
}

pub fn pile_of(blobs: [Placed]) -> Pile {
  (keepsake.from_text(save_of(blobs)) else panic("the save can't be read")).pile()
}

// Says whether the flip found room.
pub fn try_to_flip(edit pile: Pile) -> Bool {
  pile.flip() catch _ { return false }
  true
}
