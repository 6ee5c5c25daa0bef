// Helpers, and no tests: ways to build with mud, to save it, and to measure what's been built.
import json
import ./keepsake { Keepsake }
import ./motion { ticks_a_second }
import ../noise
import ./pile { Pile }
import ./stone { ledge_top }
import ../vector { Vector }
import ./water { Runniness, softens_at }

pub fn rest(edit pile: Pile, seconds: Int) {
  for _ in 0..seconds * ticks_a_second { _ = pile.tick() }
}

// This is a stream of noise that the mud doesn't draw from.
const waver_stream = 7

// Drips from a little above the pile, with a hand that wavers as a real one does.
pub fn dribble(edit pile: Pile, x: F64, count: Int, units: Runniness, ticks_apart: Int) {
  for i in 0..count {
    top = pile.bodies.filter(body => body.velocity.length() < 60.0).map(body => body.at.y).min()
    y = (top else ledge_top) - 50.0
    pile.drip(Vector { x: x + 5.0 * noise.signed(i, waver_stream), y }, Vector { y: 120.0 }, units)
    for _ in 0..ticks_apart { _ = pile.tick() }
  }
}

pub fn tallness(pile: Pile) -> F64 {
  pile.bodies.map(body => ledge_top - body.at.y).max() else 0.0
}

pub fn breadth(pile: Pile) -> F64 {
  places = pile.bodies.map(body => body.at.x)
  (places.max() else 0.0) - (places.min() else 0.0)
}

pub fn above_ledge(x: F64, height: F64) -> Vector { Vector { x, y: ledge_top - height } }

// A blob whose center is `height` above the ledge. If they're left out, its id is its place in the
// list, and it's set unless it's wet enough to have softened.
pub data Placed {
  x: F64,
  height: F64,
  units: Int = 0,
  radius: F64 = 5.0,
  tilt: F64 = 0.0,
  id: Int? = none,
  is_set: Bool? = none,
}

// Ten dry blobs, one above another.
pub fn column(x: F64) -> List<Placed> {
  List.filled_by(10, i => Placed { x, height: 5.0 + 10.0 * F64(i) })
}

// Three dry blobs that stick out from the wall. By default they're level with a column's top one.
pub fn shelf(height: F64 = 95.0) -> List<Placed> {
  List.filled_by(3, i => Placed { x: 115.0 + 10.0 * F64(i), height })
}

// Dry blobs in rows on the ledge. If they're packed, each row lies in the dips of the one below.
pub fn slab(
  count: Int,
  left: F64,
  row_size: Int,
  spacing: F64 = 10.0,
  is_packed: Bool = false,
) -> List<Placed> {
  (shift, rise) = if is_packed { (0.5 * spacing, 0.866 * spacing) } else { (0.0, spacing) }
  List.filled_by(count, i => {
    (row, place) = (i / row_size, i % row_size)
    Placed { x: left + spacing * F64(place) + shift * F64(row % 2), height: 5.0 + rise * F64(row) }
  })
}

// Columns at 430 and 490, with a row of five blobs between their tops.
pub fn arch() -> List<Placed> {
  lintel = List.filled_by(5, i => Placed { x: 440.0 + 10.0 * F64(i), height: 95.0 })
  column(430.0) + column(490.0) + lintel
}

// This spells the save out by itself, so it notices if the page's format changes.
pub fn save_of(blobs: [Placed], drained: Int = 0) -> Text {
  places = List.filled_by(blobs.size, i => {
    Placed { x, height, radius, tilt, id, .. } = blobs[i]
    y = ledge_top - height
    json.fill(
      `{"id":?,"x":?,"y":?,"radius":?,"tilt":?,"flatness":1}`,
      id else i,
      x,
      y,
      radius,
      tilt,
    )
  })

  water = blobs.map(blob => {
    json.fill(`{"units":?,"is_set":?}`, blob.units, blob.is_set else (blob.units < softens_at))
  })

  totals = "\"poured\":{blobs.sum(blob => blob.units) + drained},\"drained\":{drained}"
  `{"blobs":[` + places.join(",") + `],"water":{"blobs":[` + water.join(",") + "]," + totals + "}}"
}

pub fn pile_in(save: Str) -> Pile {
  (keepsake.from_text(save) else panic("the save can't be read")).pile()
}

pub fn pile_of(blobs: [Placed]) -> Pile { pile_in(save_of(blobs)) }

// Saves a castle and opens it again, as the page does. The test fails if the save is refused.
pub fn read_back(pile: Pile) -> Pile { pile_in(json.encode(Keepsake.of(pile))) }

// Says whether the flip found room.
pub fn try_to_flip(edit pile: Pile) -> Bool {
  pile.flip() catch _ { return false }
  true
}

pub fn places_of(blobs: [Placed]) -> List<Vector> { pile_of(blobs).bodies.map(body => body.at) }
