import ./neighbors
import ./stone { ledge_top }
import ./water { Exposure, Water, bare }

// Blobs that stand one on another on the ledge.
fn post(count: Int) -> List<Body> {
  List.filled_by(count, id => {
    Body { id, at: Vector { x: 400.0, y: ledge_top - 5.0 - 10.0 * F64(id) }, radius: 5.0 }
  })
}

// Each letter is a blob, from the bottom up: "#" if it's set and "~" if it's soft.
fn footings(bodies: [Body], pattern: Str) -> List<Footing> {
  var water = Water()
  for _ in pattern.bytes { water.pour(500) }
  exposures = pattern.bytes.map(letter => Exposure { air: if letter == '#' { bare } else { 0 } })
  for _ in 0..20 { water.seep([], exposures) }
  find(bodies, water.blobs, neighbors.survey(bodies))
}

test "set mud is firm up to the first soft blob, and loose above it" {
  expect footings(post(4), "####") == [:firm, :firm, :firm, :firm]
  expect footings(post(6), "#~##~#") == [:firm, :soft, :loose(2), :loose(2), :soft, :loose(5)]
  expect footings(post(2), "~#") == [:soft, :loose(1)]
}

test "a tumbling piece holds together, and fuses only once it has slowed" {
  var bodies = post(4)
  for i in 2..4 { bodies[i].footing = :loose(9) }
  bodies[3].velocity.x = 50.0
  expect footings(bodies, "####") == [:firm, :firm, :loose(2), :loose(2)]

  bodies[3].velocity.x = 5.0
  expect footings(bodies, "####") == [:firm, :firm, :firm, :firm]
}
