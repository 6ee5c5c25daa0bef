import ./body { largest_radius }
import ./stone { ledge_top, wall_face }
import ../vector { Vector }

fn body_at(x: F64, y: F64, radius: F64 = 5.0) -> Body {
  Body { id: 0, at: Vector { x, y }, radius }
}

fn survey_of(bodies: [Body]) -> Survey {
  survey(List.filled_by(bodies.size, id => Body { ..bodies[id], id }))
}

test "the grid finds the same pairs as trying them all" (
  spots: List<(u8, u8, Bool)>,
  corner: Bool,
) {
  // The blobs are crowded across a corner of the scene, so that some are outside it.
  (left, top) = if corner { (-20.0, -20.0) } else { (scene_width - 30.0, scene_height - 30.0) }
  bodies = spots.map(((x, y, is_large)) => {
    body_at(
      left + F64(x % 64),
      top + F64(y % 64),
      radius: if is_large { largest_radius } else { 4.5 },
    )
  })

  var expected = List<(Int, Int)>()
  for a in 0..bodies.size {
    for b in a + 1..bodies.size {
      (first, second) = (bodies[a], bodies[b])
      (dx, dy) = (first.at.x - second.at.x, first.at.y - second.at.y)
      if dx * dx + dy * dy < (first.radius + second.radius + reach).powi(2) {
        expected.push((a, b))
      }
    }
  }

  expect survey_of(bodies).links.map(link => (Int(link.a), Int(link.b))).sorted() == expected
}

test "a blob in the air is bare, and one in the middle of six is buried" {
  var bodies: List<Body> = [body_at(300.0, 100.0), body_at(500.0, 300.0)]
  for sixth in 0..6 {
    offset = Vector { x: 10.0 }.turned(F64(sixth * 60).to_radians())
    bodies.push(body_at(500.0 + offset.x, 300.0 + offset.y))
  }

  expect survey_of(bodies).exposures.map(it => Int(it.air)) == [6, 0, 5, 5, 5, 5, 5, 5]
}

test "both the ledge and the wall drain what touches them" {
  found = survey_of([
    body_at(300.0, ledge_top - 5.0),
    body_at(wall_face + 5.0, 200.0),
    body_at(400.0, ledge_top - 9.0),
    body_at(850.0, ledge_top - 5.0),
  ])

  expect found.exposures.map(it => it.is_on_stone) == [true, true, false, false]
}
