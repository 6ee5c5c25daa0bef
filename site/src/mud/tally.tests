import ./stone { wall_face }
import ../vector { Vector }

fn firm_at(id: Int, x: F64, height: F64) -> Body {
  Body { id, at: Vector { x, y: ledge_top - height }, radius: 5.0, footing: :firm }
}

test "a spire is measured to its top, but not past a soft blob" {
  var post = List.filled_by(4, id => firm_at(id, 400.0, 5.0 + 10.0 * F64(id)))
  expect tallest_spire(post) == 40.0
  post[2].footing = :soft
  expect tallest_spire(post) == 20.0
}

test "mud on the wall is no spire" {
  expect tallest_spire([]) == 0.0
  expect tallest_spire([firm_at(0, wall_face + 5.0, 300.0), firm_at(1, 400.0, 5.0)]) == 10.0
}
