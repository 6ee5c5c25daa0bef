// The way that a tool has come: the points that it passed, with a straight line from each to the
// next. A tool that's held still has a path of one point.
import ../vector { Vector }

pub fn passes_within(path: [Vector], reach: F64, point: Vector) -> Bool {
  for i, to in path {
    if (point - nearest_between(path[max(i - 1, 0)], to, point)).length() <= reach { return true }
  }

  false
}

fn nearest_between(from: Vector, to: Vector, point: Vector) -> Vector {
  along = to - from
  gone = (point - from).dot(along)
  if gone <= 0.0 { return from }
  if gone >= along.dot(along) { return to }
  from + along * (gone / along.dot(along))
}
