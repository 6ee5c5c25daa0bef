fn at(x: F64, y: F64) -> Vector { Vector { x, y } }

test "a path reaches as far round its ends as beside its lines, and doesn't cut its corners" {
  path = [at(0.0, 0.0), at(100.0, 0.0), at(100.0, 100.0)]
  for point in [at(-12.0, 0.0), at(50.0, 12.0), at(88.0, 50.0), at(100.0, 112.0)] {
    expect passes_within(path, 12.0, point) and not passes_within(path, 11.99, point)
  }

  expect not passes_within(path, 12.0, at(50.0, 50.0))
  expect not passes_within(path, 12.0, at(109.0, -9.0))
}

test "one point reaches a circle, even if it's given twice, and no points reach nothing" {
  for path in [List.filled(1, at(5.0, 5.0)), List.filled(2, at(5.0, 5.0))] {
    expect passes_within(path, 5.0, at(8.0, 9.0)) and not passes_within(path, 4.99, at(8.0, 9.0))
  }

  expect not passes_within([], 12.0, at(0.0, 0.0))
}

test "a path reaches what a walk along it in tiny steps would" (places: [(i8, i8); 4]) {
  points = places.map(((x, y)) => at(F64(x), F64(y)))
  (path, point) = (points[..3], points[3])
  var nearest = 1000.0
  for i in 0..2 {
    for step in 0..=1000 {
      foot = path[i] + (path[i + 1] - path[i]) * (F64(step) / 1000.0)
      nearest = min(nearest, (foot.x - point.x).hypot(foot.y - point.y))
    }
  }

  // No step is longer than 0.4, so the walk misses the nearest point by at most half of that.
  expect passes_within(path, nearest + 0.001, point)
  expect not passes_within(path, nearest - 0.2, point)
}
