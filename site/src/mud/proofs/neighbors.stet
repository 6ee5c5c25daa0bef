// The lemmas for neighbors.stet.
part of neighbors

proof fn touching_blobs_adjoin(a: Body, b: Body) {
  claim if a.touches(b) {
    (column_of(a) - column_of(b)).abs() <= 1 and (row_of(a) - row_of(b)).abs() <= 1
  }

  if a.touches(b) {
    prove 0.0 <= a.radius + b.radius + reach <= 15.9
    prove apart(a.at.x, b.at.x) < 15.95 and apart(a.at.y, b.at.y) < 15.95
    near_places_adjoin(a.at.x, b.at.x, columns - 1)
    near_places_adjoin(b.at.x, a.at.x, columns - 1)
    near_places_adjoin(a.at.y, b.at.y, rows - 1)
    near_places_adjoin(b.at.y, a.at.y, rows - 1)
  }
}

// The prover follows rounding only within a range, so places far outside the scene go separately.
proof fn near_places_adjoin(a: F64, b: F64, last: Size) {
  require apart(a, b) < 15.95 and last <= 60
  claim band_of(a, last) <= band_of(b, last) + 1

  if a <= b or a < 0.0 {
    prove band_of(a, last) <= band_of(b, last)
  } else if a > 2000.0 {
    prove a - b < 15.95
    prove b > 1000.0
    prove band_of(b, last) == last
  } else {
    prove a - b < 15.95
    prove b.abs() <= 3000.0
  }
}

// A list that has each neighbor once is as long as there are neighbors.
proof fn counts_each_once(found: [Int], bodies: [Body], body: Body, end: Int) {
  require 0 <= end <= bodies.size and are_neighbors(found, bodies, body)
  require every i, other in bodies { found.count_of(i) == Int(body.is_neighbor_of(other)) }
  claim found.count(i => i < end) == bodies[..end].count(other => body.is_neighbor_of(other))

  if end > 0 { counts_each_once(found, bodies, body, end - 1) }
}

pub proof fn links_go_both_ways(survey: Survey, bodies: [Body]) {
  require survey.is_of(bodies)
  claim every link in survey.links {
    can_share(bodies[link.a], bodies[link.b]) and can_share(bodies[link.b], bodies[link.a])
  }

  prove every link in survey.links {
    can_share(bodies[link.a], bodies[link.b]) and can_share(bodies[link.b], bodies[link.a])
  } by {
    prove survey.links.count_of(Link { a: link.a, b: link.b }) > 0
    touch_is_mutual(bodies[link.a], bodies[link.b])
  }
}
