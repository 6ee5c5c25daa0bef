// The proof that a second flip undoes the first. Most of it shows that the same blobs stay both
// times.
part of pile

// Say that each blob is joined to the stone, as in any castle that's standing. Then a flip leaves
// room for the next, which brings each blob back with its water and its shape. Its place is the
// same but for the rounding of one sum.
pub proof fn flips_back(before: Pile, between: Pile, after: Pile) {
  require between.is_flip_of(before) and after.is_flip_of(between) and before.has_room_to_flip()
  require is_standing(before.bodies) and is_clear_cut(before.bodies)
  require every was in before.bodies { 0.0 <= was.at.x <= 900.0 and not is_deep_in_stone(was.at) }

  claim between.has_room_to_flip()
  claim identical(after.water, before.water) and after.bodies.size == before.bodies.size
  claim every i, was in before.bodies { is_back(after.bodies[i], was) }

  same_blobs_stay(before.bodies, between.bodies)
}

spec fn is_back(now: Body, was: Body) -> Bool {
  (now.at.x - was.at.x).abs() <= 1e-12
    and identical(
      (now.id, now.at.y, now.radius, now.shape),
      (was.id, was.at.y, was.radius, was.shape),
    )
}

spec fn is_standing(bodies: [Body]) -> Bool {
  every i in 0..bodies.size { is_joined(bodies, i, :wall) or is_joined(bodies, i, :ledge) }
}

// No gap is so nearly 3 mm that the rounding of a mirrored place decides whether it's a touch.
spec fn is_clear_cut(bodies: [Body]) -> Bool {
  every body in bodies {
    image = body.mirrored()
    is_on(image, :ledge) == is_on(body, :ledge) and every other in bodies {
      image.touches(other.mirrored()) == body.touches(other)
        and image.mirrored().touches(other) == body.touches(other)
    }
  }
}

spec fn is_placed_by_flip(now: [Body], was: [Body]) -> Bool {
  now.size == was.size and every i, body in was {
    at = if stays(was, i) { body.at } else { body.mirrored().at }
    identical((now[i].id, now[i].at, now[i].radius), (body.id, at, body.radius))
  }
}

proof fn neighbors_stay_together(bodies: [Body], i: Int, j: Int) {
  require 0 <= i < bodies.size and 0 <= j < bodies.size and bodies[i].is_neighbor_of(bodies[j])
  claim stays(bodies, i) == stays(bodies, j)

  touch_is_mutual(bodies[i], bodies[j])
}

proof fn keeps_neighbors(was: [Body], now: [Body], i: Int, j: Int) {
  require is_placed_by_flip(now, was) and is_clear_cut(was) and not would_touch(was)
  require 0 <= i < was.size and 0 <= j < was.size
  claim now[i].is_neighbor_of(now[j]) == was[i].is_neighbor_of(was[j])

  touch_is_mutual(now[i], now[j])
  if was[i].is_neighbor_of(was[j]) { neighbors_stay_together(was, i, j) }
}

spec fn list_staying(bodies: [Body], end: Int) -> [Bool] {
  require 0 <= end <= bodies.size
  claim result.size == end and every i, is_staying in result { is_staying == stays(bodies, i) }

  if end == 0 { [] } else { list_staying(bodies, end - 1) + [stays(bodies, end - 1)] }
}

proof fn same_blobs_stay(was: [Body], now: [Body]) {
  require is_placed_by_flip(now, was) and not would_touch(was)
  require is_standing(was) and is_clear_cut(was)
  claim every i in 0..was.size { stays(now, i) == stays(was, i) }
  claim not would_touch(now)

  prove every i in 0..was.size {
    every j in 0..was.size {
      now[i].is_neighbor_of(now[j]) == was[i].is_neighbor_of(was[j])
        and if was[i].is_neighbor_of(was[j]) { stays(was, i) == stays(was, j) }
    }
  } by {
    keeps_neighbors(was, now, i, j)
    if was[i].is_neighbor_of(was[j]) { neighbors_stay_together(was, i, j) }
  }

  // The same blobs are on the ledge, so the same ones are joined to it.
  prove every i, body in was { is_on(now[i], :ledge) == is_on(body, :ledge) }
  prove every marks: List<Bool> {
    have_marks_spread(marks, now, :ledge) == have_marks_spread(marks, was, :ledge)
  }

  // A chain from the wall to a blob that stayed has stayed too.
  prove every i, body in was {
    if stays(was, i) { is_on(now[i], :wall) == is_on(body, :wall) }
  }

  prove every marks: List<Bool> {
    if have_marks_spread(marks, now, :wall) {
      every i in 0..was.size { marks[i] or not stays(was, i) }
    }
  } by {
    staying = list_staying(was, was.size)
    widened = range_list(0, was.size).map(i => marks[i] or not staying[i])
    prove have_marks_spread(widened, was, :wall)
  }
}
