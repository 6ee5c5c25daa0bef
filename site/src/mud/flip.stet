// Flip: what it does to the mud, which blobs it leaves on the wall, and what can stand in its way.
part of pile

// A mirrored blob would be too deep in the stone for a save to keep it, or would touch mud that
// stays, which a second flip couldn't then part it from.
pub type Obstacle = stone | wall_mud

// Mirrors the mud about the middle of the ledge, apart from what only the wall holds.
pub fn Pile.flip(edit self) fails Obstacle {
  claim succeeds == (old self).has_room_to_flip()
  claim (fails :stone) == would_bury(old @bodies)
  claim if succeeds { @is_flip_of(old self) } else { identical(self, old self) }

  // It buries no mud, and loosens none that the stone or firm mud holds in its new place.
  claim every i, now in @bodies {
    if succeeds and is_deep_in_stone(now.at) { identical(now.at, (old @bodies)[i].at) }
  }

  claim every i, was in old @bodies {
    if succeeds and was.footing == :firm and footing.is_held(@bodies[i], @bodies) {
      @bodies[i].footing == :firm
    }
  }

  is_staying = find_staying(@bodies)
  if find_obstacle(@bodies, is_staying) is some(obstacle) { fail obstacle }
  var mirrored_ids = Set<Int>()
  for index, body in @bodies {
    if not is_staying[index] { mirrored_ids.add(body.id) }
  }

  @strains.mirror(mirrored_ids)
  @bodies = List.filled_by(@bodies.size, i => if is_staying[i] {
    @bodies[i]
  } else {
    @bodies[i].mirrored()
  })

  spec placed = @bodies
  footing.update(edit @bodies, @water.blobs, neighbors.survey(@bodies))
  prove every i, body in placed {
    footing.is_held(@bodies[i], @bodies) == footing.is_held(body, @bodies)
  }
}

pub spec fn Pile.has_room_to_flip(self) -> Bool {
  not would_bury(@bodies) and not would_touch(@bodies)
}

pub spec fn Pile.is_flip_of(self, before: Pile) -> Bool {
  identical(@water, before.water)
    and @bodies.size == before.bodies.size
    and every i, was in before.bodies { is_flipped(@bodies[i], was, stays(before.bodies, i)) }
}

// Only mud that has just become firm loses its speed.
spec fn is_flipped(now: Body, was: Body, has_stayed: Bool) -> Bool {
  velocity = if has_stayed { was.velocity } else { Vector { ..was.velocity, x: -was.velocity.x } }
  (now.footing == :soft) == (was.footing == :soft) and identical(now, Body {
    ..was,
    at: if has_stayed { was.at } else { Vector { ..was.at, x: 920.0 - was.at.x } },
    shape: if has_stayed { was.shape } else { Shape { ..was.shape, tilt: -was.shape.tilt } },
    footing: now.footing,
    velocity: if now.footing == :firm and was.footing != :firm { Vector {} } else { velocity },
  })
}

// A blob stays if a chain of neighbors joins it to the wall, and none joins it to the ledge.
spec fn stays(bodies: [Body], index: Int) -> Bool {
  is_joined(bodies, index, :wall) and not is_joined(bodies, index, :ledge)
}

// A blob is joined to the stone if there's no way to spread marks from there and miss it.
spec fn is_joined(bodies: [Body], index: Int, stone: Stone) -> Bool {
  every marks: List<Bool> {
    if have_marks_spread(marks, bodies, stone) { marks[index] }
  }
}

// Every blob on the stone is marked, and so is every neighbor of one that's marked.
spec fn have_marks_spread(marks: [Bool], bodies: [Body], stone: Stone) -> Bool {
  marks.size == bodies.size and every i, body in bodies {
    (marks[i] or not is_on(body, stone)) and every j, other in bodies {
      if marks[i] and body.is_neighbor_of(other) { marks[j] }
    }
  }
}

// The ledge only begins at the wall's face. A blob that's level with it, but too far inside the
// wall for its image to reach the ledge's end, would have nothing to hold it there.
fn is_on(body: Body, stone: Stone) -> Bool {
  body.touches_stone(stone) and (stone == :wall or body.mirrored().touches_stone(stone))
}

fn find_staying(bodies: [Body]) -> List<Bool> {
  claim result.size == bodies.size
  claim every i, is_staying in result { is_staying == stays(bodies, i) }

  (on_wall, on_ledge) = (find_joined(bodies, :wall), find_joined(bodies, :ledge))
  List.filled_by(bodies.size, i => on_wall[i] and not on_ledge[i])
}

fn find_joined(bodies: [Body], stone: Stone) -> List<Bool> {
  claim have_marks_spread(result, bodies, stone)
  claim every i, is_reached in result { is_reached == is_joined(bodies, i, stone) }

  grid = Grid(bodies)
  var is_reached = List.filled(bodies.size, false), waiting = List<Int>()
  for index, body in bodies {
    invariant every i in waiting { 0 <= i < bodies.size and is_on(bodies[i], stone) }
    invariant every i in 0..index { waiting.has(i) or not is_on(bodies[i], stone) }

    if is_on(body, stone) { waiting.push(index) }
  }

  while waiting.pop() is some(index) {
    invariant is_reached.size == bodies.size
    invariant every i in waiting { 0 <= i < bodies.size and is_joined(bodies, i, stone) }
    invariant every i, body in bodies {
      if is_reached[i] {
        is_joined(bodies, i, stone)
      } else {
        waiting.has(i) or not is_on(body, stone)
      }
    }

    invariant every i, body in bodies {
      every j, other in bodies {
        if is_reached[i] and body.is_neighbor_of(other) { is_reached[j] or waiting.has(j) }
      }
    }

    if is_reached[index] { continue }
    is_reached[index] = true
    waiting.append(grid.touching(bodies, bodies[index]))
  }

  is_reached
}

// The wall is at 110 and the ledge ends at 810, so a blob at x goes to 920 - x.
spec fn would_bury(bodies: [Body]) -> Bool {
  any i, body in bodies {
    not stays(bodies, i) and is_deep_in_stone(Vector { ..body.at, x: 920.0 - body.at.x })
  }
}

spec fn would_touch(bodies: [Body]) -> Bool {
  any i, body in bodies {
    not stays(bodies, i)
      and any j, other in bodies { stays(bodies, j) and body.mirrored().is_neighbor_of(other) }
  }
}

// If there are both, this gives the stone.
fn find_obstacle(bodies: [Body], is_staying: [Bool]) -> Obstacle? {
  proved require is_staying.size == bodies.size
  proved require every i, is_so in is_staying { is_so == stays(bodies, i) }
  claim (result == some(:stone)) == would_bury(bodies)
  claim (result is none) == not (would_bury(bodies) or would_touch(bodies))

  grid = Grid(bodies)
  var obstacle: Obstacle? = none
  for index, body in bodies {
    invariant obstacle != some(:stone)
      and (obstacle is none) == every i in 0..index {
        is_staying[i] or every j, other in bodies {
          not (is_staying[j] and bodies[i].mirrored().is_neighbor_of(other))
        }
      }

    if is_staying[index] { continue }
    image = body.mirrored()
    if is_deep_in_stone(image.at) { return :stone }
    if grid.touching(bodies, image).any(other => is_staying[other]) { obstacle = :wall_mud }
  }

  obstacle
}
