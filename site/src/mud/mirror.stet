// Which blobs a flip leaves on the wall, and what can stand in the way of the others.
import ./body { Body, touch_is_mutual }
import ./neighbors { Grid }
import ./stone { Stone, is_deep_in_stone }

part proofs/mirror

// A blob stays if a chain of neighbors joins it to the wall, and none joins it to the ledge.
pub spec fn stays(bodies: [Body], index: Int) -> Bool {
  is_joined(bodies, index, :wall) and not is_joined(bodies, index, :ledge)
}

// A blob is joined to the stone if there's no way to spread marks from there and miss it.
spec fn is_joined(bodies: [Body], index: Int, stone: Stone) -> Bool {
  every marks: List<Bool> {
    if has_spread(marks, bodies, stone) { marks[index] }
  }
}

// Every blob on the stone is marked, and so is every neighbor of one that's marked.
spec fn has_spread(marks: [Bool], bodies: [Body], stone: Stone) -> Bool {
  marks.size == bodies.size and every i, body in bodies {
    (marks[i] or not is_on(body, stone)) and every j, other in bodies {
      if marks[i] and body.is_neighbor_of(other) { marks[j] }
    }
  }
}

// The ledge only begins at the wall's face. A blob that's level with it, but too far inside the
// wall for its image to reach the ledge's end, would have nothing to hold it there.
fn is_on(body: Body, stone: Stone) -> Bool {
  body.touches_stone(stone) and (stone == :wall or body.mirrored().touches_stone(stone))
}

pub fn find_staying(bodies: [Body]) -> List<Bool> {
  claim result.size == bodies.size
  claim every i, is_staying in result { is_staying == stays(bodies, i) }

  (on_wall, on_ledge) = (find_joined(bodies, :wall), find_joined(bodies, :ledge))
  List.filled_by(bodies.size, i => on_wall[i] and not on_ledge[i])
}

fn find_joined(bodies: [Body], stone: Stone) -> List<Bool> {
  claim has_spread(result, bodies, stone)
  claim every i, is_reached in result { is_reached == is_joined(bodies, i, stone) }

  grid = Grid(bodies)
  var is_reached = List.filled(bodies.size, false), waiting = List<Int>()
  for index, body in bodies {
    invariant every i in waiting { 0 <= i < bodies.size and is_on(bodies[i], stone) }
    invariant every i in 0..index { waiting.has(i) or not is_on(bodies[i], stone) }

    if is_on(body, stone) { waiting.push(index) }
  }

  while waiting.pop() is some(index) {
    invariant is_reached.size == bodies.size
    invariant every i in waiting { 0 <= i < bodies.size and is_joined(bodies, i, stone) }
    invariant every i, body in bodies {
      if is_reached[i] {
        is_joined(bodies, i, stone)
      } else {
        waiting.has(i) or not is_on(body, stone)
      }
    }

    invariant every i, body in bodies {
      every j, other in bodies {
        if is_reached[i] and body.is_neighbor_of(other) { is_reached[j] or waiting.has(j) }
      }
    }

    if is_reached[index] { continue }
    is_reached[index] = true
    waiting.append(grid.touching(bodies, bodies[index]))
  }

  is_reached
}

// A mirrored blob would be too deep in the stone for a save to keep it, or would touch mud that
// stays, which a second flip couldn't then part it from.
pub type Obstacle = stone | wall_mud

// The wall is at 110 and the ledge ends at 810, so a blob at x goes to 920 - x.
pub spec fn would_bury(bodies: [Body]) -> Bool {
  any i, body in bodies {
    not stays(bodies, i) and is_deep_in_stone(920.0 - body.at.x, body.at.y)
  }
}

pub spec fn would_touch(bodies: [Body]) -> Bool {
  any i, body in bodies {
    not stays(bodies, i)
      and any j, other in bodies { stays(bodies, j) and body.mirrored().is_neighbor_of(other) }
  }
}

pub fn find_obstacle(bodies: [Body]) -> Obstacle? {
  claim (result == some(:stone)) == would_bury(bodies)
  claim (result is none) == not (would_bury(bodies) or would_touch(bodies))

  (is_staying, grid) = (find_staying(bodies), Grid(bodies))
  var obstacle: Obstacle? = none
  for index, body in bodies {
    invariant obstacle != some(:stone)
      and (obstacle is none) == every i in 0..index {
        is_staying[i] or every j, other in bodies {
          not (is_staying[j] and bodies[i].mirrored().is_neighbor_of(other))
        }
      }

    if is_staying[index] { continue }
    image = body.mirrored()
    if is_deep_in_stone(image.at.x, image.at.y) { return :stone }
    if grid.touching(bodies, image).any(other => is_staying[other]) { obstacle = :wall_mud }
  }

  obstacle
}
