// Finds which blobs touch, without trying every pair.
import ./body { Body, apart, reach, touch_is_mutual }
import ./stone { Stone, scene_height, scene_width }
import ./water { Exposure, Link, Openness }

part proofs/neighbors

// This is a little more than the largest blobs can touch across, to leave room for rounding. So
// blobs that touch are always in the same cell or in adjoining ones.
const cell_size = 16.0
const columns = (scene_width / cell_size).ceil().to_int_clamped()
const rows = (scene_height / cell_size).ceil().to_int_clamped()
const nobody = -1

// Each cell has a chain of the blobs that are in it, from the last to the first.
pub type Grid { first_in_cell: List<Int>, next_in_cell: List<Int>, cells: ProofOnly<List<Int>> }
  claim @first_in_cell.size == columns * rows and @next_in_cell.size == @cells.size
  claim every cell, first in @first_in_cell { is_last_in(cell, @cells, @cells.size, first) }
  claim every i, next in @next_in_cell { is_last_in(@cells[i], @cells, i, next) }

// Whether `found` is the last blob before `end` that's in this cell, or nobody if there's none.
spec fn is_last_in(cell: Int, cells: [Int], end: Int, found: Int) -> Bool {
  nobody <= found < end <= cells.size
    and (found == nobody or cells[found] == cell)
    and every i in found + 1..end { cells[i] != cell }
}

pub spec fn Grid.is_of(self, bodies: [Body]) -> Bool {
  @cells.size == bodies.size and every i, body in bodies { @cells[i] == cell_of(body) }
}

pub fn Grid.new(bodies: [Body]) -> Grid {
  claim result.is_of(bodies)

  spec cells = bodies.map(cell_of)
  var first_in_cell = List.filled(columns * rows, nobody)
  var next_in_cell = List<Int>()
  for index, body in bodies {
    cell = cell_of(body)
    next_in_cell.push(first_in_cell[cell])
    first_in_cell[cell] = index
  }

  Grid { first_in_cell, next_in_cell, cells: proof_only(cells) }
}

fn cell_of(body: Body) -> Int { row_of(body) * columns + column_of(body) }
fn column_of(body: Body) -> Int { band_of(body.at.x, columns - 1) }
fn row_of(body: Body) -> Int { band_of(body.at.y, rows - 1) }

// A blob that's outside the scene goes in the nearest cell.
fn band_of(place: F64, last: Size) -> Int { (place / cell_size).to_int_clamped(0, last) }

// The index of each blob that touches `body`, apart from itself, once each.
pub fn Grid.touching(self, bodies: [Body], body: Body) -> List<Int> {
  require bodies.size == @next_in_cell.size
  claim are_neighbors(result, bodies, body)
  claim if @is_of(bodies) {
    every i, other in bodies { result.count_of(i) == Int(body.is_neighbor_of(other)) }
  }

  (column, row) = (column_of(body), row_of(body))
  (left, right) = (max(column - 1, 0), min(column + 2, columns))
  (top, bottom) = (max(row - 1, 0), min(row + 2, rows))
  var found = List<Int>()
  for y in top..bottom {
    invariant every i, cell in @cells {
      found.count_of(i)
        == Int(body.is_neighbor_of(bodies[i]) and is_searched(cell, left, right, top, y * columns))
    }

    for x in left..right {
      invariant every i, cell in @cells {
        found.count_of(i) == Int(
          body.is_neighbor_of(bodies[i]) and is_searched(cell, left, right, top, y * columns + x)
        )
      }

      @search(y * columns + x, bodies, body, edit found)
    }
  }

  prove every other in bodies {
    if body.touches(other) {
      is_searched(cell_of(other), left, right, top, bottom * columns)
    }
  } by {
    touching_blobs_adjoin(body, other)
  }

  found
}

pub spec fn are_neighbors(found: [Int], bodies: [Body], body: Body) -> Bool {
  every i in found { 0 <= i < bodies.size and body.is_neighbor_of(bodies[i]) }
}

// Whether a cell is in the block that's being searched, and comes before the cell `end`.
spec fn is_searched(cell: Int, left: Int, right: Int, top: Int, end: Int) -> Bool {
  top * columns <= cell < end and left <= cell % columns < right
}

// Adds the neighbors that are in one cell.
fn Grid.search(self, cell: Int, bodies: [Body], body: Body, edit found: List<Int>) {
  proved require bodies.size == @next_in_cell.size
  proved require are_neighbors(found, bodies, body)
  claim are_neighbors(found, bodies, body)
  claim every i, other in bodies {
    found.count_of(i)
      == (old found).count_of(i) + Int(@cells[i] == cell and body.is_neighbor_of(other))
  }

  var next = @first_in_cell[cell]
  while next != nobody {
    invariant next == nobody or (0 <= next < bodies.size and @cells[next] == cell)
    invariant every i, other in bodies {
      found.count_of(i)
        == (old found).count_of(i)
          + Int(i > next and @cells[i] == cell and body.is_neighbor_of(other))
    }

    if body.is_neighbor_of(bodies[next]) { found.push(next) }
    next = @next_in_cell[next]
  }
}

// All the ways that water can leave each blob.
pub data Survey { links: List<Link>, exposures: List<Exposure> }

// Says what a survey has to find, by trying every pair, and without the grid.
pub spec fn Survey.is_of(self, bodies: [Body]) -> Bool {
  @exposures.size == bodies.size
    and (every i, body in bodies { is_exposure_of(@exposures[i], body, bodies) })
    and (every link in @links { link.a < link.b < bodies.size })
    and every b, second in bodies {
      every a, first in bodies[..b] {
        @links.count_of(Link { a, b }) == Int(can_share(first, second))
      }
    }
}

pub spec fn can_share(a: Body, b: Body) -> Bool {
  a.is_neighbor_of(b) and not a.is_trickling() and not b.is_trickling()
}

pub spec fn is_exposure_of(exposure: Exposure, body: Body, bodies: [Body]) -> Bool {
  stones = Int(body.touches_stone(:wall)) + Int(body.touches_stone(:ledge))
  is_buried = bodies.count(other => body.is_neighbor_of(other)) + 2 * stones >= 5
  exposure.is_on_stone == (stones > 0 and not body.is_trickling())
    and (exposure.air == 0) == (is_buried or body.is_trickling())
}

pub fn survey(bodies: [Body]) -> Survey {
  claim result.is_of(bodies)

  grid = Grid(bodies)
  var links = List<Link>(), exposures = List<Exposure>()
  for index, body in bodies {
    invariant exposures.size == index
    invariant every i, exposure in exposures { is_exposure_of(exposure, bodies[i], bodies) }
    invariant every link in links { link.a < link.b < bodies.size }
    invariant every b, second in bodies {
      every a, first in bodies[..b] {
        links.count_of(Link { a, b }) == Int(a < index and can_share(first, second))
      }
    }

    // A fresh blob holds on to its water until it has come to rest.
    if body.is_trickling() {
      exposures.push(Exposure {})
      continue
    }

    stones = Stone.all.count(stone => body.touches_stone(stone))
    others = grid.touching(bodies, body)
    spec earlier = links
    for at, other in others {
      invariant every b, second in bodies {
        every a in 0..b {
          links.count_of(Link { a, b })
            == earlier.count_of(Link { a, b })
              + (if a == index and not second.is_trickling() {
                others[..at].count_of(b)
              } else {
                0
              })
        }
      }

      if index < other and not bodies[other].is_trickling() {
        links.push(Link { a: index, b: other })
      }
    }

    proof counts_each_once(others, bodies, body, bodies.size)
    exposures.push(Exposure { air: openness(2 * stones + others.size), is_on_stone: stones > 0 })
  }

  Survey { links, exposures }
}

// Stone covers as much of a blob as two neighbors do, and five neighbors shut the air out.
table openness(covered: Int) -> Openness {
  0..=2 => 6
  3     => 5
  4     => 4
  else  => 0
}
