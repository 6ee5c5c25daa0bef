// Finds which blobs touch, without trying every pair.
import ./body { Body, largest_radius, reach }
import ./stone { Stone, scene_height, scene_width }
import ./water { Exposure, Link, Openness }

// Blobs that touch are always in the same cell or in adjoining ones.
const cell_size = 2.0 * largest_radius + reach
const columns = (scene_width / cell_size).ceil().to_int_clamped()
const rows = (scene_height / cell_size).ceil().to_int_clamped()
const nobody = -1

// Each cell has a chain of the blobs that are in it.
pub type Grid { first_in_cell: List<Int>, next_in_cell: List<Int> }

pub fn Grid.new(bodies: [Body]) -> Grid {
  var first_in_cell = List.filled(columns * rows, nobody)
  var next_in_cell = List<Int>()
  for index, body in bodies {
    cell = row_of(body) * columns + column_of(body)
    next_in_cell.push(first_in_cell[cell])
    first_in_cell[cell] = index
  }

  Grid { first_in_cell, next_in_cell }
}

// A blob that's outside the scene goes in the nearest cell.
fn column_of(body: Body) -> Int { (body.at.x / cell_size).to_int_clamped(0, columns - 1) }
fn row_of(body: Body) -> Int { (body.at.y / cell_size).to_int_clamped(0, rows - 1) }

// Visits the index of each blob that touches `body`, apart from itself.
pub fn Grid.each_touching(self, bodies: [Body], body: Body, visit: fn(Int)) {
  (column, row) = (column_of(body), row_of(body))
  for y in max(row - 1, 0)..min(row + 2, rows) {
    for x in max(column - 1, 0)..min(column + 2, columns) {
      var other = @first_in_cell[y * columns + x]
      while other != nobody {
        if bodies[other].id != body.id and body.touches(bodies[other]) { visit(other) }
        other = @next_in_cell[other]
      }
    }
  }
}

// All the ways that water can leave each blob.
pub data Survey { links: List<Link>, exposures: List<Exposure> }

pub fn survey(bodies: [Body]) -> Survey {
  grid = Grid(bodies)
  var links = List<Link>(), exposures = List<Exposure>()
  for index, body in bodies {
    // A fresh blob holds on to its water until it has come to rest.
    if body.is_trickling() {
      exposures.push(Exposure {})
      continue
    }

    stones = Stone.all.count(stone => body.touches_stone(stone))
    var covered = 2 * stones
    grid.each_touching(bodies, body, other => {
      covered += 1

      if index < other and not bodies[other].is_trickling() {
        links.push(Link { a: index, b: other })
      }
    })

    exposures.push(Exposure { air: openness(covered), is_on_stone: stones > 0 })
  }

  Survey { links, exposures }
}

// Stone covers as much of a blob as two neighbors do, and five neighbors shut the air out.
table openness(covered: Int) -> Openness {
  0..=2 => 6
  3     => 5
  4     => 4
  else  => 0
}
