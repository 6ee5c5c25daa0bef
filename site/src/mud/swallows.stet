// A pair of swallows build a nest on the wall, from the same mud and by the same rules. They take
// turns, so one is always fetching a pellet while the other flies off.
import ./body { Body }
import ./pile { Pile, pellet_radius }
import ./stone { Stone, wall_face }
import ../vector { Vector }

const nest_bottom = 151.0
const spacing = 11.0

// The number of pellets in each course of the nest, from the bottom up.
const courses = [2, 3, 5, 5, 6, 6]

const nest: List<Vector> = plan_nest()

fn plan_nest() -> List<Vector> {
  var places = List<Vector>()
  for course, count in courses {
    first_x = wall_face + pellet_radius + F64(course % 2) * spacing / 2.0
    y = nest_bottom - F64(course) * spacing * 0.87
    for i in 0..count { places.push(Vector { x: first_x + F64(i) * spacing, y }) }
  }

  places
}

fn is_taken(place: Vector, bodies: [Body]) -> Bool {
  bodies.any(body => (body.at - place).length() < body.radius + pellet_radius - 2.0)
}

// A pellet needs room, and the wall or some still mud to stick to.
fn can_hold_pellet(place: Vector, bodies: [Body]) -> Bool {
  pellet = Body { id: -1, at: place, radius: pellet_radius }
  if is_taken(place, bodies) { return false }
  pellet.touches_stone(Stone.wall)
    or bodies.any(body => body.touches(pellet) and body.velocity.length() < 20.0)
}

// Where the next pellet goes. It's none if there's no gap that they can fill, or no mud left.
pub fn next_place(pile: Pile) -> Vector? {
  if pile.is_out_of_mud() { return none }
  nest.first_where(place => can_hold_pellet(place, pile.bodies))
}

pub fn is_nest_finished(pile: Pile) -> Bool {
  firm = pile.bodies.filter(body => body.footing == :firm and body.at.y < nest_bottom + spacing)
  nest.all(place => is_taken(place, firm))
}

// A bird presses its pellet home halfway through its trip.
pub const ticks_a_trip = 140
const halfway = ticks_a_trip / 2

pub data Trip { place: Vector, ticks: Int = 0, has_pellet: Bool = true }

pub type Swallows { pub readonly trips: List<Trip> = [], pub readonly are_building: Bool = false }

pub fn Swallows.new() -> Swallows { Swallows {} }

pub fn Swallows.call(edit self) { @are_building = true }

// A bird that's on its way takes its pellet back with it.
pub fn Swallows.shoo(edit self) { @are_building = false }

pub fn Swallows.tick(edit self, edit pile: Pile) {
  claim if not old @are_building { identical(pile, old pile) }

  for edit trip in @trips {
    trip.ticks += 1
    if trip.ticks == halfway and @are_building and can_hold_pellet(trip.place, pile.bodies) {
      trip.has_pellet = not pile.press_pellet(trip.place)
    }
  }

  @trips.retain(trip => trip.ticks < ticks_a_trip)
  if not @are_building or @trips.any(trip => trip.ticks < halfway) { return }
  if next_place(pile) is some(place) { @trips.push(Trip { place }) } else { @are_building = false }
}
