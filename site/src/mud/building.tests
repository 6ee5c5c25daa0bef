// Ways for tests to build with mud, and to measure what they've built.
import ./motion { ticks_a_second }
import ../noise
import ./pile { Pile }
import ./stone { ledge_top }
import ../vector { Vector }
import ./water { Runniness }

pub fn rest(edit pile: Pile, seconds: Int) {
  for _ in 0..seconds * ticks_a_second { _ = pile.tick() }
}

// Drips from a little above the pile, with a hand that wavers as a real one does.
pub fn dribble(edit pile: Pile, x: F64, count: Int, units: Runniness, ticks_apart: Int) {
  for i in 0..count {
    top = pile.bodies.filter(body => body.velocity.length() < 60.0).map(body => body.at.y).min()
    y = (top else ledge_top) - 50.0
    pile.drip(Vector { x: x + 5.0 * noise.signed(i, 7), y }, Vector { y: 120.0 }, units)
    for _ in 0..ticks_apart { _ = pile.tick() }
  }
}

pub fn tallness(pile: Pile) -> F64 {
  pile.bodies.map(body => ledge_top - body.at.y).max() else 0.0
}

pub fn breadth(pile: Pile) -> F64 {
  places = pile.bodies.map(body => body.at.x)
  (places.max() else 0.0) - (places.min() else 0.0)
}
