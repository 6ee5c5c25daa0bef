// Draws the player's tool: the hand, the knife that carves or the dropper that moistens. Their
// crumbs and drops are only for show, and the rules know nothing of them.
import browser
import ./fingers
import ./lighting { flat_mud }
import ./pen { Pen, fill_oval, fill_shape, stroke_shape }
import ../mud/hand { Hand }
import ../mud/pile { carve_reach, moisten_reach }
import ../mud/strokes { Tool }
import ../noise
import ../vector { Vector }

// What's left of a blob that was carved this many ticks ago.
pub data Crumbs { id: Int, at: Vector, ticks: Int = 0 }

pub const ticks_of_crumbs = 24
const ticks_of_a_drop = 18

// Both lean to the right, as the hand does, by this many radians.
const lean = 0.6
const dropper_gap = moisten_reach + 4.0

// The ring that shows where the tint is reading, which the hand doesn't once it has risen.
const reading_radius = 9.0

// `ticks_held` is none unless the tool is in use.
pub data Pose {
  tool: Tool,
  at: Vector,
  ticks_held: Int?,
  hand: Hand,
  has_mud: Bool,
  is_tinted: Bool,
}

pub fn draw(pen: Pen, pose: Pose, falling: [Crumbs]) {
  for crumbs in falling { draw_crumbs(pen, crumbs) }
  is_in_use = pose.ticks_held is not none
  match pose.tool {
    :dribble => {
      fingers.draw(pen, pose.hand, pose.has_mud)
      if pose.is_tinted { draw_ring(pen, pose.at, reading_radius) }
    }
    :carve => {
      draw_ring(pen, pose.at, carve_reach)
      draw_knife(pen, pose.at, is_in_use)
    }
    :moisten => {
      draw_ring(pen, pose.at, moisten_reach)
      draw_dropper(pen, pose.at, is_in_use)
      if pose.ticks_held is some(ticks) { draw_drops(pen, pose.at, ticks) }
    }
  }
}

fn draw_ring(pen: Pen, around: Vector, radius: F64) {
  half_turn = "a{radius} {radius} 0 0 0"
  ring = "M{around.x - radius} {around.y}{half_turn} {2.0 * radius} 0{half_turn} {-2.0 * radius} 0"
  stroke_shape(pen, "#081c3c", 4.0, ring)
  stroke_shape(pen, "#ffffff", 2.0, ring)
}

// It digs in while it's in use.
fn draw_knife(pen: Pen, point: Vector, is_in_use: Bool) {
  pen.save()
  lean_from(pen, point, if is_in_use { 0.0 } else { carve_reach })
  draw_part(pen, "#dde3e8", "#4d5863", "M0 0Q-11-18-8-50H5V-12Z")
  stroke_shape(pen, "#9aa6b1", 1.2, "M-1-9Q-6-24-4-47")
  draw_part(pen, "#b5642f", "#5c3016", "M-8-55Q-11-84-8-102q7-7 14 0Q8-84 5-55Z")
  draw_part(pen, "#d9b44a", "#6b5419", "M-9-49v-7H6v7Z")
  for y in [-68.0, -90.0] { fill_oval(pen, "#f3dfa2", -1.5, y, 1.7, 1.7) }
  pen.restore()
}

// Its bulb is squeezed while it's in use.
fn draw_dropper(pen: Pen, point: Vector, is_in_use: Bool) {
  pen.save()
  lean_from(pen, point, dropper_gap)
  draw_part(pen, "#eef8ffd0", "#33566e", "M-1.5 0L-6-18V-62H6V-18L1.5 0Z")
  fill_shape(pen, "#2f9be0", "M-0.7-2L-4.5-18V-46H4.5V-18L0.7-2Z")
  stroke_shape(pen, "#ffffffb0", 1.3, "M-2.5-21V-57")
  bulge = if is_in_use { 3.0 } else { 13.0 }
  draw_part(pen, "#d2503c", "#6e2117", "M-6-66Q{-bulge}-80-9-92q9-13 18 0Q{bulge}-80 6-66Z")
  draw_part(pen, "#b53e2c", "#6e2117", "M-9-61v-6H9v6Z")
  pen.restore()
}

// Sets the pen for a tool that's drawn upward from its tip, which is this far back from the point.
fn lean_from(pen: Pen, point: Vector, gap: F64) {
  pen.translate(point.x, point.y)
  pen.rotate(lean)
  pen.translate(0, -gap)
}

fn draw_part(pen: Pen, color: Str, edge: Str, outline: Str) {
  stroke_shape(pen, edge, 2.4, outline)
  fill_shape(pen, color, outline)
}

fn draw_crumbs(pen: Pen, crumbs: Crumbs) {
  age = F64(crumbs.ticks) / F64(ticks_of_crumbs)
  for i in 0..3 {
    toss = Vector {
      x: 22.0 * noise.signed(crumbs.id, 50 + i),
      y: -24.0 * noise.at(crumbs.id, 60 + i),
    }

    at = crumbs.at + toss * age + Vector { y: 50.0 * age * age }
    size = (1.6 + 0.6 * F64(i)) * (1.0 - age * age)
    fill_oval(pen, if i == 1 { "#c9a273" } else { flat_mud }, at.x, at.y, size * 1.2, size)
  }
}

// Drops fly from the dropper's tip to all parts of its reach. `ticks` is how long it has been held.
fn draw_drops(pen: Pen, point: Vector, ticks: Int) {
  tip = point + Vector { y: -dropper_gap }.turned(lean)
  for born in max(ticks - ticks_of_a_drop, 0)..=ticks {
    if born % 2 == 1 { continue }
    age = F64(ticks - born) / F64(ticks_of_a_drop)
    spot = Vector { x: noise.signed(born, 70), y: noise.signed(born, 71) } * (0.7 * moisten_reach)
    way = point + spot - tip
    (x, y) = (tip.x + way.x * age, tip.y + way.y * age * (0.5 + 0.5 * age))
    fill_oval(pen, "#1673b8", x, y, 2.2, 2.9)
    fill_oval(pen, "#bfe9ff", x - 0.3, y - 0.4, 1.2, 1.7)
  }
}
