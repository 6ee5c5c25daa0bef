// Draws the swallows, and their chicks.
import browser
import math { pi }
import ./lighting { flat_mud }
import ./pen { Pen, fill_oval, fill_shape }
import ./relief { mix, smooth }
import ../mud/swallows { Trip, ticks_a_trip }
import ../vector { Vector }

const back = "#1c2b52"
const wing = "#27396a"

// They fetch their mud from the foot of the far headland.
const shore = Vector { x: 400.0, y: 366.0 }

// This is 0 at the shore, and stays at 1 while the bird hovers at the nest.
fn nearness_of(progress: F64) -> F64 { smooth((0.5 - (progress - 0.5).abs()) * 2.25) }

// A bird swings in high over the sea, and drops away lower down.
fn beak_at(trip: Trip, progress: F64) -> Vector {
  nearness = nearness_of(progress)
  swing = if progress < 0.5 { Vector { x: 190.0, y: -130.0 } } else { Vector { x: 90.0, y: 50.0 } }
  shore + (trip.place - shore) * nearness + swing * (nearness * pi).sin()
}

pub fn draw_swallow(pen: Pen, trip: Trip) {
  progress = F64(trip.ticks) / F64(ticks_a_trip)
  nearness = nearness_of(progress)
  beak = beak_at(trip, progress)
  heading = beak_at(trip, progress + 0.01) - beak
  is_facing_left = heading.x <= 0.0
  size = mix(0.04, 1.0, nearness)
  pitch = heading.y.atan2(heading.x.abs() + 2.0).clamp(-0.7, 0.7)
  pen.save()
  pen.translate(beak.x, beak.y)
  pen.scale(if is_facing_left { size } else { -size }, size)
  pen.rotate(-0.4 * nearness.powi(8) - pitch)

  flap = (F64(trip.ticks) * 0.5).sin()
  draw_wing(pen, back, flap * 0.75 + 0.2)
  draw_body(pen)
  draw_wing(pen, wing, flap)
  if trip.has_pellet { fill_oval(pen, flat_mud, 0.0, 0.0, 5.5, 5.0) }
  pen.restore()
}

// The bird faces left, with the tip of its beak at the origin.
fn draw_body(pen: Pen) {
  fill_shape(pen, back, "M46-3L92-9L60 1L90 11L44 5Z")
  fill_shape(pen, "#f8efe0", "M10 2Q18 13 34 11Q46 9 56 2L30-4Z")
  fill_shape(pen, back, "M7-2Q9-10 18-9Q30-8 40-5L58-1L54 3Q34 1 21 4L19 9L15 7Z")
  fill_shape(pen, "#b9492c", "M7-3L11-4L11 0L17 2L16 8Q9 6 7 1Z")
  fill_shape(pen, "#22201e", "M8-2L1 0L8 2Z")
  fill_oval(pen, "#ffffff", 13.0, -3.5, 1.5, 1.5)
  fill_oval(pen, "#000000", 12.8, -3.5, 1.1, 1.1)
}

// `lift` is 1 at the top of a wingbeat, and -1 at the bottom.
fn draw_wing(pen: Pen, color: Str, lift: F64) {
  pen.save()
  pen.translate(0, -3)
  pen.scale(1, lift)
  fill_shape(pen, color, "M21 0Q18-20 30-31Q46-45 68-52Q48-34 42-18Q39-8 40 0Z")
  pen.restore()
}

// They're drawn behind the mud, so only their heads show over the rim.
pub fn draw_chicks(pen: Pen, seconds: F64) {
  for chick, x in [125.0, 144.0, 163.0] {
    begging = max((seconds * 2.2 + F64(chick) * 2.4).sin(), 0.0)
    gape = 1.0 + 4.0 * begging
    pen.save()
    pen.translate(x, 89.0 - 5.0 * begging)
    fill_oval(pen, "#e9ddcb", 0.0, 9.0, 7.5, 10.0)
    fill_oval(pen, "#3a4463", 0.0, 0.0, 7.5, 7.0)
    fill_oval(pen, "#c97a55", 2.5, 4.0, 4.5, 3.0)
    fill_shape(pen, "#ffd34d", "M3 0L12 {-gape}L7 1L12 {1.0 + gape * 0.6}L3 3Z")
    fill_oval(pen, "#ffffff", 1.5, -2.2, 1.7, 1.7)
    fill_oval(pen, "#000000", 1.8, -2.2, 1.1, 1.1)
    pen.restore()
  }
}
