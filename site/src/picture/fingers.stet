// Draws the hand, with its fingers bunched and pointing down.
import browser
import ./lighting { flat_mud }
import ./pen { Pen, fade_down, fill_oval, fill_shape, stroke_shape }
import ../mud/hand { Hand }

const skin = "#e3aa82"
const shaded_skin = "#cf916b"
const outline = "#8f5a3e"

pub fn draw(pen: Pen, hand: Hand, has_mud: Bool) {
  tips = hand.fingertips()
  pen.save()
  pen.translate(tips.x, tips.y - 5.0)
  pen.scale(0.8, 0.8)

  // The thumb works against the fingers once for each blob.
  gap = if hand.is_squeezing { 4.0 * (1.0 - hand.ripeness()) } else { 6.0 }
  draw_digit(pen, shaded_skin, 12.0, "M22-76Q4-52 7-20")
  draw_digit(pen, shaded_skin, 13.0, "M8-82Q-14-52 0-13")
  draw_arm(pen)
  if has_mud { draw_mud(pen, hand) }
  draw_digit(pen, skin, 13.5, "M4-80Q-14-76-20-56Q-22-36{-6.0 - gap * 0.4}-10")
  draw_digit(pen, skin, 15.5, "M42-72Q42-50 31-38Q22-28 {8.0 + gap}-11")
  fill_shape(pen, skin, "M-2-85Q16-99 38-104L60-82Q52-72 48-58L34-56Q14-70-8-68Z")
  stroke_shape(pen, "#b97c58", 1.2, "M-24-56q3 2 6 2M-20-35q3 1 6-1M29-41q2 4 6 5")
  draw_sleeve(pen)
  pen.restore()
}

// A finger is muddy toward its tip.
fn draw_digit(pen: Pen, color: Str, width: F64, line: Str) {
  stroke_shape(pen, outline, width + 2.4, line)
  pen.stroke_style = fade_down(pen, -40.0, -14.0, [color, "#a67c58", flat_mud])
  pen.line_width = width
  pen.stroke(Path2D(line))
}

fn draw_arm(pen: Pen) {
  edge = "M-4-86Q14-100 36-106L52-122L78-96L61-81Q50-62 44-50Q16-62-10-62Z"
  stroke_shape(pen, outline, 2.4, edge)
  fill_shape(pen, skin, edge)
}

fn draw_mud(pen: Pen, hand: Hand) {
  fill_shape(pen, "#5f4833", "M-15-58Q8-70 34-54Q30-30 8-6H-4Q-16-30-15-58Z")
  stroke_shape(pen, "#ffffff40", 2.0, "M4-55q10-3 17 1")
  swell = 3.5 + 3.0 * hand.ripeness()
  fill_oval(pen, flat_mud, 1.0, swell - 7.0, swell, swell * 1.35)
  fill_oval(pen, "#ffffff70", 2.5, swell - 6.0, 1.0, 1.6)
}

// The sleeve fades away, so that the arm doesn't hide the picture.
fn draw_sleeve(pen: Pen) {
  pen.translate(60, -104)
  pen.rotate(0.78)
  pen.fill_style = fade_down(pen, -62.0, 0.0, ["#fbf7ee00", "#fbf7eecc", "#fbf7ee"])
  pen.fill(Path2D("M-23 0q23 7 46 0l4-62h-54Z"))
  for stripe in 0..5 {
    (y, half) = (-3.0 - 12.0 * F64(stripe), 22.0 + 0.8 * F64(stripe))
    color = "rgb(40 72 112 / {1.0 - 0.21 * F64(stripe)})"
    stroke_shape(pen, color, 4.5, "M{-half} {y}q{half} 7 {2.0 * half} 0")
  }
}
