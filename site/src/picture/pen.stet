// Small helpers for drawing in the scene's units.
import browser
import math { tau }
import ./painter
import ./relief { pixels_a_unit }

pub type Pen = CanvasRenderingContext2D

pub fn pen_of(canvas: HTMLCanvasElement) -> Pen {
  canvas.get_context("2d") else panic("a new canvas has a 2D context")
}

// A pen on a canvas that isn't on the page.
pub fn new_layer() -> Pen {
  pen_of(document.create_element("canvas").as<HTMLCanvasElement>() else panic("it's a canvas"))
}

// Leaves the pen's canvas clear and the size of the scene, and the pen ready to draw on it.
pub fn prepare(pen: Pen) {
  pen.canvas.width = painter.width
  pen.canvas.height = painter.height
  pen.set_transform(pixels_a_unit, 0, 0, pixels_a_unit, 0, 0)
  pen.line_cap = :round
  pen.line_join = :round
}

pub fn draw_layer(pen: Pen, layer: Pen) {
  pen.draw_image(
    layer.canvas,
    0,
    0,
    F64(painter.width) / pixels_a_unit,
    F64(painter.height) / pixels_a_unit,
  )
}

// The outline is written as in SVG.
pub fn fill_shape(pen: Pen, color: Str, outline: Str) {
  pen.fill_style = color
  pen.fill(Path2D(outline))
}

pub fn stroke_shape(pen: Pen, color: Str, width: F64, outline: Str) {
  pen.stroke_style = color
  pen.line_width = width
  pen.stroke(Path2D(outline))
}

pub fn fill_oval(pen: Pen, color: Str, x: F64, y: F64, half_width: F64, half_height: F64) {
  pen.fill_style = color
  pen.begin_path()
  pen.ellipse(x, y, half_width, half_height, 0, 0, tau)
  pen.fill()
}

// An oval that's strongest in its middle, and fades to nothing. `rgb` is as in "255 240 200".
pub fn fill_glow(
  pen: Pen,
  rgb: Str,
  opacity: F64,
  x: F64,
  y: F64,
  half_width: F64,
  half_height: F64,
) {
  glow = pen.create_radial_gradient(0, 0, 0, 0, 0, 1)
  glow.add_color_stop(0, "rgb({rgb} / {opacity})")
  glow.add_color_stop(0.5, "rgb({rgb} / {opacity * 0.45})")
  glow.add_color_stop(1, "rgb({rgb} / 0)")
  pen.save()
  pen.transform(half_width, 0, 0, half_height, x, y)
  pen.fill_style = glow
  pen.fill_rect(-1, -1, 2, 2)
  pen.restore()
}

// The colors are evenly spaced from `top` down to `bottom`.
pub fn fade_down(pen: Pen, top: F64, bottom: F64, colors: [Str]) -> CanvasGradient {
  fade = pen.create_linear_gradient(0, top, 0, bottom)
  for i, color in colors { fade.add_color_stop(F64(i) / F64(colors.size - 1), color) }
  fade
}
