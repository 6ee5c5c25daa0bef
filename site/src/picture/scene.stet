// Puts the picture together, from the back to the front. implements.stet draws the tool over it.
import browser
import math { tau }
import ./birds
import ./lumps
import ./masonry { ledge_back, ledge_front }
import ./painter { Painter }
import ./pen { Pen, draw_layer, fill_glow, fill_shape, new_layer, pen_of, prepare }
import ./relief { tile_size }
import ./seaside
import ../mud/pile { Pile }
import ../mud/swallows { Trip }
import ../mud/stone { ledge_bottom, ledge_end, ledge_top, scene_height, scene_width }
import ../mud/water { saturated }

// What's in the picture besides the mud and the tool.
pub data Extras { seconds: F64, tapped_at: F64, is_tinted: Bool, trips: [Trip], has_chicks: Bool }

pub type Scene {
  pub readonly pen: Pen,
  view_layer: Pen,
  stone_layer: Pen,
  mud_layer: Pen,
  painter: Painter,
}

pub fn Scene.new(canvas: HTMLCanvasElement) -> Scene {
  var scene = Scene {
    pen: pen_of(canvas),
    view_layer: new_layer(),
    stone_layer: new_layer(),
    mud_layer: new_layer(),
    painter: Painter(),
  }

  scene.start_over()
  scene
}

pub fn Scene.pens(self) -> List<Pen> { [@pen, @view_layer, @stone_layer, @mud_layer] }

// Makes anew all that's kept from one frame to the next.
pub fn Scene.start_over(edit self) {
  for pen in @pens() { prepare(pen) }
  seaside.draw_still(@view_layer)
  masonry.draw(@stone_layer)
  @painter = Painter()
}

pub fn Scene.draw(edit self, pile: Pile, extras: Extras) {
  for patch in @painter.repaint(lumps.lumps_of(pile), is_tinted: extras.is_tinted) {
    image = ImageData(Uint8ClampedArray(patch.pixels), tile_size)
    @mud_layer.put_image_data(image, patch.left, patch.top)
  }

  draw_layer(@pen, @view_layer)
  seaside.draw_moving(@pen, extras.seconds)
  draw_layer(@pen, @stone_layer)
  @pen.save()
  @pen.clip(Path2D("M0 {ledge_back}H{ledge_end}V{ledge_bottom}H0Z"))
  draw_stains(@pen, pile)
  draw_knock(@pen, extras.tapped_at, pile.tremor.level())
  @pen.restore()

  // The tint would be lost against the sea and the sky, so they're dimmed behind it. That hides
  // the penciled scale, which is chalked over.
  if extras.is_tinted {
    fill_shape(@pen, "#081c3cb0", "M0 0H{scene_width}V{scene_height}H0Z")
    masonry.draw_scale(@pen, "#ffffff", "#ffffff")
  }

  for trip in extras.trips { birds.draw_swallow(@pen, trip) }
  if extras.has_chicks { birds.draw_chicks(@pen, extras.seconds) }
  draw_layer(@pen, @mud_layer)
}

// Each blob on the ledge has a shadow, and a damp patch where the stone is draining it.
fn draw_stains(pen: Pen, pile: Pile) {
  for i, body in pile.bodies {
    if not (ledge_top - 9.0 < body.at.y < ledge_top) { continue }
    fill_glow(pen, "50 40 36", 0.5, body.at.x - 4.0, ledge_top + 2.0, 19.0, 7.0)
    wetness = F64(pile.water.blobs[i].units) / F64(saturated)
    if wetness < 0.02 { continue }
    depth = (14.0 + 46.0 * wetness.sqrt()) * (body.radius / 6.0).powi(2)
    fill_glow(pen, "38 52 66", 0.55 * wetness.sqrt(), body.at.x, ledge_front, 15.0, depth)
  }
}

// Rings spread along the ledge from where it was tapped.
fn draw_knock(pen: Pen, x: F64, tremor: F64) {
  if tremor == 0.0 { return }
  pen.stroke_style = "rgb(255 255 255 / {tremor.powi(3).to_fixed(2)})"
  pen.line_width = 2
  for speed in [120.0, 300.0, 520.0] {
    radius = 6.0 + speed * (1.0 - tremor)
    pen.begin_path()
    pen.ellipse(x, ledge_front + 20.0, radius, radius * 0.55, 0, 0, tau)
    pen.stroke()
  }
}
