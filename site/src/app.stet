import browser
import ./picture/lumps
import ./picture/painter { Painter }
import ./mud/pile { Pile }
import ./picture/relief { tile_size }
import ./mud/stone { scene_width }
import ./vector { Vector }

var pile = Pile()

fn drip(event: PointerEvent) {
  @pile.drip(Vector { x: event.x, y: event.y } * (scene_width / event.width), Vector {}, 640)
}

fn animate(canvas: HTMLCanvasElement) {
  pen = canvas.get_context("2d") else return
  var mud = Painter()
  loop {
    _ = await Window.next_frame()
    _ = @pile.tick()
    for patch in mud.repaint(lumps.lumps_of(@pile)) {
      pen.put_image_data(
        ImageData(Uint8ClampedArray(patch.pixels), tile_size),
        patch.left,
        patch.top,
      )
    }
  }
}

view Page() {
  <canvas
    width={painter.width}
    height={painter.height}
    role="img"
    aria-label="The ledge"
    on.pointerdown={drip(event)}
    on.mount={await animate(element)}
  ></canvas>
}
