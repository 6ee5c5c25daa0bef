import browser
import ./picture/painter
import ./mud/pile { Pile }
import ./picture/scene { Scene }
import ./mud/stone { scene_width }
import ./vector { Vector }

var pile = Pile()

fn drip(event: PointerEvent) {
  @pile.drip(Vector { x: event.x, y: event.y } * (scene_width / event.width), Vector {}, 640)
}

fn animate(canvas: HTMLCanvasElement) {
  var scene = Scene(canvas)
  loop {
    now = await Window.next_frame()
    _ = @pile.tick()
    scene.draw(@pile, now / 1000.0)
  }
}

view Page() {
  <canvas
    width={painter.width}
    height={painter.height}
    role="img"
    aria-label="The ledge"
    on.pointerdown={drip(event)}
    on.mount={await animate(element)}
  ></canvas>
}
