// The canvas, with the pointer and the keys that work on it.
import browser
import widgets/toasts
import ./choices
import ./mud/motion { ticks_a_second }
import ./mud/stone { Stone, scene_width }
import ./picture/implements { Pose }
import ./picture/painter
import ./picture/scene { Extras, Scene }
import ./play
import ./sound
import ./vector { Vector }

// A stroke lasts for as long as this pointer, or the space bar, is down.
var pressed_pointer: Int? = none

// A drag goes on from here, and not from wherever the arrow keys have since moved the tool.
var drag_from: Vector? = none
var held_keys = Set<Text>()
var is_over_ledge = false
var wants_picture = false

// When a browser resets its graphics, it gives each canvas back blank, and in its own time.
var has_blank_canvas = false

const hand_keys: List<Text> = [" ", "ArrowLeft", "ArrowRight", "ArrowUp", "ArrowDown"]

live heading = Vector { x: axis("ArrowLeft", "ArrowRight"), y: axis("ArrowUp", "ArrowDown") }

fn axis(back: Str, forth: Str) -> F64 {
  (if @held_keys.has(forth) { 1.0 } else { 0.0 }) - (if @held_keys.has(back) { 1.0 } else { 0.0 })
}

fn point_of(event: PointerEvent) -> Vector {
  Vector { x: event.x, y: event.y } * (scene_width / event.width)
}

fn is_on_ledge(point: Vector) -> Bool { Stone.ledge.clearance(point).distance < 4.0 }

// A press on the ledge itself is a tap, which a second finger can give during a stroke.
fn press(event: PointerEvent) {
  if event.button != 0 { return }
  point = point_of(event)
  if is_on_ledge(point) {
    play.perform(:tap(point.x))
  } else if @pressed_pointer is none {
    @pressed_pointer = event.id
    @drag_from = point
    play.move_tool_to(point)
    update_stroke()
  }
}

fn follow(event: PointerEvent) {
  @is_over_ledge = @pressed_pointer is none and is_on_ledge(point_of(event))
  if (@pressed_pointer else event.id) != event.id { return }
  point = point_of(event)
  passed = if play.tool_in_use == some(:carve) { points_passed(event) } else { [] }
  play.move_tool_along([@drag_from else passed.first() else point] + passed + [point])
  @drag_from = point
}

// A browser reports one move in a frame, which would cut the corners of a fast drag. Not every
// browser can say where the pointer went in between.
fn points_passed(event: PointerEvent) -> List<Vector> {
  reported = browser.event_of(event.handle)?.as<browser.PointerEvent>() else return []
  moves = reported.get_coalesced_events() catch _ { return [] }
  moves.map(move => {
    back = Vector { x: move.client_x - event.client_x, y: move.client_y - event.client_y }
    point_of(event) + back * (scene_width / event.width)
  })
}

fn release(event: PointerEvent) {
  // A browser doesn't allow sound until a finger has lifted.
  sound.wake()
  if @pressed_pointer == event.id { @pressed_pointer = none }
  update_stroke()
}

fn hold_key(event: KeyEvent) {
  if not hand_keys.has(event.key) or event.ctrl or event.meta or event.alt { return }
  event.prevent_default()
  @held_keys.add(event.key)
  update_stroke()
}

fn release_key(event: KeyEvent) {
  @held_keys.swap_remove(event.key)
  update_stroke()
}

// Nothing that's let go after the focus has left is reported, so this lets go of it all.
fn release_all() {
  @pressed_pointer = none
  @held_keys = Set<Text>()
  update_stroke()
}

fn update_stroke() {
  is_held = @pressed_pointer is not none or @held_keys.has(" ")
  play.perform(if is_held { :begin_stroke } else { :end_stroke })
}

fn animate(canvas: HTMLCanvasElement) {
  var scene = Scene(canvas)
  for pen in scene.pens() { pen.canvas.on_contextrestored(_ => @has_blank_canvas = true) }
  var last_frame = await Window.next_frame(), ticks_owed = 0.0
  loop {
    now = await Window.next_frame()

    // A hidden tab gets no frames, so a long gap counts as a short one.
    ticks_owed += min(now - last_frame, 100.0) * F64(ticks_a_second) / 1000.0
    last_frame = now
    ticks = ticks_owed.round().to_int_clamped()
    if ticks <= 0 { continue }
    ticks_owed -= F64(ticks)
    for _ in 0..ticks { play.tick(@heading) }
    draw(edit scene, canvas, now / 1000.0)
  }
}

fn draw(edit scene: Scene, canvas: HTMLCanvasElement, seconds: F64) {
  if @has_blank_canvas { scene.start_over() }
  @has_blank_canvas = false
  scene.draw(play.pile, Extras {
    seconds: if choices.wants_calm { 0.0 } else { seconds },
    tapped_at: play.tapped_at,
    is_tinted: choices.is_tinted,
    trips: play.birds.trips,
    has_chicks: play.stock.has_nest,
  })

  // A picture is taken before the tool is drawn, to leave it out.
  if @wants_picture { download_picture(canvas) }
  @wants_picture = false
  pose = Pose {
    tool: play.tool_in_hand,
    at: play.tool_at,
    ticks_held: play.strokes.held?.ticks,
    hand: play.hand,
    has_mud: not play.pile.is_out_of_mud(),
    is_tinted: choices.is_tinted,
  }

  implements.draw(scene.pen, pose, play.crumbs)
}

pub fn take_picture() { @wants_picture = true }

action download_picture(canvas: HTMLCanvasElement) {
  skip if running

  picture = await canvas.blob("image/png") else {
    toasts.show("This browser couldn't make the picture.", kind: :error)
    return
  }

  Files.download(File([picture], "mud-castle.png", type: "image/png"))
}

pub view Stage() {
  <canvas
    width={painter.width}
    height={painter.height}
    class.over-ledge={@is_over_ledge}
    tabindex="0"
    role="application"
    aria-label="The ledge. The arrow keys move your tool, and the space bar uses it."
    on.pointerdown={press(event)}
    on.pointermove={follow(event)}
    on.pointerleave={if @pressed_pointer is none { @drag_from = none }}
    on.pointerup={release(event)}
    on.pointercancel={release(event)}
    on.keydown={hold_key(event)}
    on.keyup={release_key(event)}
    on.blur={release_all()}
    on.contextmenu={if @pressed_pointer is not none { event.prevent_default() }}
    on.mount={await animate(element)}
  ></canvas>
}
