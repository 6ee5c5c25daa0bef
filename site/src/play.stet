// What the page knows, and how it changes from one frame to the next.
import widgets/toasts
import ./choices
import ./mud/hand { Hand }
import ./mud/motion { ticks_a_second }
import ./mud/pile { Obstacle, Pile, ticks_a_beat }
import ./mud/stock { Stock }
import ./mud/stone { ledge_end, scene_height, scene_width, wall_face }
import ./mud/strokes { Strokes, Tool }
import ./mud/swallows { Swallows }
import ./picture/implements { Crumbs, ticks_of_crumbs }
import ./sound
import ./vector { Vector }

const ticks_a_dose = ticks_a_second / 10

pub var pile = Pile()
pub var hand = Hand(Vector { x: 370.0, y: 350.0 })
pub var strokes = Strokes()
pub var crumbs = List<Crumbs>()
pub var birds = Swallows()
pub var stock = Stock.of(@pile, @hand)
pub var tapped_at = 0.0
pub var has_dribbled = false

// Counts what the player has done to the mud: each press, letting go, tap, call, shoo, flip or
// taking back.
pub var deeds = 0

// The hand stays clear of the mud and the stone, so this isn't always where it is.
pub var pointed_at = @hand.aim
pub live pointed_blob = @pile.moisture_at(@pointed_at)

// A stroke keeps the tool that it began with, though another may be chosen meanwhile.
pub live tool_in_use: Tool? = @strokes.held?.tool
pub live tool_in_hand = @tool_in_use else choices.tool
pub live can_take_back = @strokes.can_take_back()
pub live can_flip = @strokes.can_flip(@pile)

pub fn start_from(take pile: Pile) {
  @pile = pile
  @strokes.start_from(@pile)
  @birds.shoo()
  take_stock()
}

pub fn toggle_swallows() {
  @deeds += 1
  if @birds.are_building { @birds.shoo() } else { @birds.call() }
}

pub fn tap(x: F64) {
  @deeds += 1
  @pile.tap()
  @tapped_at = x
  sound.wake()
  sound.knock()
}

pub fn tap_in_middle() { tap((wall_face + ledge_end) / 2.0) }

pub fn aim_at(point: Vector) {
  @pointed_at = point
  @hand.aim_at(point)
}

// Carve works along the whole of the way, and the other tools only where it ends.
pub fn move_along(path: [Vector]) {
  aim_at(path.last() else return)
  if @tool_in_use == some(:carve) { carve(path) }
}

pub fn begin_stroke() {
  sound.wake()
  if not @strokes.begin(choices.tool, @pile) { return }
  @deeds += 1
  match choices.tool {
    :dribble => {
      @has_dribbled = true
      pour(() => @hand.squeeze(edit @pile, choices.runniness, choices.pace))
    }
    :carve => carve([@pointed_at])
    :moisten => moisten()
  }
}

pub fn end_stroke() {
  if @strokes.held is not none { @deeds += 1 }
  @hand.relax()
  @strokes.end()
}

table notice_of(obstacle: Obstacle) -> Str {
  :stone    => "Mud past the ledge's end would flip into the wall. Carve it away, or let it fall."
  :wall_mud => "Flipped mud would touch the mud that stays on the wall. Carve some of either away."
}

pub fn flip() {
  has_flipped = @strokes.flip(edit @pile) catch obstacle {
    toasts.show(notice_of(obstacle))
    return
  }

  if not has_flipped { return }
  @deeds += 1
  take_stock()
}

pub fn take_back() {
  if not @strokes.take_back(edit @pile) { return }
  @deeds += 1
  @birds.shoo()
  take_stock()
}

fn carve(path: [Vector]) {
  carved = @pile.carve(path)
  if carved.is_empty() { return }
  for body in carved { @crumbs.push(Crumbs { id: body.id, at: body.at }) }
  @strokes.note_change()
  take_stock()
}

fn moisten() {
  if pour(() => @pile.moisten(@pointed_at)) { take_stock() }
}

// Uses a tool that may add water, and says whether it did.
fn pour(use_tool: fn()) -> ignorable Bool {
  poured = @pile.water.poured
  use_tool()
  if @pile.water.poured == poured { return false }
  @strokes.note_change()
  true
}

// The arrow keys can point past the hand's reach, for the other tools and for the tint to read.
fn move_aim(step: Vector) {
  from = if @tool_in_hand == :dribble and not choices.is_tinted { @hand.aim } else { @pointed_at }
  to = from + step
  move_along([from, Vector { x: to.x.clamp(0.0, scene_width), y: to.y.clamp(0.0, scene_height) }])
}

fn go_on_with_stroke() {
  @strokes.tick()
  stroke = @strokes.held else return
  if stroke.tool == :carve { carve([@pointed_at]) }
  if stroke.tool == :moisten and stroke.ticks % ticks_a_dose == 0 { moisten() }
}

// `heading` is the way that the arrow keys are moving the tool.
pub fn tick(heading: Vector) {
  if heading != Vector {} { move_aim(heading * (150.0 / F64(ticks_a_second))) }
  if @pile.tick().max_by(splat => splat.speed) is some(loudest) {
    sound.plop(@pile.bodies[loudest.index].radius, loudest.speed)
  }

  pour(() => @hand.tick(edit @pile, choices.runniness, choices.pace))
  go_on_with_stroke()
  @birds.tick(edit @pile)
  for edit falling in @crumbs { falling.ticks += 1 }
  @crumbs.retain(falling => falling.ticks < ticks_of_crumbs)

  // Figures that changed at every frame would be a blur.
  if @pile.ticks % ticks_a_beat == 0 { take_stock() }
}

fn take_stock() { @stock = Stock.of(@pile, @hand, was_soggy: @stock.is_soggy) }
