// The mud on the page, and how the player and the passing frames change it.
import widgets/toasts
import ./choices
import ./mud/hand { Hand }
import ./mud/motion { ticks_a_second }
import ./mud/pile { Obstacle, Pile, ticks_a_beat }
import ./mud/stock { Stock }
import ./mud/stone { ledge_end, scene_height, scene_width, wall_face }
import ./mud/strokes { Strokes, Tool }
import ./mud/swallows { Swallows }
import ./picture/implements { Crumbs, ticks_of_crumbs }
import ./sound
import ./vector { Vector }

const ticks_a_dose = ticks_a_second / 10

pub var pile = Pile()
pub var strokes = Strokes()
pub var hand = Hand(Vector { x: 370.0, y: 350.0 })
pub var birds = Swallows()
pub var crumbs = List<Crumbs>()
pub var tapped_at = 0.0
pub var has_dribbled = false

// This isn't a live value, since figures that changed at every frame would be a blur. It's taken on
// each beat, and at once when the player has reworked the mud.
pub var stock = Stock.of(@pile, @hand)

// saving.stet saves the castle whenever this goes up.
pub var deeds_done = 0

// Where the pointer or the arrow keys have put the tool, and where the tint reads. The hand follows
// as nearly as it can, but stays clear of the mud and the stone.
pub var tool_at = @hand.anchor
pub live pointed_blob = @pile.moisture_at(@tool_at)

// A stroke keeps the tool that it began with, though another may be chosen meanwhile.
pub live tool_in_use: Tool? = @strokes.held?.tool
pub live tool_in_hand = @tool_in_use else choices.tool
pub live can_take_back = @strokes.can_take_back()
pub live can_flip = @strokes.can_flip(@pile)

// Something that the player does, and that's saved at once.
pub type Deed = begin_stroke | end_stroke | tap(x: F64) | toggle_swallows | flip | take_back

pub const tap_in_middle = Deed.tap((wall_face + ledge_end) / 2.0)

// Every deed comes through here. Its own function only has to do it, and say whether it could.
pub fn perform(deed: Deed) {
  is_done = match deed {
    :begin_stroke => begin_stroke()
    :end_stroke => end_stroke()
    :tap(x) => tap(x)
    :toggle_swallows => toggle_swallows()
    :flip => flip()
    :take_back => take_back()
  }

  if not is_done { return }
  @deeds_done += 1
  if reworks_castle(deed) { take_stock() }
}

// What a stroke's tool does is left to `use_tool`.
table reworks_castle(deed: Deed) -> Bool {
  :flip or :take_back                                         => true
  :begin_stroke or :end_stroke or :tap(_) or :toggle_swallows => false
}

fn begin_stroke() -> Bool {
  sound.wake()
  if not @strokes.begin(choices.tool, @pile) { return false }
  match choices.tool {
    :dribble => {
      @has_dribbled = true
      use_tool(() => @hand.squeeze(edit @pile, choices.runniness, choices.pace))
    }
    :carve => carve([@tool_at])
    :moisten => moisten()
  }

  true
}

fn end_stroke() -> Bool {
  if @strokes.held is none { return false }
  @hand.relax()
  @strokes.end()
  true
}

fn tap(x: F64) -> Bool {
  @pile.tap()
  @tapped_at = x
  sound.wake()
  sound.knock()
  true
}

fn toggle_swallows() -> Bool {
  if @birds.are_building { @birds.shoo() } else { @birds.call() }
  true
}

fn flip() -> Bool {
  @strokes.flip(edit @pile) catch obstacle {
    toasts.show(notice_of(obstacle))
    false
  }
}

table notice_of(obstacle: Obstacle) -> Str {
  :stone    => "Mud past the ledge's end would flip into the wall. Carve it away, or let it fall."
  :wall_mud => "Flipped mud would touch the mud that stays on the wall. Carve some of either away."
}

fn take_back() -> Bool {
  if not @strokes.take_back(edit @pile) { return false }
  @birds.shoo()
  true
}

// Every use of a tool comes through here. It has changed the mud if it gave water or took a blob.
fn use_tool(work: fn()) {
  (poured, count) = (@pile.water.poured, @pile.bodies.size)
  work()
  if @pile.water.poured == poured and @pile.bodies.size == count { return }
  @strokes.note_change()

  // A blob that has only just left the hand can wait for the next beat to be counted.
  if @tool_in_use != some(:dribble) { take_stock() }
}

fn carve(path: [Vector]) {
  use_tool(() => {
    for body in @pile.carve(path) { @crumbs.push(Crumbs { id: body.id, at: body.at }) }
  })
}

fn moisten() { use_tool(() => @pile.moisten(@tool_at)) }

pub fn move_tool_to(point: Vector) {
  @tool_at = point
  @hand.move_to(point)
}

// Carve works along the whole of the way, and the other tools only where it ends.
pub fn move_tool_along(path: [Vector]) {
  move_tool_to(path.last() else return)
  if @tool_in_use == some(:carve) { carve(path) }
}

// The arrow keys can point past the hand's reach, for the other tools and for the tint to read.
fn nudge_tool(step: Vector) {
  from = if @tool_in_hand == :dribble and not choices.is_tinted { @hand.anchor } else { @tool_at }
  to = from + step
  move_tool_along([
    from,
    Vector { x: to.x.clamp(0.0, scene_width), y: to.y.clamp(0.0, scene_height) },
  ])
}

// Puts another castle on the ledge.
pub fn start_from(take pile: Pile) {
  @pile = pile
  @strokes.start_from(@pile)
  @birds.shoo()
  take_stock()
}

// `heading` is the way that the arrow keys are moving the tool.
pub fn tick(heading: Vector) {
  if heading != Vector {} { nudge_tool(heading * (150.0 / F64(ticks_a_second))) }
  if @pile.tick().max_by(splat => splat.speed) is some(loudest) {
    sound.plop(@pile.bodies[loudest.index].radius, loudest.speed)
  }

  use_tool(() => @hand.tick(edit @pile, choices.runniness, choices.pace))
  go_on_with_stroke()
  @birds.tick(edit @pile)
  for edit falling in @crumbs { falling.ticks += 1 }
  @crumbs.retain(falling => falling.ticks < ticks_of_crumbs)
  if @pile.ticks % ticks_a_beat == 0 { take_stock() }
}

fn go_on_with_stroke() {
  @strokes.tick()
  stroke = @strokes.held else return
  if stroke.tool == :carve { carve([@tool_at]) }
  if stroke.tool == :moisten and stroke.ticks % ticks_a_dose == 0 { moisten() }
}

fn take_stock() { @stock = Stock.of(@pile, @hand, was_soggy: @stock.is_soggy) }
