// The stroke that the player is making, and the castles from before the earlier ones.
import extra/undo { History }
import ./pile { Pile }

pub type Tool = dribble | carve | moisten

pub const most_taken_back = 20

pub data Stroke { tool: Tool, before: Pile, ticks: Int = 0, has_changed: Bool = false }

pub type Strokes { pub readonly held: Stroke? = none, earlier: History<Pile> }

pub fn Strokes.new() -> Strokes {
  Strokes { earlier: History<Pile>.new(max_steps: most_taken_back) }
}

// Returns false if there's a stroke already, which then goes on with its own tool.
pub fn Strokes.begin(edit self, tool: Tool, pile: Pile) -> Bool {
  if @held is not none { return false }
  @held = Stroke { tool, before: pile }
  true
}

pub fn Strokes.tick(edit self) {
  if edit @held is some(stroke) { stroke.ticks += 1 }
}

// The mud also changes by itself, so comparing two castles wouldn't show whether a tool did
// anything.
pub fn Strokes.note_change(edit self) {
  if edit @held is some(stroke) { stroke.has_changed = true }
}

pub fn Strokes.end(edit self) {
  stroke = @held.take() else return
  if stroke.has_changed { @earlier.record(stroke.before) }
}

pub fn Strokes.can_take_back(self) -> Bool { @held is none and @earlier.can_undo() }

pub fn Strokes.take_back(edit self, edit pile: Pile) -> Bool {
  @can_take_back() and @earlier.undo(edit pile)
}

// Another castle has been put on the ledge. A stroke that's still held begins again from that one.
pub fn Strokes.start_from(edit self, pile: Pile) {
  @earlier.clear()
  if edit @held is some(stroke) { (stroke.before, stroke.has_changed) = (pile, false) }
}
