// The stroke that the player is making, and the castles from before the earlier ones.
import extra/undo { History }
import ./pile { Obstacle, Pile }

pub type Tool = dribble | carve | moisten

pub const most_taken_back = 20

pub data Stroke { tool: Tool, before: Pile, ticks: Int = 0, has_changed: Bool = false }

pub type Strokes { pub readonly held: Stroke? = none, earlier: History<Pile> }
  claim @earlier.max_steps == most_taken_back

pub fn Strokes.new() -> Strokes {
  Strokes { earlier: History<Pile>.new(max_steps: most_taken_back) }
}

// Returns false if there's a stroke already, which then goes on with its own tool.
pub fn Strokes.begin(edit self, tool: Tool, pile: Pile) -> Bool {
  claim result == (old @held is none)
  claim if result {
    identical(@held, some(Stroke { tool, before: pile }))
  } else {
    identical(self, old self)
  }

  if @held is not none { return false }
  @held = Stroke { tool, before: pile }
  true
}

// It's the same stroke, with the same tool and the same castles to go back to.
spec fn Strokes.goes_on_from(self, was: Strokes) -> Bool {
  @held?.tool == was.held?.tool
    and identical(@held?.before, was.held?.before)
    and identical(@earlier, was.earlier)
}

pub fn Strokes.tick(edit self) {
  claim @goes_on_from(old self) and @held?.has_changed == (old @held)?.has_changed

  if edit @held is some(stroke) { stroke.ticks += 1 }
}

// The mud also changes by itself, so comparing two castles wouldn't show whether a tool did
// anything.
pub fn Strokes.note_change(edit self) {
  claim @goes_on_from(old self)

  if edit @held is some(stroke) { stroke.has_changed = true }
}

pub fn Strokes.end(edit self) {
  claim @held is none

  // A stroke that changed nothing isn't kept, and so can't push out one that did.
  claim if (old @held)?.has_changed != some(true) { identical(@earlier, old @earlier) }

  stroke = @held.take() else return
  if stroke.has_changed { @earlier.record(stroke.before) }
}

pub fn Strokes.can_flip(self, pile: Pile) -> Bool { @held is none and not pile.bodies.is_empty() }

// A flip is a whole stroke, which is over at once. Returns false during a stroke, or with no mud.
pub fn Strokes.flip(edit self, edit pile: Pile) -> Bool fails Obstacle {
  spec is_offered = old @held is none and old pile.bodies.size > 0
  claim fails == (is_offered and not (old pile).has_room_to_flip())
  claim if succeeds { result == is_offered }
  claim if succeeds and result {
    pile.is_flip_of(old pile) and @held is none
  } else {
    identical(pile, old pile) and identical(self, old self)
  }

  if not @can_flip(pile) { return false }
  before = copy pile
  pile.flip()
  @earlier.record(before)
  true
}

pub fn Strokes.can_take_back(self) -> Bool { @held is none and @earlier.can_undo() }

pub fn Strokes.take_back(edit self, edit pile: Pile) -> Bool {
  claim result == (old self).can_take_back()
  claim if old @held is not none { not result }
  claim if not result { identical(pile, old pile) and identical(self, old self) }

  @can_take_back() and @earlier.undo(edit pile)
}

// Another castle has been put on the ledge. A stroke that's still held begins again from that one.
pub fn Strokes.start_from(edit self, pile: Pile) {
  claim not @earlier.can_undo() and @held?.tool == (old @held)?.tool

  @earlier.clear()
  if edit @held is some(stroke) { (stroke.before, stroke.has_changed) = (pile, false) }
}

// Whatever has become of the castle, taking back a stroke gives the one from just before it.
pub proof fn takes_back_exactly(strokes: Strokes, tool: Tool, before: Pile, after: Pile) {
  require strokes.held is none
  claim identical(taken_back(strokes, tool, before, after), before)
}

spec fn taken_back(earlier: Strokes, tool: Tool, before: Pile, after: Pile) -> Pile {
  var strokes = earlier, pile = after
  _ = strokes.begin(tool, before)
  strokes.note_change()
  strokes.end()
  _ = strokes.take_back(edit pile)
  pile
}

// The same goes for a flip.
pub proof fn takes_back_a_flip_exactly(strokes: Strokes, before: Pile, after: Pile) {
  require strokes.can_flip(before) and before.has_room_to_flip()
  claim if flip_taken_back(strokes, before, after) returns pile { identical(pile, before) }
}

fn flip_taken_back(earlier: Strokes, before: Pile, after: Pile) -> Pile {
  var strokes = earlier, pile = before
  _ = strokes.flip(edit pile)
  pile = after
  _ = strokes.take_back(edit pile)
  pile
}
