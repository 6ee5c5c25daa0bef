// How a blob has been squashed. It changes while the blob is soft, and is kept once it has set.
// It's only for looks, since blobs push on each other as circles.
import ../vector { Vector }

pub data Shape {
  // This goes from 0 for a falling drop to 1 for a dollop that has spread out.
  flatness: F64 = 0.0,
  // The angle at which it lies, in radians clockwise.
  tilt: F64 = 0.0,
  // How hard it's still wobbling from its landing, from 0 to 1.
  wobble: F64 = 0.0,
}

// Spreads for one tick over whatever is under it. `support` is the sum of the directions in which
// the blob is pushed, or none if it's in the air.
pub fn Shape.ease(edit self, support: Vector?) {
  @wobble = if @wobble > 0.02 { @wobble * 0.965 } else { 0.0 }
  push = support else {
    @flatness *= 0.95
    @tilt *= 0.9
    return
  }

  @flatness += (1.0 - @flatness) * 0.2
  @tilt += ((push.x * 0.55).clamp(-0.9, 0.9) - @tilt) * 0.08
}
