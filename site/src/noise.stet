// Numbers that look random, but are the same each time. They give each blob its own size, and the
// mud and the stone their grain.

// Each choice about the mud is drawn from a stream of its own, or a large blob would always be one
// that trickles far, say. The numbers only have to differ, but changing one changes every castle.
// The picture's own decorations use streams from 11 up.
pub table Draw   | stream: Int {
  radius         | 0
  trickle_time   | 1
  shoulder_depth | 2
  lump_spread    | 3
  perching       | 4
  hand_waver     | 5
  first_swing    | 8
}

claim every a: Draw {
  every b: Draw { a == b or a.stream != b.stream }
}

// The draw for one blob, tick or swing.
pub fn Draw.at(self, number: Int) -> F64 { at(number, @stream) }
pub fn Draw.signed(self, number: Int) -> F64 { signed(number, @stream) }

// A number from 0 up to 1 for each pair of whole numbers.
pub fn at(x: Int, y: Int) -> F64 {
  var bits = (u32.wrap(x) *% 0x9e3779b1) ^ (u32.wrap(y) *% 0x85ebca77) ^ 0x5bd1e995
  bits = (bits ^ (bits >> 15)) *% 0x2c1b3c6d
  bits = (bits ^ (bits >> 13)) *% 0x297a2d39
  F64(bits ^ (bits >> 16)) / 4294967296.0
}

// A number from -1 up to 1.
pub fn signed(x: Int, y: Int) -> F64 { 2.0 * at(x, y) - 1.0 }

test "noise stays in its range" (x: Int, y: Int) { expect 0.0 <= at(x, y) < 1.0 }
