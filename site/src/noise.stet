// Numbers that look random, but are the same each time. They give each blob its own size, and the
// mud and the stone their grain.

// A number from 0 up to 1 for each pair of whole numbers.
pub fn at(x: Int, y: Int) -> F64 {
  var bits = (u32.wrap(x) *% 0x9e3779b1) ^ (u32.wrap(y) *% 0x85ebca77) ^ 0x5bd1e995
  bits = (bits ^ (bits >> 15)) *% 0x2c1b3c6d
  bits = (bits ^ (bits >> 13)) *% 0x297a2d39
  F64(bits ^ (bits >> 16)) / 4294967296.0
}

// A number from -1 up to 1.
pub fn signed(x: Int, y: Int) -> F64 { 2.0 * at(x, y) - 1.0 }

test "noise stays in its range" (x: Int, y: Int) { expect 0.0 <= at(x, y) < 1.0 }
