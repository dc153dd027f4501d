// Where the burrows are, on the cliff that stands behind the right end of the sea. Places are in
// meters.
import shading { Vec2, vec2 }
import ../rules/diver { Aloft, highest }
import ./units { across_at }

// The burrows are in rows, which fill from the bottom right. A narrow sea has just one row, which
// is low enough to be under the page's words.
const burrows_per_row = 4
pub const spacing = vec2(6.5, 4.8)
pub const lowest_row = 6.5

// A parent stands this far to the left of its chick.
pub const perch_offset = 2.9

pub fn chick_place(burrow: Int, sea_width: F32) -> Vec2 {
  (row, column) = (burrow / burrows_per_row, burrow % burrows_per_row)
  stagger: F32 = if row % 2 == 0 { 0 } else { 0.4 }
  vec2(sea_width - 3.5 - (F32(column) + stagger) * spacing.x, -lowest_row - F32(row) * spacing.y)
}

pub fn perch_beside(chick: Vec2) -> Aloft {
  Aloft {
    x: across_at(chick.x - perch_offset),
    height: (chick.y * -100).round().to_int_clamped(1, highest),
  }
}
