// The measurements that the three drawings of a seam share, so that each stitch lines up in all of
// them.
import ../rules/stitch { Stitch }

pub const width = 700.0
pub const left = 18.0
pub const right = 682.0
pub const pitch = 46.0

// A loop is drawn this long for each percent of depth by which its lock is outside the cloth.
pub const loop_scale = 0.3

pub fn hole_x(position: Int) -> F64 { 51.0 + pitch * F64(position) }

// How strongly the cloth is puckered at x. A fold fades away by the next hole on each side.
pub fn pucker_at(stitches: [Stitch], x: F64) -> F64 {
  var total = 0.0
  for position, stitch in stitches {
    nearness = max(0.0, 1.0 - (x - hole_x(position)).abs() / pitch)
    total += F64(stitch.pucker) * nearness * nearness * (3.0 - 2.0 * nearness)
  }

  total
}

// Evenly spaced places along the scrap, from one end to the other.
pub const samples: List<F64> = List.filled_by(101, i => left + (right - left) * F64(i) / 100.0)
