// A stitch as it's left in the cloth, and the flaws that can be seen in one.

// A lock's depth is a percentage of the cloth's thickness. It's 0 at the top and 100 at the
// underside, and a lock beyond those hangs outside the cloth.
pub const underside = 100

// A lock has some bulk, so it shows on a face of the cloth when it's this close to it.
const lock_radius = 15

pub data Stitch {
  // This is none if the stitch was skipped, so that the threads didn't lock at all.
  depth: Int?,
  // How hard the cloth is drawn up here, from 0 for flat to 3.
  pucker: Int = 0,
}

pub table Flaw | one: Str          | many: Str {
  loop_below   | "loop underneath" | "loops underneath"
  loop_above   | "loop on top"     | "loops on top"
  knot_below   | "knot underneath" | "knots underneath"
  knot_above   | "knot on top"     | "knots on top"
  skipped      | "skipped stitch"  | "skipped stitches"
  pucker       | "pucker"          | "puckers"
}

pub fn Stitch.shows(self, flaw: Flaw) -> Bool {
  match flaw {
    :skipped => @depth is none
    :pucker => @pucker > 0
    else => @depth is some(depth) and lock_flaw(depth) == flaw
  }
}

fn lock_flaw(depth: Int) -> Flaw? {
  if depth < -lock_radius { return :loop_above }
  if depth < lock_radius { return :knot_above }
  if depth > underside + lock_radius { return :loop_below }
  if depth > underside - lock_radius { return :knot_below }
  none
}

// How far the lock is outside the cloth, on either side.
pub fn Stitch.overhang(self) -> Int {
  depth = @depth else return 0
  (depth - depth.clamp(0, underside)).abs()
}

pub fn Stitch.flaws(self) -> List<Flaw> { Flaw.all.filter(flaw => @shows(flaw)) }

pub fn Stitch.is_sound(self) -> Bool {
  claim result == every flaw: Flaw { not @shows(flaw) }

  @pucker <= 0 and @depth is some(depth) and lock_flaw(depth) is none
}

expect [-16, -15, 14, 15].map(lock_flaw) == [:loop_above, :knot_above, :knot_above, none]
expect [85, 86, 115, 116].map(lock_flaw) == [none, :knot_below, :knot_below, :loop_below]
expect Stitch { depth: none, pucker: 1 }.flaws() == [:skipped, :pucker]
