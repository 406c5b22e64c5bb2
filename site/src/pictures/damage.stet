// What a pull did to a seam that runs along y = 0. Every stitch is still drawn as it was sewn,
// since the debrief goes on pointing at them.
import ../rules/pull { PullResult }
import ../rules/sewing { stitch_count }
import ../rules/stitch { Stitch }
import ./geometry { Point, scatter }
import ./materials { Strand }
import ./scrap { hole_x }

// Threads that snap do so just before this stitch.
pub const snapped_at = 7

// The cloth tears from the first of these stitches to the last.
const torn_from = 2
const torn_to = 11

// The outline of each place where the layers have parted, by up to `reach` each way.
pub fn partings(outcome: PullResult?, stitches: [Stitch], reach: F64) -> List<List<Point>> {
  locks = List
    .filled_by(stitches.size, position => position)
    .filter(position => not stitches[position].shows(:skipped))
  var outlines = List<List<Point>>()
  for i in 1..locks.size {
    (from, to) = (locks[i - 1], locks[i])
    share = match outcome {
      some(:grins) => 0.65
      some(:gapes) if to - from > 1 => 1.0
      else => continue
    }

    outlines.push(
      slit(hole_x(from), hole_x(to), along => share * reach * 4.0 * along * (1.0 - along))
    )
  }

  if outcome == :pulls_out {
    outlines.push(slit(hole_x(6), scrap.right, along => reach * along))
  }

  outlines
}

fn slit(left: F64, right: F64, half_width: fn(F64) -> F64) -> List<Point> {
  var edge = List<Point>()
  for i in 0..=12 {
    along = F64(i) / 12.0
    edge.push(Point(left + (right - left) * along, half_width(along)))
  }

  edge + edge.reversed().map(point => Point(point.x, -point.y))
}

// On a face, the tear runs from hole to hole.
pub fn tear_on_face() -> List<Point> {
  var near = List<Point>(), far = List<Point>()
  steps = 5 * (torn_to - torn_from)
  for i in 0..=steps {
    along = F64(i) / F64(steps)
    x = hole_x(torn_from) + (hole_x(torn_to) - hole_x(torn_from)) * along
    width = 4.0 * along * (1.0 - along)
    near.push(Point(x, width * (17.0 + 7.0 * scatter(i))))
    far.push(Point(x, width * (-9.0 + 6.0 * scatter(i * i))))
  }

  near + far.reversed()
}

// In the cross section, it's a crack through both layers between each hole and the next.
pub fn tears_in_section(half_thickness: F64) -> List<List<Point>> {
  List.filled_by(torn_to - torn_from, i => {
    x = hole_x(torn_from + i) + scrap.pitch / 2.0
    crack =
      List.filled_by(7, j => Point(x + 4.0 * scatter(i + j), half_thickness * F64(j - 3) / 3.0))
    crack.map(point => point + Point(-4.0, 0.0))
      + crack.reversed().map(point => point + Point(4.0, 0.0))
  })
}

// The corners of a snapped end, which curls back from where the thread broke. `onward` is 1 for the
// end before the break and -1 for the one after, and `outward` is -1 if it curls up the picture.
pub fn curl(from: Point, onward: F64, outward: F64) -> List<Point> {
  [(0.0, 0.0), (14.0, 0.0), (15.0, 14.0), (5.0, 21.0), (5.0, 21.0)].map(
    ((along, out)) => from + Point(along * onward, out * outward)
  )
}

// The thread that pulls out is the slack one, which is the one that made the loops.
pub fn slack_strand(stitches: [Stitch]) -> Strand {
  if stitches.any(stitch => stitch.shows(:loop_above)) { :lower } else { :upper }
}

// The corners of a length of it that has been drawn out at the last stitch, and is still crimped.
pub fn drawn_out(y: F64, outward: F64) -> List<Point> {
  start = Point(hole_x(stitch_count - 1), y)
  crimps = List.filled_by(
    18,
    i => start + Point(-16.0 * F64(i), outward * (27.0 + F64(i % 2 * 12 - 6) + 3.0 * scatter(i))),
  )
  [start, start, start + Point(30.0, outward * 14.0)] + crimps
}
