// A scrap that has been cut along its seam, drawn around the join of its two layers at y = 0.
import ../rules/fabric { Fabric }
import ../rules/pull { PullResult }
import ../rules/stitch { Stitch, underside }
import ./damage
import ./geometry { Point, curve, polygon, scatter }
import ./materials { Cloth, Strand, Thread }
import ./scrap

// Each thread goes this far past the lock, to hook round the other.
const hook = 5.0

// A thread's middle lies this far off the face that it runs along.
const thread_radius = 3.0

pub view Section(fabric: Fabric, stitches: [Stitch], pulled: PullResult? = none) {
  half = drawn_thickness(fabric) / 2.0

  <g class="section">
    <Cloth fabric={fabric} outline={layer(stitches, -half, -0.7)}/>
    <Cloth fabric={fabric} outline={layer(stitches, 0.7, half)}/>
    for i, outline in damage.partings(pulled, stitches, 9.0) key i {
      <path class="parting" d={polygon(buckled(stitches, outline))}/>
    }
    if pulled == :tears {
      for i, outline in damage.tears_in_section(half) key i {
        <path class="tear" d={polygon(buckled(stitches, outline))}/>
      }
    }
    if pulled == :pulls_out {
      slack = damage.slack_strand(stitches)
      tail = damage.drawn_out(resting_y(slack, fabric), -0.6 * direction(slack))
      <g class="drawn-out"><Thread strand={slack} path={curve(buckled(stitches, tail))}/></g>
    }
    if not stitches.is_empty() {
      <Thread strand={:upper} path={thread_path(:upper, fabric, stitches, pulled: pulled)}/>
      <Thread strand={:lower} path={thread_path(:lower, fabric, stitches, pulled: pulled)}/>
    }
    // One leg of the upper thread is drawn again in front, which links the two like a chain.
    for position, stitch in stitches key position {
      depth = stitch.depth else continue
      leg = bight_at(:upper, fabric, position, depth)[1..5]
      <g class="lock"><Thread strand={:upper} path={curve(buckled(stitches, leg))}/></g>
    }
  </g>
}

// Thin cloth is enlarged more than thick, so that a lock can be seen inside it.
pub fn drawn_thickness(fabric: Fabric) -> F64 { 34.0 + F64(fabric.thickness) }

pub fn lock_y(fabric: Fabric, depth: Int) -> F64 {
  inside = depth.clamp(0, underside)
  drawn_thickness(fabric) * (F64(inside) / F64(underside) - 0.5)
    + F64(depth - inside) * scrap.loop_scale
}

fn buckled(stitches: [Stitch], points: [Point]) -> List<Point> {
  points.map(point => Point(point.x, point.y - 7.0 * scrap.pucker_at(stitches, point.x)))
}

fn layer(stitches: [Stitch], top: F64, bottom: F64) -> Text {
  corners =
    scrap.samples.map(x => Point(x, top)) + scrap.samples.reversed().map(x => Point(x, bottom))
  polygon(buckled(stitches, corners))
}

// This is 1 for the thread that goes down into the cloth, and -1 for the one that goes up.
fn direction(strand: Strand) -> F64 {
  if strand == :upper { 1.0 } else { -1.0 }
}

pub fn resting_y(strand: Strand, fabric: Fabric) -> F64 {
  -direction(strand) * (drawn_thickness(fabric) / 2.0 + thread_radius)
}

fn thread_path(
  strand: Strand,
  fabric: Fabric,
  stitches: [Stitch],
  pulled: PullResult? = none,
) -> Text {
  rest = resting_y(strand, fabric)
  var corners: List<Point> = [Point(0.0, rest), Point(scrap.left, rest)]
  var snapped_off = ""
  for position, stitch in stitches {
    x = scrap.hole_x(position)
    if pulled == :snaps and position == damage.snapped_at {
      _ = corners.pop()
      corners.append(damage.curl(Point(x - scrap.pitch + 3.0, rest), 1.0, -direction(strand)))
      snapped_off = "{curve(buckled(stitches, corners))} "
      corners = damage.curl(Point(x - 3.0, rest), -1.0, -direction(strand)).reversed()
    }

    match stitch.depth {
      some(depth) => corners.append(bight_at(strand, fabric, position, depth))
      none => corners.push(Point(x, rest - 4.0 * direction(strand)))
    }
  }

  end = Point(scrap.hole_x(stitches.size) - scrap.pitch / 2.0, rest)
  snapped_off + curve(buckled(stitches, corners + [end, end]))
}

fn bight_at(strand: Strand, fabric: Fabric, position: Int, depth: Int) -> List<Point> {
  bight(strand, fabric, depth, lean: scatter(position))
    .map(corner => corner + Point(scrap.hole_x(position), 0.0))
}

// The corners of a thread's trip from its own face to the lock and back. It makes no trip if the
// lock is on its own side, and hangs in an open loop if it has come out of the far side.
pub fn bight(strand: Strand, fabric: Fabric, depth: Int, lean: F64 = 0.0) -> List<Point> {
  (rest, inward) = (resting_y(strand, fabric), direction(strand))
  reach = max(0.0, (lock_y(fabric, depth) - rest) * inward + hook)
  neck = (reach - 2.5 * hook).clamp(0.0, drawn_thickness(fabric) + 4.0 * thread_radius)
  spread = 5.0 + 0.4 * (reach - neck)
  sway = 0.25 * max(0.0, reach - neck - 2.5 * hook) * lean
  offsets = [
    (-16.0, 0.0), (-2.5, 0.0), (-2.0, neck), (sway - spread, reach),
    (sway + spread, reach), (2.0, neck), (2.5, 0.0), (16.0, 0.0),
  ]
  offsets.map(((across, down)) => Point(across, rest + down * inward))
}
