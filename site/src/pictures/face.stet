// One face of a scrap, drawn around a seam that runs along y = 0.
import ../rules/fabric { Fabric }
import ../rules/pull { PullResult }
import ../rules/setting { Pattern }
import ../rules/stitch { Flaw, Stitch }
import ./damage
import ./geometry { Point, curve, polygon, scatter }
import ./materials { Cloth, Strand, Thread }
import ./scrap

// Each face has a thread of its own. The other thread shows there only as a knot or a loop.
pub table Side | strand: Strand | knot: Flaw  | loop_here: Flaw | loop_behind: Flaw {
  top          | :upper         | :knot_above | :loop_above     | :loop_below
  underside    | :lower         | :knot_below | :loop_below     | :loop_above
}

const half_height = 42.0

// A zigzag's needle goes in this far to each side of the seam in turn.
const swing = 15.0

fn hole_at(position: Int, pattern: Pattern) -> Point {
  across = if pattern == :straight { 0.0 } else if position % 2 == 0 { -swing } else { swing }
  Point(scrap.hole_x(position), across)
}

pub view Face(
  side: Side,
  fabric: Fabric,
  pattern: Pattern,
  stitches: [Stitch],
  pulled: PullResult?,
) {
  <g class="face-{side.name}">
    <Cloth fabric={fabric} outline={pinked_outline(stitches)}/>
    for i, outline in damage.partings(pulled, stitches, 15.0) key i {
      <path class="parting" d={polygon(outline)}/>
    }
    if pulled == :tears { <path class="tear" d={polygon(damage.tear_on_face())}/> }
    for position, stitch in stitches key position {
      <g transform="translate({scrap.hole_x(position)} 0)">
        if stitch.shows(:pucker) { <Fold strength={stitch.pucker} seed={position}/> }
        <ellipse
          class="hole"
          class.skipped={stitch.shows(:skipped)}
          cy={hole_at(position, pattern).y}
          rx="3"
          ry="3.5"
        />
      </g>
    }
    <g class="spans">
      for i, span in spans(side, pattern, stitches, pulled) key i {
        <Thread strand={side.strand} path={span}/>
      }
    </g>
    if pulled == :pulls_out and side.strand == damage.slack_strand(stitches) {
      outward = if pattern == :zigzag { 0.65 } else { -1.0 }
      tail = damage.drawn_out(hole_at(stitches.size - 1, pattern).y, outward)
      <g class="drawn-out"><Thread strand={side.strand} path={curve(tail)}/></g>
    }
    for position, stitch in stitches key position {
      hole = hole_at(position, pattern)
      <g transform="translate({hole.svg()})">
        if stitch.shows(side.knot) {
          <g class="knot">
            <Thread strand={side.strand.other()} path="M -1.5 -5 Q -5 5 0 5 Q 5 5 1.5 -5 Z"/>
          </g>
        }
        if stitch.shows(side.loop_here) {
          <g class="loop" transform="rotate({loop_angle(position, hole)})">
            <Thread strand={side.strand.other()} path={loop_path(stitch.overhang(), position)}/>
          </g>
        }
      </g>
    }
  </g>
}

// A fold is a ridge across the seam, which is lit on one side and shaded on the other.
view Fold(strength: Int, seed: Int) {
  reach = 33 - strength
  bulge = 10 + 6 * strength

  <g class="fold" transform="rotate({(9.0 * scatter(seed)).round()})">
    <path class="fold-lit" d="M 0 -{reach} Q -{bulge} 0 0 {reach} Z"/>
    <path class="fold-shade" d="M 0 -{reach} Q {bulge} 0 0 {reach} Z"/>
    <path
      class="fold-shade"
      d="M -24 -24 Q -10 0 -24 24 Q -17 0 -24 -24 M 24 -24 Q 10 0 24 24 Q 17 0 24 -24"
    />
  </g>
}

// The long edges are cut with pinking shears, and are drawn in wherever the seam puckers.
fn pinked_outline(stitches: [Stitch]) -> Text {
  var edge = List<Point>()
  for i, x in scrap.samples {
    edge.push(Point(x, half_height - F64(i % 2) * 5.0 - 2.5 * scrap.pucker_at(stitches, x)))
  }

  polygon(edge + edge.reversed().map(point => Point(point.x, -point.y)))
}

// The face's own thread runs from each lock to the next, and so floats past a skipped stitch.
fn spans(side: Side, pattern: Pattern, stitches: [Stitch], pulled: PullResult?) -> List<Text> {
  var paths = List<Text>(), from = Point(scrap.left - 14.0, 0.0)
  for position, stitch in stitches {
    if stitch.shows(:skipped) { continue }
    to = hole_at(position, pattern)
    bow = if to.x - from.x > 1.5 * scrap.pitch {
      -22.0
    } else if stitch.shows(side.loop_behind) {
      11.0 * scatter(position)
    } else {
      0.0
    }

    // A thread dips into each hole, unless the lock is on its own side and it lies there straight.
    dip = if stitch.shows(side.knot) or stitch.shows(side.loop_here) {
      Point {}
    } else {
      Point(4.0, 1.0 + 4.0 * (to.y - from.y) / (to.x - from.x))
    }

    middle = from.toward(to, 0.5) + Point(0.0, bow)
    if pulled == :snaps and position == damage.snapped_at {
      before = [from] + damage.curl(from, 1.0, -1.0)
      after = damage.curl(to, -1.0, 1.0).reversed() + [to]
      paths.push("{curve(before)} {curve(after)}")
    } else {
      paths.push("M {(from + dip).svg()} Q {middle.svg()} {(to - dip).svg()}")
    }

    from = to
  }

  paths
}

// Loops flop to either side of the seam. A zigzag's flop inward, which keeps them on the scrap.
fn loop_angle(position: Int, hole: Point) -> F64 {
  flops_up = if hole.y == 0.0 { scatter(position) < 0.0 } else { hole.y > 0.0 }
  (55.0 * scatter(position * 3)).round() + if flops_up { 180.0 } else { 0.0 }
}

// A long loop twists over itself, as a slack thread does.
fn loop_path(overhang: Int, seed: Int) -> Text {
  length = min(12.0 + F64(overhang) * scrap.loop_scale, 46.0)
  twist = if overhang > 70 { 0.3 } else { -0.1 }
  lean = 0.25 * scatter(seed * 5)
  shape = [
    Point {}, Point {}, Point(twist, 0.25), Point(lean - 0.5, 0.65), Point(lean - 0.25, 1.0),
    Point(lean + 0.35, 1.0), Point(lean + 0.45, 0.55), Point(-twist, 0.25), Point {}, Point {},
  ]
  geometry.curve(shape.map(point => point * length))
}
