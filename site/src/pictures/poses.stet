// Where the needle, the hook and the threads are while one stitch is made. The origin is where the
// needle passes through the middle of the cloth.
import ../rules/fabric { Fabric }
import ./geometry { Point }
import ./materials { Strand }
import ./scrap
import ./section

// Time runs from 0 to here, and there's a pose for each whole number.
pub const last_beat = 7

const raised_eye = -78.0

// Each thread has the same number of corners in every pose, so that one pose can blend into the
// next.
pub data Pose { eye_y: F64, upper: List<Point>, lower: List<Point> }

pub fn pose_at(time: F64, fabric: Fabric, depth: Int?) -> Pose {
  poses = if depth is some(lock) { locking(fabric, lock) } else { skipping(fabric) }
  beat = time.floor().to_int_clamped(0, last_beat - 1)
  (from, to, share) = (poses[beat], poses[beat + 1], time - F64(beat))
  Pose {
    eye_y: from.eye_y + (to.eye_y - from.eye_y) * share,
    upper: blend(from.upper, to.upper, share),
    lower: blend(from.lower, to.lower, share),
  }
}

// The hook's point passes the needle on beat 2, and makes a quarter turn on each beat.
pub fn hook_degrees(time: F64) -> F64 { 90.0 * (2.0 - time) }

fn blend(from: [Point], to: [Point], share: F64) -> List<Point> {
  List.filled_by(from.size, i => from[i].toward(to[i], share))
}

fn locking(fabric: Fabric, depth: Int) -> List<Pose> {
  [
    needle_up(fabric),
    needle_down(fabric, 92.0),
    with_loop(fabric, 84.0, [(-26.0, 64.0), (-26.0, 94.0), (0.0, 88.0), (5.0, 84.0)]),
    with_loop(fabric, 40.0, [(-70.0, 116.0), (-68.0, 152.0), (-44.0, 146.0), (-24.0, 104.0)]),
    with_loop(fabric, -20.0, [(-66.0, 120.0), (-36.0, 202.0), (18.0, 206.0), (10.0, 120.0)]),
    with_loop(fabric, -62.0, [(-62.0, 130.0), (-30.0, 196.0), (52.0, 192.0), (68.0, 126.0)]),
    with_loop(fabric, raised_eye, [(-24.0, 70.0), (-20.0, 108.0), (26.0, 108.0), (28.0, 70.0)]),
    pose(fabric, raised_eye, settled(:upper, fabric, depth), settled(:lower, fabric, depth)),
  ]
}

fn skipping(fabric: Fabric) -> List<Pose> {
  up = needle_up(fabric)
  [up] + [92.0, 84.0, 40.0].map(eye_y => needle_down(fabric, eye_y)) + [up, up, up, up]
}

// Joins the corners of each thread that move to the ends that don't.
fn pose(fabric: Fabric, eye_y: F64, upper: [Point], lower: [Point]) -> Pose {
  (top, bottom) = (start_of(:upper, fabric), start_of(:lower, fabric))
  bobbin = Point(6.0, 122.0)
  Pose {
    eye_y,
    upper: [top, top] + upper + [Point(0.0, raised_eye), Point(6.0, -90.0), Point(8.0, -200.0)],
    lower: [bottom, bottom] + lower + [bobbin, bobbin],
  }
}

fn start_of(strand: Strand, fabric: Fabric) -> Point {
  Point(-scrap.pitch / 2.0, section.resting_y(strand, fabric))
}

fn unlifted(fabric: Fabric) -> List<Point> {
  List.filled_by(6, i => Point(2.0 * F64(i) - 8.0, section.resting_y(:lower, fabric)))
}

fn needle_up(fabric: Fabric) -> Pose {
  eye = Point(0.0, raised_eye)
  straight = List.filled_by(8, i => start_of(:upper, fabric).toward(eye, min(1.0, F64(i) / 3.0)))
  pose(fabric, raised_eye, straight, unlifted(fabric))
}

fn needle_down(fabric: Fabric, eye_y: F64) -> Pose {
  with_loop(fabric, eye_y, [(-5.0, eye_y - 4.0), (-5.0, eye_y), (5.0, eye_y), (5.0, eye_y - 4.0)])
}

// The upper thread goes down through the cloth, round these four corners, and back up.
fn with_loop(fabric: Fabric, eye_y: F64, corners: [(F64, F64)]) -> Pose {
  (top, neck) = (section.resting_y(:upper, fabric), section.resting_y(:lower, fabric) + 14.0)
  path = [(-4.0, top), (-4.0, neck)] + corners + [(4.0, neck), (4.0, top)]
  pose(fabric, eye_y, path.map(((x, y)) => Point(x, y)), unlifted(fabric))
}

// The thread ends up just as the cross section draws it.
fn settled(strand: Strand, fabric: Fabric, depth: Int) -> List<Point> {
  var corners = section.bight(strand, fabric, depth)[1..7].list()
  if strand == :upper {
    corners.insert(4, corners[3].toward(corners[4], 0.8))
    corners.insert(2, corners[2].toward(corners[1], 0.8))
  }

  corners
}

test "every moment of any stitch has a pose" (fabric: Fabric, depth: i16?) {
  for step in 0..=2 * last_beat {
    drawn = pose_at(F64(step) / 2.0, fabric, depth.map(it => Int(it)))
    expect drawn.upper.size == 13 and drawn.lower.size == 10
  }
}
