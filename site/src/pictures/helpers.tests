// Reads a drawing back from its SVG paths, without the code that drew them.
import ../rules/stitch { Stitch }
import ./geometry { Point }

// Points along a path, which may use M, L, V, Q, C and Z.
pub fn points_on(path: Str) -> List<Point> {
  var points = List<Point>(), command = "", numbers = List<F64>()
  for word in path.words() {
    number = word.to_float() else {
      command = word
      continue
    }

    numbers.push(number)
    here = points.last() else Point {}
    match (command[..], numbers[..]) {
      ("M" | "L", [x, y]) => points.push(Point(x, y))
      ("V", [y]) => points.append(bezier([here, Point(here.x, y)]))
      ("Q", [a, b, x, y]) => points.append(bezier([here, Point(a, b), Point(x, y)]))
      ("C", [a, b, c, d, x, y]) =>
        points.append(bezier([here, Point(a, b), Point(c, d), Point(x, y)]))
      else => continue
    }

    numbers.clear()
  }

  expect numbers.is_empty()
  points
}

fn bezier(controls: [Point]) -> List<Point> {
  List.filled_by(8, i => along(controls, F64(i + 1) / 8.0))
}

fn along(controls: [Point], share: F64) -> Point {
  if controls.size == 1 { return controls[0] }
  along(controls[..controls.size - 1], share) * (1.0 - share) + along(controls[1..], share) * share
}

pub fn least(numbers: [F64]) -> F64 { numbers.min() else panic("nothing is drawn there") }

pub fn most(numbers: [F64]) -> F64 { numbers.max() else panic("nothing is drawn there") }

// The outline of each layer of cloth, and the path of each thread.
pub data DrawnSection { top_layer: Text, bottom_layer: Text, upper: Text, lower: Text }

// The height at x of a layer's upper edge, which is the first half of its outline.
fn edge_at(outline: [Point], x: F64) -> F64 {
  next = outline.find_where(point => point.x > x) else panic("the cloth ends too soon")
  (a, b) = (outline[next - 1], outline[next])
  a.y + (b.y - a.y) * (x - a.x) / (b.x - a.x)
}

// How far below the top of the cloth a thread is, at each of its points near one hole.
fn depths_near(x: F64, thread: [Point], cloth: [Point]) -> List<F64> {
  thread.filter(point => point.x.is_near(x, 22.0)).map(point => point.y - edge_at(cloth, point.x))
}

pub fn DrawnSection.expect_to_show(self, stitches: [Stitch]) {
  (cloth, upper, lower) = (points_on(@top_layer), points_on(@upper), points_on(@lower))

  // A fold at the first stitch lifts the cloth's end, so flat cloth is found by its middle, at y
  // = 0.
  bottom = points_on(@bottom_layer)
  thickness = bottom[bottom.size - 1].y - cloth[0].y
  for position, stitch in stitches {
    x = 51.0 + 46.0 * F64(position)
    (upper_reach, lower_reach) =
      (most(depths_near(x, upper, cloth)), least(depths_near(x, lower, cloth)))

    // The cloth rises by 7 units for each step of pucker.
    expect (-thickness / 2.0 - edge_at(cloth, x)).is_near(7.0 * F64(stitch.pucker), 0.5)

    depth = stitch.depth else {
      // In a skipped stitch, neither thread enters the cloth.
      expect upper_reach < 0.0 and lower_reach > thickness
      continue
    }

    lock = if depth < 0 {
      0.3 * F64(depth)
    } else if depth > 100 {
      thickness + 0.3 * F64(depth - 100)
    } else {
      thickness * F64(depth) / 100.0
    }

    // Each thread goes 5 units past the lock, unless it's lying 3 units off its own face. A thread
    // cuts the corner of a fold, so it's drawn less exactly on one or beside one.
    nearby = stitches[max(position - 1, 0)..min(position + 2, stitches.size)]
    leeway = if nearby.any(other => other.pucker > 0) { 4.0 } else { 0.2 }
    expect upper_reach.is_near(max(lock + 5.0, -3.0), leeway)
    expect lower_reach.is_near(min(lock - 5.0, thickness + 3.0), leeway)

    // A stitch that's called sound is drawn with neither thread coming out of the far face.
    if stitch.is_sound() { expect upper_reach < thickness and lower_reach > 0.0 }
  }
}
