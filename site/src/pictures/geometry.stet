// Points, and the SVG paths that are made from them. As in SVG, y points down.

pub data Point { x: F64 = 0.0, y: F64 = 0.0 }
pub Point is vector

pub fn Point.new(x: F64, y: F64) -> Point { Point { x, y } }

pub fn Point.toward(self, other: Point, share: F64) -> Point { self + (other - self) * share }

pub fn Point.distance_to(self, other: Point) -> F64 { (@x - other.x).hypot(@y - other.y) }

pub fn Point.svg(self) -> Text { "{@x.round_to(1)} {@y.round_to(1)}" }

pub fn polygon(corners: [Point]) -> Text { "M {corners.map(point => point.svg()).join(" L ")} Z" }

// A smooth curve that rounds off each corner. It runs from the middle of the first side to the
// middle of the last, so a slice of the corners gives a piece of the very same curve. To make it
// reach an end, give that point twice.
pub fn curve(corners: [Point]) -> Text {
  require corners.size >= 2

  var path = "M {corners[0].toward(corners[1], 0.5).svg()}"
  for i in 1..corners.size - 1 {
    path += " Q {corners[i].svg()} {corners[i].toward(corners[i + 1], 0.5).svg()}"
  }

  path
}

// A number from -1 to 1 that looks random, and is the same each time that a picture is drawn.
pub fn scatter(seed: Int) -> F64 { (F64(seed) * 2.4 + 0.9).sin() }

expect curve([Point(0.0, 0.0), Point(10.0, 0.0), Point(10.0, 5.0)]) == "M 5 0 Q 10 0 10 2.5"
