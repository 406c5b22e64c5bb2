// Where the upper thread goes in the picture of the machine.
import ../rules/threading { Guide, Threading }
import ./geometry { Point }

pub const width = 680.0
pub const height = 366.0

const catch_radius = 26.0
const spool = Point(503.0, 36.0)

pub table place_of(guide: Guide) -> Point {
  :top_guide    => Point(266.0, 44.0)
  :discs        => Point(222.0, 122.0)
  :check_spring => Point(202.0, 200.0)
  :take_up      => Point(160.0, 88.0)
  :bar_guide    => Point(154.0, 250.0)
  :eye          => Point(150.0, 292.0)
}

// The thread from the spool to the last guide that it has visited.
pub fn thread_path(threading: Threading) -> Text {
  visited = Guide.all.filter(guide => threading.has_visited(guide))
  "M {spool.svg()} {visited.map(guide => leg(guide, threading)).join(" ")}"
}

fn leg(guide: Guide, threading: Threading) -> Text {
  match guide {
    :top_guide => "L 266 44"
    :discs if threading.is_in_discs => "Q 222 46 222 84 V 144"
    :discs => "Q 224 48 236 90 C 256 112 252 134 224 150"
    :check_spring => "L 215 198 C 212 214 192 214 189 198"
    :take_up if threading.is_held_by(guide) => "L 165 92 Q 160 80 156 92"
    :take_up => "C 180 170 196 128 164 138 Q 134 150 150 196"
    :bar_guide if threading.is_held_by(guide) => "L 156 250"
    :bar_guide => "Q 156 214 176 232 Q 198 252 172 274"
    :eye => "L 151 292 C 130 312 96 290 52 300"
  }
}

// Each guide's number sits beside it, clear of the thread.
pub table badge_offset(guide: Guide) -> Point {
  :top_guide    => Point(-18.0, -20.0)
  :discs        => Point(44.0, 0.0)
  :check_spring => Point(30.0, 2.0)
  :take_up      => Point(26.0, 0.0)
  :bar_guide    => Point(48.0, 0.0)
  :eye          => Point(46.0, -4.0)
}

// The guide that's nearest to a point, if it's near enough to catch the thread.
pub fn guide_at(point: Point) -> Guide? {
  Guide.all
    .filter(guide => place_of(guide).distance_to(point) <= catch_radius)
    .min_by(guide => place_of(guide).distance_to(point).to_int_clamped())
}

// Where the thread's loose end hangs while nobody holds it, which is well clear of the numbers.
pub fn resting_end(threading: Threading) -> Point {
  last = Guide.all.last_where(guide => threading.has_visited(guide)) else return Point(430.0, 36.0)
  place_of(last) + match last {
    :top_guide => Point(-62.0, -4.0)
    :discs => Point(-40.0, 34.0)
    :check_spring => Point(-28.0, -40.0)
    :take_up => Point(-4.0, 66.0)
    :bar_guide | :eye => Point(-66.0, 16.0)
  }
}
