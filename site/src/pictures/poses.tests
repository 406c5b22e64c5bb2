import ./geometry { curve }
import ./helpers { least, most, points_on }

fn heights(corners: [Point]) -> List<F64> { points_on(curve(corners)).map(point => point.y) }

test "slow motion leaves each thread reaching as far as the cross section draws it" {
  fabric = each(Fabric.all)
  for depth in -110..=265 by 5 {
    last = pose_at(F64(last_beat), fabric, depth)
    (upper, lower) = (section.bight(:upper, fabric, depth), section.bight(:lower, fabric, depth))

    // A path is written in tenths, and a height that's halfway between two can round either way.
    expect most(heights(last.upper)).is_near(most(heights(upper)), 0.11)
    expect least(heights(last.lower)).is_near(least(heights(lower)), 0.11)
  }
}

// The bobbin reaches from 113 to 167 units below the middle of the cloth.
test "the upper thread goes round the bobbin, unless the stitch is skipped" {
  fabric = each(Fabric.all)
  times = List.filled_by(4 * last_beat + 1, step => F64(step) / 4.0)
  expect times.any(time => most(heights(pose_at(time, fabric, 50).upper)) > 167.0)
  expect times.all(time => most(heights(pose_at(time, fabric, none).upper)) < 113.0)
}

// The hook's point is at the needle as it takes the loop, and under the bobbin two beats later.
expect hook_degrees(2.0) == 0.0 and hook_degrees(4.0) == -180.0
