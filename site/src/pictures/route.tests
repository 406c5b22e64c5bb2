import ../rules/helpers as machines { Setup }
import ./helpers { points_on }

test "the thread is drawn through just the guides that hold it, in their order" (
  setup: Setup,
  pulled_out_of: Guide?,
) {
  var threading = setup.machine().threading
  if pulled_out_of is some(guide) { threading.pull_out_of(guide) }
  points = points_on(thread_path(threading))
  var reached = List<Int>()
  for guide in Guide.all {
    // The thread goes round the check spring, whose middle is about 10 units from it.
    passing = points.find_where(point => point.distance_to(place_of(guide)) < 12.0)
    is_held = if guide == :discs { threading.is_in_discs } else { threading.is_held_by(guide) }
    expect (passing is not none) == is_held
    if passing is some(index) { reached.push(index) }
  }

  expect reached == reached.sorted()
}

expect Guide.all.all(guide => guide_at(place_of(guide)) == guide)
expect guide_at(spool) is none
