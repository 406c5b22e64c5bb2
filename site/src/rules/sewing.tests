import ./machine { Step }
import ./stitch { Flaw }

fn positions_with(flaw: Flaw, machine: Machine) -> List<Int> {
  var found = List<Int>()
  for position in 0..stitch_count {
    if stitch_at(machine, position).shows(flaw) { found.push(position) }
  }

  found
}

// The sixth stitch is the one that the weave doesn't disturb.
fn depth_on(fabric: Fabric, dial: Int) -> Int? {
  stitch_at(Machine.ready(fabric, :universal, dial), 5).depth
}

test "each notch of the dial moves the lock, and moves it less in thick cloth" {
  expect [0, 2, 3, 4, 5, 6, 9].map(dial => depth_on(:cotton, dial)) == [150, 100, 75, 50, 25, 0, -8]
  expect [4, 5, 6].map(dial => depth_on(:tweed, dial)) == [64, 50, 36]
}

test "a thread that nothing pulls on loops underneath, at any setting of the dial" {
  good = Machine.ready(:cotton, :universal, each(0..10))
  for machine in [
    good.rethreaded(:lowered),
    good.after([:slip(:take_up)]),
    good.after([:move_foot(:raised)]),
  ] {
    expect positions_with(:loop_below, machine).size == stitch_count
    expect positions_with(:pucker, machine).is_empty()
  }
}

test "a loose bobbin thread loops on top" {
  machine = Machine.ready(:cotton, :universal, each(0..10)).after([:thread_bobbin(:loose)])
  expect positions_with(:loop_above, machine).size == stitch_count
}

test "the tension that suits denim puckers voile" {
  expect positions_with(:pucker, Machine.ready(:denim, :jeans, 6)).is_empty()
  expect positions_with(:pucker, Machine.ready(:voile, :fine, 6)) == [1, 3, 5, 7, 9, 11, 13]
}

test "a thick needle puckers fine cloth, even at the right tension" {
  expect positions_with(:pucker, Machine.ready(:voile, :universal, 2)) == [2, 6, 10]
}

test "too long a stitch puckers voile, and only while both threads are gripped" {
  long = Machine.ready(:voile, :fine, 2).after([:set_length(each(6, 7, 8))])
  expect positions_with(:pucker, long) == [0, 4, 8, 12]
  for step in [
    Step.set_length(5), :move_foot(:raised), :slip(:take_up), :thread_bobbin(:loose),
    :take_scrap(:cotton),
  ] {
    expect positions_with(:pucker, long.after([step])).is_empty()
  }
}

test "jersey skips unless the needle is a ballpoint" {
  expect positions_with(:skipped, Machine.ready(:jersey, :universal, 3)) == [2, 6, 7, 12]
  expect positions_with(:skipped, Machine.ready(:jersey, :ballpoint, 3)).is_empty()
}

test "a backward needle skips most of the seam" {
  machine = Machine.ready(:cotton, :universal, 4).after([:turn_needle, :lead(:eye)])
  expect positions_with(:skipped, machine).size == 10
}
