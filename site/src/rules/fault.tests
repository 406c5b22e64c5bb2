import ./helpers { Setup, machine_with }

test "each mishap is known by its own name, and by no other" {
  fault = each(Fault.all)
  expected: List<Fault> = if fault == :no_needle { [:no_needle, :unthreaded] } else { [fault] }
  expect faults_of(machine_with(fault)) == expected
}

test "a machine's faults follow from what was done to it, whatever else was" (setup: Setup) {
  faults = faults_of(setup.machine())
  expect faults.has(:missed_discs) == (setup.foot_for_threading == :lowered)
  expect faults.has(:off_take_up) == (setup.slipped == :take_up)
  expect faults.has(:off_bar_guide) == (setup.slipped == :bar_guide)
  expect faults.has(:loose_bobbin) == (setup.bobbin == :loose)
  expect faults.has(:foot_raised) == (setup.foot == :raised)
  expect faults.has(:needle_backward) == setup.needle.is_backward
  expect faults.has(:needle_blunt) == setup.needle.is_blunt
  expect not faults.has(:no_needle) and not faults.has(:unthreaded)
}

fn needle_faults(cloth: Fabric) -> List<List<Fault>> {
  [NeedleKind.fine, :universal, :ballpoint, :jeans].map(
    kind => faults_of(Machine.ready(cloth, kind, cloth.best_dial())
      .after([:choose_pattern(cloth.best_pattern())]))
  )
}

test "each needle has the faults that the chart gives it on each fabric" {
  expect needle_faults(:voile)
    == [[], [:needle_too_thick], [:needle_too_thick], [:needle_too_thick]]
  expect needle_faults(:jersey)
    == [[:needs_ballpoint], [:needs_ballpoint], [], [:needle_too_thick, :needs_ballpoint]]
  expect needle_faults(:cotton) == [[], [], [], [:needle_too_thick]]
  expect needle_faults(:tweed) == [[:needle_too_fine], [], [], []]
  expect needle_faults(:denim) == [[:needle_too_fine], [:needle_too_fine], [:needle_too_fine], []]
}

// What's wrong with each length, from 1 mm to 4 by halves.
fn length_faults(cloth: Fabric) -> Text {
  List
    .filled_by(7, i => {
      faults = faults_of(Machine.bare(cloth).after([:set_length(i + 2)]))
      if faults.has(:stitch_too_short) {
        "short"
      } else if faults.has(:stitch_too_long) {
        "long"
      } else {
        "ok"
      }
    })
    .join(" ")
}

test length_faults {
  :voile  => "short ok ok ok long long long"
  :jersey => "short short ok ok ok long long"
  :cotton => "short short ok ok ok long long"
  :tweed  => "short short short ok ok ok long"
  :denim  => "short short short ok ok ok long"
}
