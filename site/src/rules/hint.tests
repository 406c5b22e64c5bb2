import ./helpers { Setup }
import ./job { machine_for }
import ./seam { Seam }

// Takes each step that's suggested, and returns them.
fn follow_hints(edit machine: Machine, wanted: Fabric) -> List<Step> {
  var steps = List<Step>()
  while hint_for(machine, wanted) is some(hint) {
    expect machine.apply(hint.step) is none
    steps.push(hint.step)
    expect steps.size <= 16
  }

  steps
}

test "with the dial turned right up in vain, the hints rethread first and turn it down last" {
  var machine = Machine.ready(:cotton, :universal, 9).rethreaded(:lowered)
  expect follow_hints(edit machine, :cotton) == [
    :pull_out_of(:discs), :move_foot(:raised), :lead(:discs), :lead(:check_spring), :lead(:take_up),
    :lead(:bar_guide), :lead(:eye), :move_foot(:lowered), :turn_dial(4),
  ]
}

test "the hints lead from a bare machine to a sound seam" (fabric: Fabric) {
  var machine = Machine.bare(fabric)
  _ = follow_hints(edit machine, fabric)
  expect machine.can_sew() and Seam { machine }.standing() == :good
}

test "the hints lead out of any muddle to a sound seam" (setup: Setup, meddling: List<Step>) {
  var machine = setup.machine().after(meddling)
  scrap = machine.fabric
  _ = follow_hints(edit machine, scrap)
  expect machine.can_sew() and Seam { machine }.standing() == :good
}

test "the scrap comes after the threading, the foot and the bobbin, and before the needle and the dial" {
  var machine = Machine.ready(:denim, :fine, 6)
    .after([:turn_needle, :move_foot(:raised), :thread_bobbin(:loose)])
  expect follow_hints(edit machine, :voile) == [
    :lead(:eye), :move_foot(:lowered), :thread_bobbin(:under_spring), :take_scrap(:voile),
    :turn_needle, :lead(:eye), :turn_dial(2),
  ]
}

test "straight or zigzag comes after the needle, then the length, and then the dial" {
  var machine = Machine.ready(:jersey, :jeans, 9).after([:set_length(2)])
  expect follow_hints(edit machine, :jersey) == [
    :fit_needle(:ballpoint), :lead(:eye), :choose_pattern(:zigzag), :set_length(5), :turn_dial(3),
  ]
}

test "a missing needle comes before the scrap, and suits the fabric that's wanted" {
  expect hint_for(Machine.bare(:denim), :tweed)
    == Hint { topic: :fault(:no_needle), step: :fit_needle(:universal) }
}

test "doing what the hints say, and sewing, finishes any job on any scrap" (
  seed: u64,
  meddling: List<Step>,
) {
  for chosen in Job.all.filter(it => it.has_goal()) {
    for scrap in Fabric.all {
      var work = Session(machine_for(chosen, seed: seed))
      for step in meddling + [:take_scrap(scrap)] { _ = work.adjust(step) }
      for _ in 0..20 {
        hint = hint_for(work.machine, wanted_fabric(chosen, work)) else break
        expect work.adjust(hint.step) is none
      }

      expect work.sew() and work.is_done()
    }
  }
}
