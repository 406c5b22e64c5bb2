import ./helpers { Setup }
import ./seam { Seam }
import ./fabric { Fabric }

// Takes each step that's suggested, and returns them.
fn follow_hints(edit machine: Machine) -> List<Step> {
  var steps = List<Step>()
  while hint_for(machine) is some(hint) {
    expect machine.apply(hint.step) is none
    steps.push(hint.step)
    expect steps.size <= 14
  }

  steps
}

test "with the dial turned right up in vain, the hints rethread first and turn it down last" {
  var machine = Machine.ready(:cotton, :universal, 9).rethreaded(:lowered)
  expect follow_hints(edit machine) == [
    :pull_out_of(:discs), :move_foot(:raised), :lead(:discs), :lead(:check_spring), :lead(:take_up),
    :lead(:bar_guide), :lead(:eye), :move_foot(:lowered), :turn_dial(4),
  ]
}

test "the hints lead from a bare machine to a sound seam" (fabric: Fabric) {
  var machine = Machine.bare(fabric)
  _ = follow_hints(edit machine)
  expect machine.can_sew() and Seam { machine }.is_sound()
}

test "the hints lead out of any muddle to a sound seam" (setup: Setup, meddling: List<Step>) {
  var machine = setup.machine().after(meddling)
  _ = follow_hints(edit machine)
  expect machine.can_sew() and Seam { machine }.is_sound()
}
