import ./helpers { Setup }
import ./job { machine_for }

// Takes each step that the card gives, until it closes, and returns them.
fn mend(cause: Fault, edit machine: Machine) -> List<Step> {
  var steps = List<Step>(), open: Repair? = Repair(cause, machine)
  while open is some(repair) {
    step = repair.step(machine) else panic("the card is open, and has nothing to say")
    expect machine.apply(step) is none and steps.size < 16
    steps.push(step)
    open = repair.following(machine)
  }

  steps
}

fn steps_for(cause: Fault, start: Machine) -> List<Step> {
  var machine = start
  mend(cause, edit machine)
}

const from_the_discs: List<Step> = [
  :lead(:discs), :lead(:check_spring), :lead(:take_up), :lead(:bar_guide), :lead(:eye),
  :move_foot(:lowered),
]

const into_the_discs: List<Step> = [:pull_out_of(:discs), :move_foot(:raised)] + from_the_discs

test "the needle, the stitch and the dial don't wait for each other" {
  machine = Machine.ready(:jersey, :jeans, 9).after([:set_length(2), :turn_needle, :lead(:eye)])
  expect steps_for(:tension_high, machine) == [:turn_dial(3)]
  expect steps_for(:stitch_too_short, machine) == [:set_length(5)]
  expect steps_for(:needs_zigzag, machine) == [:choose_pattern(:zigzag)]
  expect steps_for(:needs_ballpoint, machine) == [:fit_needle(:ballpoint), :lead(:eye)]
  expect steps_for(:needle_backward, machine) == [:turn_needle, :lead(:eye)]
}

test "the needle and the stitch leave the threading's faults and a raised foot alone" {
  machine = machine_for(:jam).after([:set_length(8), :move_foot(:raised), :thread_bobbin(:loose)])
  expect steps_for(:needle_blunt, machine) == [:fit_needle(:universal), :lead(:eye)]
  expect steps_for(:stitch_too_long, machine) == [:set_length(5)]
}

test "a repair that takes the thread through the discs ends with the foot down" {
  expect steps_for(:missed_discs, machine_for(:attic)) == into_the_discs

  // She turns to the needle partway through that.
  for done in [1, 3] {
    partway = machine_for(:attic).after(into_the_discs[..done])
    expect steps_for(:needle_backward, partway) == [:turn_needle] + into_the_discs[done..]
  }
}

test "the dial waits for the upper thread, the foot and the bobbin" {
  expect steps_for(:tension_high, machine_for(:attic)) == into_the_discs + [:turn_dial(4)]

  jeans = machine_for(:jeans)
  expect steps_for(:tension_low, jeans.after([:slip(:bar_guide), :thread_bobbin(:loose)])) == [
    :pull_out_of(:bar_guide), :lead(:bar_guide), :lead(:eye), :thread_bobbin(:under_spring),
    :turn_dial(6),
  ]
  expect steps_for(:tension_low, jeans.after([:fit_needle(:jeans)])) == [:lead(:eye), :turn_dial(6)]
  expect steps_for(:tension_low, jeans.after([:move_foot(:raised)]))
    == [:move_foot(:lowered), :turn_dial(6)]
}

test "the bobbin waits only while the machine would loop underneath" {
  (coat, bobbin) = (machine_for(:coat), Step.thread_bobbin(:under_spring))
  expect steps_for(:loose_bobbin, coat.after([:slip(:bar_guide)])) == [bobbin]
  expect steps_for(:loose_bobbin, coat.after([:pull_out_of(:eye)])) == [bobbin, :lead(:eye)]
  expect steps_for(:loose_bobbin, coat.after([:move_foot(:raised)]))
    == [:move_foot(:lowered), bobbin]
  expect steps_for(:loose_bobbin, coat.rethreaded(:lowered)) == into_the_discs + [bobbin]
}

test "a raised foot stays up until the thread is in the discs" {
  machine = machine_for(:free_play).after([:move_foot(:raised)])
  expect steps_for(:foot_raised, machine) == [:move_foot(:lowered)]
  expect steps_for(:foot_raised, machine.after([:pull_out_of(:discs)]))
    == [:lead(:discs), :move_foot(:lowered)] + from_the_discs[1..5]
}

test "out of any muddle, a repair mends its cause, leaves it able to sew, and adds no fault" (
  setup: Setup,
  meddling: List<Step>,
) {
  start = setup.machine().after(meddling)
  for cause in Fault.all.filter(it => it.affects(start)) {
    var machine = copy start
    _ = mend(cause, edit machine)
    expect not cause.affects(machine) and machine.can_sew()
    expect Fault.all.all(it => it.affects(start) or not it.affects(machine))
  }
}
