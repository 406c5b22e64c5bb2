// Chooses what to suggest next.
import ./fault { Fault }
import ./machine { Machine, Step }
import ./seam { Seam }
import ./threading { Guide }

// The fault to deal with first, and the next step toward mending it.
pub data Hint { fault: Fault, step: Step }

spec fn is_threaded_properly(machine: Machine) -> Bool {
  (every guide: Guide { machine.threading.is_held_by(guide) })
    and machine.threading.is_in_discs
    and machine.bobbin == :under_spring
}

pub fn hint_for(machine: Machine) -> Hint? {
  // There's a hint whenever something is wrong, and it's about something that is wrong.
  claim (result is none) == every fault: Fault { not fault.affects(machine) }
  claim if result is some(hint) { hint.fault.affects(machine) }

  // While there's a threading error, the hint is about a thread, or the needle that it lacks.
  claim if not is_threaded_properly(machine) {
    result is some(hint)
      and (hint.fault.part == :upper_threading or hint.fault is :loose_bobbin | :no_needle)
  }

  // So a change of tension is suggested only after that, and always to a setting that suits.
  claim if result is some(hint) and hint.step is :turn_dial(dial) {
    is_threaded_properly(machine) and machine.fabric.min_dial <= dial <= machine.fabric.max_dial
  }

  // A hint never leads someone into the mistake of threading closed discs.
  claim if result is some(hint) and hint.step == :lead(:discs) { machine.foot == :raised }

  fault = try Fault.all.first_where(fault => fault.affects(machine))
  Hint { fault, step: next_step(fault, machine) }
}

fn next_step(fault: Fault, machine: Machine) -> Step {
  match fault {
    :missed_discs => :pull_out_of(:discs)
    :off_take_up => :pull_out_of(:take_up)
    :off_bar_guide => :pull_out_of(:bar_guide)
    :unthreaded => next_threading_step(machine)
    :loose_bobbin => :thread_bobbin(:under_spring)
    :foot_raised => :move_foot(:lowered)
    :needle_backward => :turn_needle
    :no_needle | :needle_too_fine | :needle_too_thick | :needs_ballpoint | :needle_blunt =>
      :fit_needle(machine.fabric.best_needle())
    :tension_low | :tension_high => :turn_dial(machine.fabric.best_dial())
  }
}

fn next_threading_step(machine: Machine) -> Step {
  if machine.foot == :lowered and not machine.threading.has_visited(:discs) {
    return :move_foot(:raised)
  }

  :lead(machine.threading.next_guide() else panic("the machine is already threaded"))
}

// The hint and the debrief tell the same story, but for one case. A raised foot leaves nothing
// pulling on the bobbin thread, so a loose one makes no mark for the debrief to explain.
pub proof fn the_debrief_names_the_hinted_fault(seam: Seam, hint: Hint) {
  require seam.machine.can_sew() and hint_for(seam.machine) == hint
  claim seam.is_marked_by(hint.fault)
    == not (hint.fault == :loose_bobbin and seam.machine.foot == :raised)
}
