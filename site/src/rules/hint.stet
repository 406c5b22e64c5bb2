// Chooses what to suggest next.
import ./fault { Fault, Part }
import ./machine { Machine, Step }
import ./seam { Seam }
import ./sewing { Position, stitch_at }
import ./threading { Guide, guide_count }

// The fault to deal with first, and the next step toward mending it.
pub data Hint { fault: Fault, step: Step }

spec fn is_threaded_properly(machine: Machine) -> Bool {
  (every guide: Guide { machine.threading.is_held_by(guide) })
    and machine.threading.is_in_discs
    and machine.bobbin == :under_spring
}

pub fn hint_for(machine: Machine) -> Hint? {
  claim never panics

  // There's a hint whenever something is wrong, and it's about something that is wrong.
  claim (result is none) == every fault: Fault { not fault.affects(machine) }
  claim if result is some(hint) { hint.fault.affects(machine) }

  // While there's a threading error, the hint is about a thread, or the needle that it lacks.
  claim if not Part.upper_threading.is_right_on(machine) {
    result is some(hint) and (hint.fault.part == :upper_threading or hint.fault == :no_needle)
  }

  // A loose bobbin thread comes next, but it can't show in a seam until the foot is down.
  claim if Part.upper_threading.is_right_on(machine) and machine.bobbin == :loose {
    result is some(hint)
      and hint.fault.part == if machine.foot == :raised { :foot } else { :bobbin }
  }

  // So a change of tension is suggested only after that, and always to a setting that suits.
  claim if result is some(hint) and hint.step is :turn_dial(dial) {
    is_threaded_properly(machine) and machine.fabric.min_dial <= dial <= machine.fabric.max_dial
  }

  // The bobbin waits for the upper thread, and the dial waits for everything.
  claim if result is some(hint) and hint.fault.part == :bobbin {
    Part.upper_threading.is_right_on(machine)
  }

  claim if result is some(hint) and (hint.fault.part == :dial or hint.step is :turn_dial(_)) {
    every part: Part { part.is_right_on(machine) == (part != :dial) }
  }

  // A hint never leads someone into the mistake of threading closed discs.
  claim if result is some(hint) and hint.step == :lead(:discs) { machine.foot == :raised }

  fault = try Fault.all.first_where(fault => fault.affects(machine))
  Hint { fault, step: next_step(fault, machine) }
}

fn next_step(fault: Fault, machine: Machine) -> Step {
  match fault {
    :missed_discs => :pull_out_of(:discs)
    :off_take_up => :pull_out_of(:take_up)
    :off_bar_guide => :pull_out_of(:bar_guide)
    :unthreaded => next_threading_step(machine)
    :loose_bobbin => :thread_bobbin(:under_spring)
    :foot_raised => :move_foot(:lowered)
    :needle_backward => :turn_needle
    :no_needle | :needle_too_fine | :needle_too_thick | :needs_ballpoint | :needle_blunt =>
      :fit_needle(machine.fabric.best_needle())
    :tension_low | :tension_high => :turn_dial(machine.fabric.best_dial())
  }
}

fn next_threading_step(machine: Machine) -> Step {
  if machine.foot == :lowered and not machine.threading.has_visited(:discs) {
    return :move_foot(:raised)
  }

  :lead(machine.threading.next_guide() else panic("the machine is already threaded"))
}

// The hint and the debrief tell the same story.
pub proof fn the_debrief_names_the_hinted_fault(seam: Seam, hint: Hint) {
  require seam.machine.can_sew() and hint_for(seam.machine) == hint
  claim seam.is_marked_by(hint.fault)
}

// A beginner blames the bobbin for loops underneath, and no hint may seem to agree with her.
pub proof fn no_hint_is_about_the_bobbin_while_it_loops_underneath(
  machine: Machine,
  position: Position,
  hint: Hint,
) {
  require hint_for(machine) == hint and stitch_at(machine, position).shows(:loop_below)
  claim hint.fault.part != :bobbin and hint.step is not :thread_bobbin(_)
}

// Mending a fault can mean pulling the thread out and moving the foot, so it counts for more than
// all of that.
spec fn work_left(machine: Machine) -> Int {
  repairs =
    Fault.all.count(fault => fault is not :unthreaded | :foot_raised and fault.affects(machine))
  foot_moves = if machine.foot == :raised {
    1
  } else if machine.threading.has_visited(:discs) {
    0
  } else {
    2
  }

  8 * repairs + (guide_count - machine.threading.visited) + foot_moves
}

// Each hint leaves less to do, so the hints run out. The machine then sews a flawless seam, on the
// fabric that it started with.
pub proof fn the_hints_end_in_a_flawless_seam(machine: Machine) {
  claim match hint_for(machine) {
    some(hint) => {
      next = machine.after([hint.step])
      0 <= work_left(next) < work_left(machine) and next.fabric == machine.fabric
    }
    none => machine.can_sew() and Seam { machine }.is_sound()
  }
}
