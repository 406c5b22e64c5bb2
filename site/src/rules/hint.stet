// Chooses what to suggest next.
import ./fabric { Fabric }
import ./fault { Fault, Part, has_threading_fault, length_suits }
import ./job { Job }
import ./machine { Machine, Step }
import ./seam { Seam }
import ./session { Session, Trial }
import ./sewing { Position, can_go_unseen, stitch_at }
import ./threading { guide_count }

pub type Topic = fault(Fault) | wrong_scrap

// What to deal with first, and the next step toward putting it right.
pub data Hint { topic: Topic, step: Step }

spec fn Hint.is_about(self, part: Part) -> Bool { @topic is :fault(fault) and fault.part == part }

// The fabric that the hints lead to.
pub fn wanted_fabric(job: Job, session: Session) -> Fabric {
  claim result
    == if job == :free_play or any trial in session.trials { session.is_done_by(trial) } {
      session.machine.fabric
    } else {
      session.as_found.fabric
    }

  if job.has_goal() and not session.is_done() {
    session.as_found.fabric
  } else {
    session.machine.fabric
  }
}

// The hints' order. It goes by the manual, and is kept apart from the list of faults on purpose.
type Stage = upper_thread | foot | bobbin | scrap | needle | pattern | length | dial

spec fn first_stage_left(machine: Machine, wanted: Fabric) -> Stage? {
  if not Part.upper_threading.is_right_on(machine) { return :upper_thread }

  // A loose bobbin thread can't show in a seam until the foot is down.
  if not Part.foot.is_right_on(machine) { return :foot }
  if not Part.bobbin.is_right_on(machine) { return :bobbin }
  if machine.fabric != wanted { return :scrap }
  if not Part.needle.is_right_on(machine) { return :needle }
  if (machine.pattern == :zigzag) != (wanted == :jersey) { return :pattern }
  if not length_suits(machine.length, wanted) { return :length }
  if not Part.dial.is_right_on(machine) { return :dial }
  none
}

// A missing needle goes with the upper thread, which can't be finished without one.
spec fn Topic.stage(self) -> Stage {
  match self {
    :wrong_scrap => :scrap
    :fault(:no_needle) => :upper_thread
    :fault(:needs_zigzag | :needs_straight) => :pattern
    :fault(fault) => match fault.part {
      :upper_threading => :upper_thread
      :foot => :foot
      :bobbin => :bobbin
      :needle => :needle
      :stitch => :length
      :dial => :dial
    }
  }
}

pub fn hint_for(machine: Machine, wanted: Fabric) -> Hint? {
  claim never panics

  // The hint is about the first stage that's left, and there's none only once nothing is wrong.
  spec stage = first_stage_left(machine, wanted)
  claim result?.topic.stage() == stage

  // It's about a fault that the machine really has, or else it asks for the scrap that's wanted.
  claim if result is some(hint) {
    match hint.topic {
      :fault(fault) => fault.affects(machine)
      :wrong_scrap => hint.step == :take_scrap(wanted)
    }
  }

  // Its step doesn't run ahead of that stage, and any setting that it gives suits the fabric.
  claim if result is some(hint) {
    match hint.step {
      // Nobody is led into the mistake of threading closed discs.
      :lead(:discs) => machine.foot == :raised
      // She never takes out a needle for the sake of another scrap, or has to fit a second.
      :fit_needle(_) => (machine.needle is none or machine.fabric == wanted)
        and Part.needle.is_right_on(machine.after([hint.step]).after([:take_scrap(wanted)]))
      :choose_pattern(_) => stage == :pattern
      // The length is the middle one of the three that suit.
      :set_length(length) =>
        stage == :length and length_suits(length - 1, wanted) and length_suits(length + 1, wanted)
      :turn_dial(_) => stage == :dial and Part.dial.is_right_on(machine.after([hint.step]))
      else => true
    }
  }

  if machine.fabric != wanted and not has_threading_fault(machine) {
    return Hint { topic: :wrong_scrap, step: :take_scrap(wanted) }
  }

  fault = try Fault.all.first_where(it => it.affects(machine))
  Hint { topic: :fault(fault), step: next_step(fault, machine, wanted) }
}

pub fn next_step(fault: Fault, machine: Machine, wanted: Fabric) -> Step {
  match fault {
    :missed_discs => :pull_out_of(:discs)
    :off_take_up => :pull_out_of(:take_up)
    :off_bar_guide => :pull_out_of(:bar_guide)
    :unthreaded => next_threading_step(machine)
    :loose_bobbin => :thread_bobbin(:under_spring)
    :foot_raised => :move_foot(:lowered)
    :needle_backward => :turn_needle
    :no_needle | :needle_too_fine | :needle_too_thick | :needs_ballpoint | :needle_blunt =>
      :fit_needle(wanted.best_needle())
    :needs_zigzag | :needs_straight => :choose_pattern(wanted.best_pattern())
    :stitch_too_long | :stitch_too_short => :set_length(wanted.best_length())
    :tension_low | :tension_high => :turn_dial(wanted.best_dial())
  }
}

fn next_threading_step(machine: Machine) -> Step {
  if machine.foot == :lowered and not machine.threading.has_visited(:discs) {
    return :move_foot(:raised)
  }

  :lead(machine.threading.next_guide() else panic("the machine is already threaded"))
}

// The hint and the debrief tell the same story, though it may take a pull to bring it out.
pub proof fn the_debrief_names_the_hinted_fault(seam: Seam, wanted: Fabric, fault: Fault) {
  require seam.machine.can_sew() and hint_for(seam.machine, wanted)?.topic == :fault(fault)
  claim if seam.is_pulled or not can_go_unseen(fault, seam.machine.fabric) {
    seam.is_marked_by(fault)
  }
}

// A beginner blames the bobbin for loops underneath, and no hint may seem to agree with her.
pub proof fn no_hint_is_about_the_bobbin_while_it_loops_underneath(
  machine: Machine,
  wanted: Fabric,
  position: Position,
  hint: Hint,
) {
  require hint_for(machine, wanted) == hint and stitch_at(machine, position).shows(:loop_below)
  claim not hint.is_about(:bobbin) and hint.step is not :thread_bobbin(_)
}

// Mending another fault can bring these two on for a while.
pub spec fn is_part_of_rethreading(fault: Fault) -> Bool { fault is :unthreaded | :foot_raised }

pub spec fn count_to_mend(faults: [Fault], machine: Machine) -> Int {
  faults.count(fault => not is_part_of_rethreading(fault) and fault.affects(machine))
}

// Mending a fault can mean pulling the thread out and moving the foot, so it counts for more than
// all of that. Another scrap can bring new faults, so it counts for more than all of those. So does
// a first needle, which may not suit the scrap that's there for now.
pub spec fn work_left(machine: Machine, wanted: Fabric) -> Int {
  scraps = if machine.fabric == wanted { 0 } else { 1 }
  needles = if machine.needle is none { 1 } else { 0 }
  faults = count_to_mend(Fault.all, machine)
  foot_moves = if machine.foot == :raised {
    1
  } else if machine.threading.has_visited(:discs) {
    0
  } else {
    2
  }

  100 * (scraps + needles) + 8 * faults + (guide_count - machine.threading.visited) + foot_moves
}

// Each hint leaves less to do, so the hints run out. The machine then sews a flawless seam that
// would hold, on the fabric that's wanted, and no hint leads away from that.
pub proof fn the_hints_end_in_a_flawless_seam(machine: Machine, wanted: Fabric) {
  claim match hint_for(machine, wanted) {
    some(hint) => {
      next = machine.after([hint.step])
      0 <= work_left(next, wanted) < work_left(machine, wanted)
        and (next.fabric == machine.fabric or next.fabric == wanted)
    }
    none => machine.can_sew() and Seam { machine }.standing() == :good and machine.fabric == wanted
  }

  if hint_for(machine, wanted) is some(hint) and hint.topic is :fault(fault) {
    spec mended = machine.after([hint.step])

    // Only a first needle can add a fault. Without this step, the proof takes a long search.
    if fault != :no_needle {
      prove count_to_mend(Fault.all, mended) + Int(not is_part_of_rethreading(fault))
          <= count_to_mend(Fault.all, machine) by {
        cases fault
      }
    }

    prove work_left(mended, wanted) < work_left(machine, wanted) by { cases fault }
  }
}

// A step leaves the notebook alone, so taking a hint doesn't change which fabric is wanted, and the
// hints run out in a job too. Her next seam then finishes it, whichever scrap she had chosen.
pub proof fn the_hints_finish_any_job(job: Job, now: Session, later: Session, next: Trial) {
  require later.trials == now.trials and later.as_found == now.as_found

  spec wanted = wanted_fabric(job, now)
  claim match hint_for(now.machine, wanted) {
    some(hint) => if later.machine == now.machine.after([hint.step]) {
      wanted_fabric(job, later) == wanted
    }
    none => if job != :free_play and not now.is_done() and next.seam.machine == now.machine {
      now.is_done_by(next)
    }
  }
}
