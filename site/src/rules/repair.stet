// Leads her through mending one cause, which she has picked from the debrief.
import ./fabric { Fabric }
import ./fault { Fault, Part, has_threading_fault }
import ./hint { Hint, count_to_mend, hint_for, is_part_of_rethreading, next_step, work_left }
import ./machine { Machine, Step }
import ./seam { Seam }
import ./sewing { stitch_at, stitch_count, upper_pull }

// Whether she can ask about one of this seam's causes, when the hints lead to `wanted`.
pub fn can_ask_about(cause: Fault, seam: Seam, machine: Machine, wanted: Fabric) -> Bool {
  cause.affects(machine) and seam.machine.fabric == wanted and machine.fabric == wanted
}

pub type Repair {
  cause: Fault,
  fabric: Fabric,
  // The foot goes up to thread the discs, and a repair that left it up would make loops of its own.
  must_lower_foot: Bool,
}

// If she's partway through threading, the foot may be up for that already.
pub fn Repair.new(cause: Fault, machine: Machine) -> Repair {
  claim result.cause == cause and result.fabric == machine.fabric

  // A cause that has the button always opens the card with something to say.
  claim if cause.affects(machine) { result.step(machine) is not none }
  claim if result.step(machine) == :move_foot(:raised) { result.must_lower_foot }

  Repair { cause, fabric: machine.fabric, must_lower_foot: not machine.can_sew() }
}

// What she should do next, or none if the repair is over.
pub fn Repair.step(self, machine: Machine) -> Step? {
  claim never panics

  // It's over just when the scrap has changed, or the cause is mended and the machine can sew.
  claim (result is none)
    == (machine.fabric != @fabric
      or (@cause.is_mended_on(machine)
        and machine.can_sew()
        and (machine.foot == :lowered or not @must_lower_foot)))

  // Threading comes before any change of tension.
  claim if result is some(:turn_dial(_)) {
    every part: Part {
      part is :needle | :stitch | :dial or part.is_right_on(machine)
    }
  }

  // Nobody is sent to the bobbin for loops underneath, or told to thread closed discs.
  claim if result is some(:thread_bobbin(_)) {
    every position in 0..stitch_count { not stitch_at(machine, position).shows(:loop_below) }
  }

  claim if result == :lead(:discs) { machine.foot == :raised }

  if machine.fabric != @fabric { return none }
  if Fault.all.any(fault => @cause.is_same_trouble_as(fault) and fault.affects(machine)) {
    if has_to_wait(@cause, machine) { return hint_for(machine, @fabric)?.step }
    return next_step(@cause, machine, @fabric)
  }

  if machine.needle is none { return next_step(:no_needle, machine, @fabric) }
  if not machine.can_sew() { return next_step(:unthreaded, machine, @fabric) }
  if @must_lower_foot and machine.foot == :raised { :move_foot(:lowered) } else { none }
}

// The repair once a step, whether or not it was the one asked for, has left the machine like this.
// It's none if the repair is over.
pub fn Repair.following(self, machine: Machine) -> Repair? {
  claim (result is none) == (@step(machine) is none)
  claim if result is some(rest) {
    rest.cause == @cause and rest.fabric == @fabric and rest.step(machine) is not none
  }

  // Once the card has had the foot raised, it doesn't close until the foot is down again.
  claim if result is some(rest)
      and (@must_lower_foot or rest.step(machine) == :move_foot(:raised)) {
    rest.must_lower_foot
  }

  if @step(machine) is none { return none }
  Repair { ..self, must_lower_foot: @must_lower_foot or not machine.threading.has_visited(:discs) }
}

// While a cause waits, what it's waiting for is the hints' own subject.
fn has_to_wait(cause: Fault, machine: Machine) -> Bool {
  match cause.part {
    // Threading comes before any change of tension.
    :dial => has_threading_fault(machine)
    // Nobody is sent to the bobbin while the machine would loop underneath.
    :bobbin => upper_pull(machine) == 0
    // It would only have to go up again.
    :foot => not machine.threading.has_visited(:discs)
    :upper_threading => cause == :unthreaded and machine.needle is none
    :needle | :stitch => false
  }
}

// Each step leaves less to do on the same scrap. So the steps run out, which they do only once the
// cause is mended and the machine can sew.
pub proof fn doing_what_the_card_says_comes_to_an_end(
  repair: Repair,
  machine: Machine,
  step: Step,
) {
  require repair.step(machine) == step

  spec next = machine.after([step])
  claim next.fabric == machine.fabric and spoils_nothing(machine, next)
  claim 0 <= work_left(next, machine.fabric) < work_left(machine, machine.fabric)

  prove spoils_nothing(machine, next) by { cases step }
  prove step is :lead(_) | :move_foot(_) or mends_one_of(Fault.all, machine, next) by { cases step }
  fewer_faults_are_left(Fault.all, machine, next)
  prove work_left(next, machine.fabric) < work_left(machine, machine.fabric) by { cases step }
}

spec fn spoils_nothing(before: Machine, next: Machine) -> Bool {
  every fault: Fault {
    is_part_of_rethreading(fault) or fault.affects(before) or not fault.affects(next)
  }
}

spec fn mends_one_of(faults: [Fault], before: Machine, next: Machine) -> Bool {
  any fault in faults {
    not is_part_of_rethreading(fault) and fault.affects(before) and not fault.affects(next)
  }
}

proof fn fewer_faults_are_left(faults: [Fault], before: Machine, next: Machine) {
  require spoils_nothing(before, next)
  claim count_to_mend(faults, next) + Int(mends_one_of(faults, before, next))
    <= count_to_mend(faults, before)

  if faults.size > 0 { fewer_faults_are_left(faults[1..], before, next) }
}

// The needle and the stitch wait for nothing, and the dial only for both threads and the foot.
pub proof fn she_chooses_the_order(cause: Fault, machine: Machine, repair: Repair) {
  require repair.cause == cause
    and repair.fabric == machine.fabric
    and not cause.is_mended_on(machine)
  require cause.part is :needle | :stitch | :dial
  require cause.part != :dial or every part: Part {
    part is :needle | :stitch | :dial or part.is_right_on(machine)
  }

  claim repair.step(machine) is some(step) and cause.is_mended_on(machine.after([step]))
}

// Whichever machine a hint is for, the card agrees with it about what suits the fabric.
pub proof fn the_card_gives_the_hints_settings(
  repair: Repair,
  machine: Machine,
  step: Step,
  other: Machine,
  hint: Hint,
) {
  require repair.step(machine) == step and hint_for(other, machine.fabric) == hint
  claim match (step, hint.step) {
    (:fit_needle(_), :fit_needle(_))
      | (:choose_pattern(_), :choose_pattern(_))
      | (:set_length(_), :set_length(_))
      | (:turn_dial(_), :turn_dial(_)) => step == hint.step
    else => true
  }
}
