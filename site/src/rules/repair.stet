// Leads her through mending one cause, which she has picked from the debrief.
import ./fabric { Fabric }
import ./fault { Fault }
import ./hint { comes_before_the_scrap, hint_for, next_step }
import ./machine { Machine, Step }
import ./seam { Seam }
import ./sewing { upper_pull }

// Whether she can ask about one of this seam's causes, when the hints lead to `wanted`.
pub fn can_ask_about(cause: Fault, seam: Seam, machine: Machine, wanted: Fabric) -> Bool {
  cause.affects(machine) and seam.machine.fabric == wanted and machine.fabric == wanted
}

pub type Repair {
  cause: Fault,
  fabric: Fabric,
  // The foot goes up to thread the discs, and a repair that left it up would make loops of its own.
  must_lower_foot: Bool,
}

// If she's partway through threading, the foot may be up for that already.
pub fn Repair.new(cause: Fault, machine: Machine) -> Repair {
  Repair { cause, fabric: machine.fabric, must_lower_foot: not machine.can_sew() }
}

// What she should do next, or none if the repair is over.
pub fn Repair.step(self, machine: Machine) -> Step? {
  if machine.fabric != @fabric { return none }
  if @cause.affects(machine) {
    if has_to_wait(@cause, machine) { return hint_for(machine, @fabric)?.step }
    return next_step(@cause, machine, @fabric)
  }

  if machine.needle is none { return next_step(:no_needle, machine, @fabric) }
  if not machine.can_sew() { return next_step(:unthreaded, machine, @fabric) }
  if @must_lower_foot and machine.foot == :raised { :move_foot(:lowered) } else { none }
}

// The repair once a step, whether or not it was the one asked for, has left the machine like this.
// It's none if the repair is over.
pub fn Repair.following(self, machine: Machine) -> Repair? {
  if @step(machine) is none { return none }
  Repair { ..self, must_lower_foot: @must_lower_foot or not machine.threading.has_visited(:discs) }
}

// While a cause waits, what it's waiting for is the hints' own subject.
fn has_to_wait(cause: Fault, machine: Machine) -> Bool {
  match cause.part {
    // Threading comes before any change of tension.
    :dial => Fault.all.any(other => comes_before_the_scrap(other) and other.affects(machine))
    // Nobody is sent to the bobbin while the machine would loop underneath.
    :bobbin => upper_pull(machine) == 0
    // It would only have to go up again.
    :foot => not machine.threading.has_visited(:discs)
    :upper_threading => cause == :unthreaded and machine.needle is none
    :needle | :stitch => false
  }
}
