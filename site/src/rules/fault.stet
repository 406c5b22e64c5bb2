// What can be wrong with a machine, going by its manual. Nothing here looks at a seam.
import ./machine { Machine }

pub table Part    | label: Str        | noun: Str {
  bobbin          | "Bobbin"          | "the bobbin"
  upper_threading | "Upper threading" | "the upper threading"
  dial            | "Tension dial"    | "the tension dial"
  needle          | "Needle"          | "the needle"
  foot            | "Presser foot"    | "the presser foot"
}

// The faults are listed in the order in which they should be put right.
pub table Fault    | part: Part       | label: Str {
  missed_discs     | :upper_threading | "Thread not in the tension discs"
  off_take_up      | :upper_threading | "Thread out of the take-up lever"
  off_bar_guide    | :upper_threading | "Thread out of the needle guide"
  no_needle        | :needle          | "No needle"
  unthreaded       | :upper_threading | "Threading not finished"
  loose_bobbin     | :bobbin          | "Bobbin thread not under its spring"
  foot_raised      | :foot            | "Presser foot left up"
  needle_backward  | :needle          | "Needle in backward"
  needle_too_fine  | :needle          | "Needle too fine"
  needle_too_thick | :needle          | "Needle too thick"
  needs_ballpoint  | :needle          | "Wrong point for a knit"
  needle_blunt     | :needle          | "Blunt needle"
  tension_low      | :dial            | "Upper tension too low"
  tension_high     | :dial            | "Upper tension too high"
}

pub fn Fault.affects(self, machine: Machine) -> Bool {
  (thread, cloth) = (machine.threading, machine.fabric)
  match self {
    :missed_discs => thread.has_visited(:discs) and not thread.is_in_discs
    :off_take_up => thread.slipped == :take_up
    :off_bar_guide => thread.slipped == :bar_guide
    :no_needle => machine.needle is none
    :unthreaded => not thread.is_complete()
    :loose_bobbin => machine.bobbin == :loose
    :foot_raised => machine.foot == :raised
    :needle_backward => machine.needle is some(needle) and needle.is_backward
    :needle_too_fine => machine.needle is some(needle) and needle.kind.size < cloth.min_needle
    :needle_too_thick => machine.needle is some(needle) and needle.kind.size > cloth.max_needle
    :needs_ballpoint =>
      cloth.is_knit() and machine.needle is some(needle) and needle.kind != :ballpoint
    :needle_blunt => machine.needle is some(needle) and needle.is_blunt
    :tension_low => machine.dial < cloth.min_dial
    :tension_high => machine.dial > cloth.max_dial
  }
}

pub fn faults_of(machine: Machine) -> List<Fault> {
  Fault.all.filter(fault => fault.affects(machine))
}

expect faults_of(Machine.ready(:denim, :jeans, 6)).is_empty()
expect faults_of(Machine.bare(:cotton)) == [:no_needle, :unthreaded, :tension_low]

expect faults_of(Machine.ready(:jersey, :jeans, 9).rethreaded(:lowered))
  == [:missed_discs, :needle_too_thick, :needs_ballpoint, :tension_high]
