// What can be wrong with a machine, going by its manual. Nothing here looks at a seam.
import ./fabric { Fabric }
import ./machine { Machine }
import ./needle { NeedleKind }
import ./threading { Guide }

pub table Part    | label: Str        | noun: Str {
  bobbin          | "Bobbin"          | "the bobbin"
  upper_threading | "Upper threading" | "the upper threading"
  dial            | "Tension dial"    | "the tension dial"
  needle          | "Needle"          | "the needle"
  foot            | "Presser foot"    | "the presser foot"
  stitch          | "Stitch setting"  | "the stitch setting"
}

// The faults are listed in the order in which they should be put right.
pub table Fault    | part: Part       | label: Str {
  missed_discs     | :upper_threading | "Thread not in the tension discs"
  off_take_up      | :upper_threading | "Thread out of the take-up lever"
  off_bar_guide    | :upper_threading | "Thread out of the needle guide"
  no_needle        | :needle          | "No needle"
  unthreaded       | :upper_threading | "Threading not finished"
  foot_raised      | :foot            | "Presser foot left up"
  loose_bobbin     | :bobbin          | "Bobbin thread not under its spring"
  needle_backward  | :needle          | "Needle in backward"
  needle_too_fine  | :needle          | "Needle too fine"
  needle_too_thick | :needle          | "Needle too thick"
  needs_ballpoint  | :needle          | "Wrong point for a knit"
  needle_blunt     | :needle          | "Blunt needle"
  needs_zigzag     | :stitch          | "Straight stitch on a knit"
  needs_straight   | :stitch          | "Zigzag on woven cloth"
  stitch_too_long  | :stitch          | "Stitch too long"
  stitch_too_short | :stitch          | "Stitch too short"
  tension_low      | :dial            | "Upper tension too low"
  tension_high     | :dial            | "Upper tension too high"
}

pub fn Fault.affects(self, machine: Machine) -> Bool {
  (thread, cloth) = (machine.threading, machine.fabric)
  match self {
    :missed_discs => thread.has_visited(:discs) and not thread.is_in_discs
    :off_take_up => thread.slipped == :take_up
    :off_bar_guide => thread.slipped == :bar_guide
    :no_needle => machine.needle is none
    :unthreaded => not thread.is_complete()
    :loose_bobbin => machine.bobbin == :loose
    :foot_raised => machine.foot == :raised
    :needle_backward => machine.needle is some(needle) and needle.is_backward
    :needle_too_fine => machine.needle is some(needle) and needle.kind.size < cloth.min_needle
    :needle_too_thick => machine.needle is some(needle) and needle.kind.size > cloth.max_needle
    :needs_ballpoint =>
      cloth.is_knit() and machine.needle is some(needle) and needle.kind != :ballpoint
    :needle_blunt => machine.needle is some(needle) and needle.is_blunt
    :needs_zigzag => cloth.is_knit() and machine.pattern == :straight
    :needs_straight => not cloth.is_knit() and machine.pattern == :zigzag
    :stitch_too_long => machine.length > cloth.max_length
    :stitch_too_short => machine.length < cloth.min_length
    :tension_low => machine.dial < cloth.min_dial
    :tension_high => machine.dial > cloth.max_dial
  }
}

// Going too far with the tension or the length only swaps the fault for its opposite, so both cards
// take the two for one trouble.
pub fn Fault.is_same_trouble_as(self, other: Fault) -> Bool {
  other == self or other == opposite_of(self)
}

table opposite_of(fault: Fault) -> Fault? {
  :tension_low      => :tension_high
  :tension_high     => :tension_low
  :stitch_too_long  => :stitch_too_short
  :stitch_too_short => :stitch_too_long
  else              => none
}

// Threading a machine takes a needle, the upper thread, the bobbin thread and the foot back down.
// All of that comes before a change of scrap, and before any change of tension.
pub fn has_threading_fault(machine: Machine) -> Bool {
  Fault.all.any(fault => fault.is_of_threading() and fault.affects(machine))
}

fn Fault.is_of_threading(self) -> Bool {
  self == :no_needle or @part is :upper_threading | :foot | :bobbin
}

pub fn faults_of(machine: Machine) -> List<Fault> {
  claim every fault: Fault { result.has(fault) == fault.affects(machine) }

  Fault.all.filter(fault => fault.affects(machine))
}

// The manual again, this time as what's right. It's kept apart from `affects` and from the chart in
// fabric.stet on purpose, so that a slip in either is noticed.
pub spec fn Part.is_right_on(self, machine: Machine) -> Bool {
  match self {
    :bobbin => machine.bobbin == :under_spring
    :upper_threading => machine.threading.is_in_discs
      and every guide: Guide { machine.threading.is_held_by(guide) }
    :dial => dial_suits(machine.dial, machine.fabric)
    :needle => machine.needle is some(fitted)
      and needle_suits(fitted.kind, machine.fabric)
      and not fitted.is_blunt
      and not fitted.is_backward
    :foot => machine.foot == :lowered
    :stitch => (machine.pattern == :zigzag) == (machine.fabric == :jersey)
      and length_suits(machine.length, machine.fabric)
  }
}

// The tension and the length are mended only once they suit, and not by going too far the other
// way.
pub spec fn Fault.is_mended_on(self, machine: Machine) -> Bool {
  match self {
    :tension_low | :tension_high => dial_suits(machine.dial, machine.fabric)
    :stitch_too_long | :stitch_too_short => length_suits(machine.length, machine.fabric)
    else => not @affects(machine)
  }
}

spec fn dial_suits(dial: Int, cloth: Fabric) -> Bool {
  match cloth {
    :voile => dial is 1..=3
    :jersey => dial is 2..=4
    :cotton => dial is 3..=5
    :tweed => dial is 3..=7
    :denim => dial is 5..=7
  }
}

// The manual gives these in tenths of a millimeter.
pub spec fn length_suits(length: Int, cloth: Fabric) -> Bool {
  match cloth {
    :voile => 15 <= 5 * length <= 25
    :jersey | :cotton => 20 <= 5 * length <= 30
    :tweed | :denim => 25 <= 5 * length <= 35
  }
}

spec fn needle_suits(kind: NeedleKind, cloth: Fabric) -> Bool {
  match cloth {
    :voile => kind == :fine
    :jersey => kind == :ballpoint
    :cotton => kind != :jeans
    :tweed => kind != :fine
    :denim => kind == :jeans
  }
}

pub proof fn a_part_is_right_just_when_it_has_no_fault(part: Part, machine: Machine) {
  claim part.is_right_on(machine)
    == every fault: Fault { fault.part != part or not fault.affects(machine) }
}

// "Too low", "too fine" and the others point the right way: toward every setting that would suit.
pub proof fn a_fault_says_which_way_to_go(
  machine: Machine,
  dial: Int,
  kind: NeedleKind,
  length: Int,
) {
  require dial_suits(dial, machine.fabric) and needle_suits(kind, machine.fabric)
  require length_suits(length, machine.fabric)
  claim if Fault.stitch_too_short.affects(machine) { machine.length < length }
  claim if Fault.stitch_too_long.affects(machine) { machine.length > length }
  claim if Fault.tension_low.affects(machine) { machine.dial < dial }
  claim if Fault.tension_high.affects(machine) { machine.dial > dial }
  claim if Fault.needle_too_fine.affects(machine) {
    machine.needle is some(fitted) and fitted.kind.size < kind.size
  }

  claim if Fault.needle_too_thick.affects(machine) {
    machine.needle is some(fitted) and fitted.kind.size > kind.size
  }
}

expect faults_of(Machine.ready(:denim, :jeans, 6)).is_empty()
expect faults_of(Machine.bare(:cotton)) == [:no_needle, :unthreaded, :tension_low]

expect faults_of(Machine.ready(:jersey, :jeans, 9).rethreaded(:lowered))
  == [:missed_discs, :needle_too_thick, :needs_ballpoint, :needs_zigzag, :tension_high]
