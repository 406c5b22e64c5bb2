// Works out what a machine sews. A lockstitch is a tug of war: the upper thread pulls the lock up
// through the cloth, while the bobbin thread and the cloth's own drag hold it back.
//
// Forces are in notches of the dial. The numbers were chosen to teach, and weren't measured.
// Nothing is random, so any difference between two seams comes from what was done between them.
import ./fabric { Fabric }
import ./fault { Fault }
import ./machine { Machine }
import ./stitch { Stitch }

pub const stitch_count = 14

// A stitch's place along the seam.
pub type Position = Int where 0 <= it < stitch_count

pub const positions: List<Position> = List.filled_by(stitch_count, position => position)

const pull_at_dial_zero = 3
const bobbin_spring_pull = 5
const middle = 50

// This is how far down a loop hangs when nothing draws it back up.
const slack_depth = 210

// A taut bobbin thread can be dragged to the top, but has no slack with which to make a loop there.
const highest_taut_lock = -8

data Feel {
  // How hard the cloth holds on to a lock that's being drawn through it.
  drag: Int,
  // How far each notch of imbalance moves the lock. Thick cloth has more room to hide one.
  depth_per_notch: Int,
  // The hardest pull that the cloth takes without buckling.
  firmness: Int,
}

table feel(fabric: Fabric) -> Feel {
  :voile  => Feel { drag: 0, depth_per_notch: 28, firmness: 6 }
  :jersey => Feel { drag: 1, depth_per_notch: 24, firmness: 7 }
  :cotton => Feel { drag: 2, depth_per_notch: 25, firmness: 9 }
  :tweed  => Feel { drag: 3, depth_per_notch: 14, firmness: 11 }
  :denim  => Feel { drag: 4, depth_per_notch: 21, firmness: 12 }
}

pub fn stitch_at(machine: Machine, position: Position) -> Stitch {
  is_skipped = skip_cause(machine, position) is not none
  Stitch {
    depth: if is_skipped { none } else { lock_depth(machine, position) },
    pucker: max(
      gathering(machine, position),
      max(crowding(machine, position), buckling(machine, position)),
    ),
  }
}

// The dial only presses the discs together. It can't pull on a thread that isn't between them, or
// while the raised foot holds them apart, or without the take-up lever to do the pulling.
pub fn upper_pull(machine: Machine) -> Int {
  // Slow motion shows this number, so the dial mustn't seem to do anything there either.
  claim if not machine.threading.is_in_discs { result == 0 }

  thread = machine.threading
  is_gripped = thread.is_in_discs and machine.foot == :lowered and thread.slipped != :take_up
  if is_gripped { pull_at_dial_zero + machine.dial } else { 0 }
}

pub fn cause_of_slack(machine: Machine) -> Fault {
  if not machine.threading.is_in_discs { return :missed_discs }
  if machine.threading.slipped == :take_up { return :off_take_up }
  if machine.foot == :raised { :foot_raised } else { :tension_low }
}

pub fn lower_pull(machine: Machine) -> Int {
  if machine.bobbin == :loose { 0 } else { bobbin_spring_pull + feel(machine.fabric).drag }
}

fn lock_depth(machine: Machine, position: Position) -> Int {
  (upper, lower) = (upper_pull(machine), lower_pull(machine))
  if upper == 0 { return slack_depth + 11 * unevenness(position) }

  depth = middle + (lower - upper) * feel(machine.fabric).depth_per_notch
  if lower == 0 { return depth.clamp(-80, -50) + 6 * unevenness(position) }
  max(depth + unevenness(position), highest_taut_lock)
}

// No two stitches meet the weave in quite the same way. This runs from -5 to 5.
fn unevenness(position: Position) -> Int { (position * 7 + 3) % 11 - 5 }

// Two taut threads gather the cloth into a fold at every other stitch, once it can't resist them.
pub fn gathering(machine: Machine, position: Position) -> Int {
  if position % 2 == 0 or lower_pull(machine) == 0 { return 0 }
  (upper_pull(machine) - feel(machine.fabric).firmness).clamp(0, 3)
}

// A thick needle shoves the yarns aside, until every few stitches they have nowhere to go but up.
fn crowding(machine: Machine, position: Position) -> Int {
  if position % 4 == 2 and Fault.needle_too_thick.affects(machine) { 1 } else { 0 }
}

// Voile is too limp to stay flat under a long stitch, if both threads are taut.
pub fn buckling(machine: Machine, position: Position) -> Int {
  if position % 4 != 0 or upper_pull(machine) == 0 or lower_pull(machine) == 0 { return 0 }
  if machine.fabric == :voile and Fault.stitch_too_long.affects(machine) { 1 } else { 0 }
}

// What makes the hook miss the needle's thread at this stitch, if anything does. Each fault has its
// own stitches, so that none hides another, and a few stitches always lock.
pub fn skip_cause(machine: Machine, position: Position) -> Fault? {
  suspect: Fault = match position {
    1 | 9 => :off_bar_guide
    3 | 10 => :needle_blunt
    2 | 6 | 7 | 12 => if machine.fabric.is_knit() { :needs_ballpoint } else { :needle_too_fine }
    5 | 11 => :needle_backward
    else => return none
  }

  if suspect.affects(machine) { return suspect }
  if Fault.needle_backward.affects(machine) { :needle_backward } else { none }
}

pub proof fn dial_does_nothing_outside_the_discs(one: Machine, other: Machine, position: Position) {
  require not one.threading.is_in_discs
  require (one.threading, one.foot, one.needle, one.bobbin, one.fabric)
    == (other.threading, other.foot, other.needle, other.bobbin, other.fabric)
  claim stitch_at(one, position) == stitch_at(other, position)
}

pub proof fn tightening_never_lowers_a_lock(looser: Machine, tighter: Machine, position: Position) {
  require looser.dial <= tighter.dial
  require (looser.threading, looser.foot, looser.needle, looser.bobbin, looser.fabric)
    == (tighter.threading, tighter.foot, tighter.needle, tighter.bobbin, tighter.fabric)
  claim if stitch_at(looser, position).depth is some(before) {
    stitch_at(tighter, position).depth is some(after) and after <= before
  }
}

// A dial that never did anything would meet both of those. While both threads are gripped, each
// notch lifts each lock, until it shows on top.
pub proof fn the_dial_works_inside_the_discs(
  looser: Machine,
  tighter: Machine,
  position: Position,
) {
  require looser.dial < tighter.dial
  require (looser.threading, looser.foot, looser.needle, looser.bobbin, looser.fabric)
    == (tighter.threading, tighter.foot, tighter.needle, tighter.bobbin, tighter.fabric)
  require looser.threading.is_in_discs and looser.threading.is_held_by(:take_up)
  require looser.foot == :lowered and looser.bobbin == :under_spring
  claim if stitch_at(looser, position).depth is some(before) and before >= 0 {
    stitch_at(tighter, position).depth is some(after) and after < before
  }
}

pub spec fn grips_both_threads(machine: Machine) -> Bool {
  machine.threading.is_in_discs
    and machine.threading.is_held_by(:take_up)
    and machine.foot == :lowered
    and machine.bobbin == :under_spring
}

// The stitch setting alters no lock or skip, and makes only one flaw of its own.
pub proof fn the_stitch_setting_only_puckers_voile(
  usual: Machine,
  set: Machine,
  position: Position,
) {
  require usual.can_sew() and usual.pattern == :straight and usual.length == 5
  require (usual.threading, usual.foot, usual.dial, usual.needle, usual.bobbin, usual.fabric)
    == (set.threading, set.foot, set.dial, set.needle, set.bobbin, set.fabric)
  claim stitch_at(set, position).depth == stitch_at(usual, position).depth
  claim if set.fabric == :voile
      and set.length > 5
      and grips_both_threads(set)
      and position is 0 | 4 | 8 | 12 {
    stitch_at(set, position).shows(:pucker) and not stitch_at(usual, position).shows(:pucker)
  } else {
    stitch_at(set, position) == stitch_at(usual, position)
  }
}

// A seam can look flawless in spite of such a fault.
pub spec fn can_go_unseen(fault: Fault, cloth: Fabric) -> Bool {
  fault.part == :stitch and not (fault == :stitch_too_long and cloth == :voile)
}

// The forces here agree with the manual's chart: a seam is sound just when nothing is wrong, other
// than what only a pull shows up.
pub proof fn a_seam_is_flawless_just_when_every_fault_can_go_unseen(machine: Machine) {
  require machine.can_sew()
  claim (every position in 0..stitch_count { stitch_at(machine, position).is_sound() })
    == (every fault: Fault {
      not fault.affects(machine) or can_go_unseen(fault, machine.fabric)
    })
}
