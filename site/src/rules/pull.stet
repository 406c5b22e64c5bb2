// What happens when a seam is pulled. That depends only on the machine as it sewed the seam.
import ./fault { Fault, Part, length_suits }
import ./machine { Machine }
import ./seam { Seam }
import ./sewing { grips_both_threads, positions, stitch_at, stitch_count }
import ./stitch { Flaw }

pub table PullResult | label: Str {
  pulls_out          | "The thread pulls out"
  gapes              | "It gapes"
  snaps              | "The thread snaps"
  grins              | "It grins open"
  tears              | "The cloth tears"
  holds              | "It holds"
}

pub data Pull { outcome: PullResult, causes: List<Fault> }

pub fn pull_on(machine: Machine) -> Pull {
  claim if machine.can_sew() { result.outcome == first_row_that_fits(machine).outcome() }

  // A seam that gives way is given a cause, and each is something that really was wrong.
  claim result.causes.is_empty() == (result.outcome == :holds)
  claim if machine.can_sew() {
    every cause in result.causes { cause.affects(machine) }
  }

  // She's never told that a seam holds when its stitch doesn't suit the cloth.
  claim if result.outcome == :holds { Part.stitch.is_right_on(machine) }

  if sewing.upper_pull(machine) == 0 { return fails_by(:pulls_out, sewing.cause_of_slack(machine)) }
  if sewing.lower_pull(machine) == 0 { return fails_by(:pulls_out, :loose_bobbin) }

  skips = Fault.all.filter(cause => positions.any(at => sewing.skip_cause(machine, at) == cause))
  if not skips.is_empty() { return Pull { outcome: :gapes, causes: skips } }

  if Fault.needs_zigzag.affects(machine) { return fails_by(:snaps, :needs_zigzag) }
  if Fault.needs_straight.affects(machine) { return fails_by(:grins, :needs_straight) }
  if Fault.stitch_too_long.affects(machine) { return fails_by(:grins, :stitch_too_long) }
  if Fault.stitch_too_short.affects(machine) { return fails_by(:tears, :stitch_too_short) }
  if positions.any(at => stitch_at(machine, at).shows(:loop_below)) {
    return fails_by(:pulls_out, :tension_low)
  }

  Pull { outcome: :holds, causes: [] }
}

fn fails_by(outcome: PullResult, cause: Fault) -> Pull { Pull { outcome, causes: [cause] } }

// The manual's table of pulls, which is kept apart from the code on purpose.
type Row = ungripped | skips | straight_on_jersey | zigzag_elsewhere | long | short | loops | other

spec fn first_row_that_fits(machine: Machine) -> Row {
  if not grips_both_threads(machine) { return :ungripped }
  if sews_any(:skipped, machine) { return :skips }
  if machine.pattern == :straight and machine.fabric == :jersey { return :straight_on_jersey }
  if machine.pattern == :zigzag and machine.fabric != :jersey { return :zigzag_elsewhere }

  // 2.5 mm suits every fabric.
  if not length_suits(machine.length, machine.fabric) {
    return if machine.length > 5 { :long } else { :short }
  }

  if sews_any(:loop_below, machine) { :loops } else { :other }
}

spec fn sews_any(flaw: Flaw, machine: Machine) -> Bool {
  any position in 0..stitch_count { stitch_at(machine, position).shows(flaw) }
}

spec fn Row.outcome(self) -> PullResult {
  match self {
    :ungripped | :loops => :pulls_out
    :skips => :gapes
    :straight_on_jersey => :snaps
    :zigzag_elsewhere | :long => :grins
    :short => :tears
    :other => :holds
  }
}

// The table's last column. The causes of loops and skips are the ones that the debrief gives them.
pub proof fn a_pull_is_put_down_to_its_row(seam: Seam, cause: Fault) {
  require seam.machine.can_sew()
  claim pull_on(seam.machine).causes.has(cause) == match first_row_that_fits(seam.machine) {
    :ungripped => is_behind(cause, :loop_below, seam) or is_behind(cause, :loop_above, seam)
    :skips => is_behind(cause, :skipped, seam)
    :straight_on_jersey => cause == :needs_zigzag
    :zigzag_elsewhere => cause == :needs_straight
    :long => cause == :stitch_too_long
    :short => cause == :stitch_too_short
    :loops => cause == :tension_low
    :other => false
  }
}

spec fn is_behind(cause: Fault, flaw: Flaw, seam: Seam) -> Bool {
  any position in 0..stitch_count { seam.cause_of(flaw, position) == cause }
}

pub proof fn the_dial_changes_no_pull_outside_the_discs(one: Machine, other: Machine) {
  require not one.threading.is_in_discs
  require (one.threading, one.foot, one.needle, one.bobbin, one.fabric, one.pattern, one.length)
    == (
      other.threading,
      other.foot,
      other.needle,
      other.bobbin,
      other.fabric,
      other.pattern,
      other.length,
    )
  claim pull_on(one) == pull_on(other)
}
