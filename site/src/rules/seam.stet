// A test seam, and the debrief that connects each of its flaws to a cause.
import ./fault { Fault, Part }
import ./machine { Machine }
import ./pull { Pull, pull_on }
import ./sewing { Position, can_go_unseen, positions, stitch_at, stitch_count }
import ./stitch { Flaw, Stitch }

// A seam keeps the machine as it was when it sewed, since all the rest follows from that.
pub data Seam { machine: Machine, is_pulled: Bool = false }

// The stitches that show one flaw for one reason.
pub data Finding { flaw: Flaw, cause: Fault, positions: List<Position> }

pub fn Seam.stitches(self) -> List<Stitch> {
  claim result.size == stitch_count
  claim every position in 0..stitch_count { result[position] == stitch_at(@machine, position) }

  positions.map(position => stitch_at(@machine, position))
}

pub fn Seam.is_sound(self) -> Bool {
  claim if @machine.can_sew() {
    result == every found: Fault {
      not found.affects(@machine) or can_go_unseen(found, @machine.fabric)
    }
  }

  @stitches().all(stitch => stitch.is_sound())
}

// A seam is `doubtful` if it has no flaw but would fail a pull, and hasn't had one yet.
pub type Standing = good | doubtful | faulty

pub fn Seam.standing(self) -> Standing {
  claim (result == :good) == (@is_sound() and pull_on(@machine).outcome == :holds)

  // Nobody is told that nothing was wrong when something was.
  claim if @machine.can_sew() {
    (result == :good) == every found: Fault { not found.affects(@machine) }
  }

  // She's asked what's to blame just when the debrief has a cause to give her.
  claim (result == :faulty) == any cause: Fault { @is_marked_by(cause) }

  if not @is_sound() { return :faulty }
  if pull_on(@machine).outcome == :holds { return :good }
  if @is_pulled { :faulty } else { :doubtful }
}

pub fn Seam.count(self, flaw: Flaw) -> Int { @stitches().count(stitch => stitch.shows(flaw)) }

// What its pull showed, or none if it hasn't had one.
pub fn Seam.pull_shown(self) -> Pull? {
  if @is_pulled { pull_on(@machine) } else { none }
}

pub fn Seam.looks_like(self, other: Seam) -> Bool {
  (@machine.pattern, @machine.length) == (other.machine.pattern, other.machine.length)
    and @stitches() == other.stitches()
}

// A manual's troubleshooting chart. A slack thread shows on the far side of the cloth, a skip comes
// from the needle or its guide, and a pucker from too hard a pull, too big a hole or too long a
// stitch.
spec fn can_make(cause: Fault, flaw: Flaw) -> Bool {
  match flaw {
    :loop_below => cause is :missed_discs | :off_take_up | :foot_raised | :tension_low
    :knot_below => cause == :tension_low
    :loop_above => cause == :loose_bobbin
    :knot_above => cause == :tension_high
    :skipped => cause is :off_bar_guide | :needle_backward | :needle_too_fine | :needs_ballpoint
      | :needle_blunt
    :pucker => cause is :tension_high | :needle_too_thick | :stitch_too_long
  }
}

// Why this stitch shows this flaw, or none if it doesn't.
pub fn Seam.cause_of(self, flaw: Flaw, position: Position) -> Fault? {
  // Every flaw is given a cause, and the cause is something that really was wrong.
  claim (result is not none) == stitch_at(@machine, position).shows(flaw)
  claim if @machine.can_sew() and result is some(cause) { cause.affects(@machine) }

  // It's also something that can make that flaw.
  claim if result is some(cause) { can_make(cause, flaw) }

  // Of several reasons for a loop underneath, it's the one that should be put right first.
  claim if flaw == :loop_below and result is some(cause) {
    every other: Fault {
      if other.affects(@machine) and can_make(other, flaw) { Int(cause) <= Int(other) }
    }
  }

  // Nobody is sent to the bobbin for loops underneath, or to a dial that's doing nothing.
  claim if flaw == :loop_below and result is some(cause) { cause.part != :bobbin }
  claim if not @machine.threading.is_in_discs and result is some(cause) { cause.part != :dial }

  if not stitch_at(@machine, position).shows(flaw) { return none }
  match flaw {
    :loop_below | :knot_below => sewing.cause_of_slack(@machine)
    :loop_above | :knot_above => if @machine.bobbin == :loose {
      :loose_bobbin
    } else {
      :tension_high
    }
    :skipped => sewing.skip_cause(@machine, position)
    :pucker => if sewing.gathering(@machine, position) > 0 {
      :tension_high
    } else if sewing.buckling(@machine, position) > 0 {
      :stitch_too_long
    } else {
      :needle_too_thick
    }
  }
}

// The cause is enough by itself. Whatever else is put right, that stitch keeps its flaw.
pub proof fn a_flaw_lasts_as_long_as_its_cause(
  seam: Seam,
  flaw: Flaw,
  position: Position,
  cause: Fault,
  later: Machine,
) {
  require seam.machine.can_sew() and seam.cause_of(flaw, position) == cause
  require later.can_sew() and later.fabric == seam.machine.fabric
  require every other: Fault {
    if other.affects(later) { other.affects(seam.machine) }
  }

  require cause.affects(later) and (cause.part != :dial or later.dial == seam.machine.dial)
  claim stitch_at(later, position).shows(flaw)
}

// The findings come in the order in which their causes should be put right.
pub fn Seam.findings(self) -> List<Finding> {
  // No finding that has any stitches is left out.
  claim every cause: Fault {
    every flaw: Flaw {
      @finding(flaw, cause).positions.is_empty() or result.has(@finding(flaw, cause))
    }
  }

  // And none is made up.
  claim every listed in result {
    listed == @finding(listed.flaw, listed.cause) and not listed.positions.is_empty()
  }

  var found = List<Finding>()
  for done, cause in Fault.all {
    invariant every earlier: Fault {
      every flaw: Flaw { Int(earlier) >= done or found.has(@finding(flaw, earlier)) }
    }

    invariant every listed in found { listed == @finding(listed.flaw, listed.cause) }

    found.append(Flaw.all.map(flaw => @finding(flaw, cause)))
  }

  found.filter(finding => not finding.positions.is_empty())
}

spec fn Seam.is_flawed_by(self, cause: Fault) -> Bool {
  any position in 0..stitch_count {
    any flaw: Flaw { @cause_of(flaw, position) == cause }
  }
}

// This goes by all that the seam has shown so far.
pub spec fn Seam.is_marked_by(self, cause: Fault) -> Bool {
  @is_flawed_by(cause) or (@is_pulled and pull_on(@machine).causes.has(cause))
}

pub fn Seam.causes(self) -> List<Fault> {
  claim every cause: Fault { result.has(cause) == @is_marked_by(cause) }

  of_flaws = @causes_of_flaws()
  of_pull = @pull_shown()?.causes else []
  Fault.all.filter(cause => of_flaws.has(cause) or of_pull.has(cause))
}

// The notebook asks this of every seam, so it doesn't go by way of the findings, which take longer.
fn Seam.causes_of_flaws(self) -> List<Fault?> {
  claim every cause: Fault { result.has(cause) == @is_flawed_by(cause) }

  var found = List<Fault?>()
  for position in 0..stitch_count {
    invariant every cause: Fault {
      found.has(cause) == any earlier in 0..position {
        any flaw: Flaw { @cause_of(flaw, earlier) == cause }
      }
    }

    found.append(Flaw.all.map(flaw => @cause_of(flaw, position)))
  }

  found
}

fn Seam.finding(self, flaw: Flaw, cause: Fault) -> Finding {
  claim result.flaw == flaw and result.cause == cause
  claim every position in 0..stitch_count {
    result.positions.has(position) == (@cause_of(flaw, position) == cause)
  }

  claim result.positions.is_empty()
    == every position in 0..stitch_count { @cause_of(flaw, position) != cause }

  Finding {
    flaw,
    cause,
    positions: positions.filter(position => @cause_of(flaw, position) == cause),
  }
}

// A guess is `hidden` if the part is at fault, but the seam hasn't shown that. It's
// `too_early` if it's at a dial that was doing nothing, whose setting is then best left unjudged.
pub type Verdict = right | hidden | wrong | too_early

pub fn Seam.judge(self, guess: Part) -> Verdict {
  claim (result == :right) == any cause: Fault { cause.part == guess and @is_marked_by(cause) }
  claim (result == :too_early) == (guess == :dial and not @machine.threading.is_in_discs)
  claim if @machine.can_sew() and result != :too_early {
    (result == :wrong) == every found: Fault { found.part != guess or not found.affects(@machine) }
  }

  // Nobody is told that it was the bobbin when there's a loop underneath, or that anything is wrong
  // with the dial when the thread missed the discs.
  claim if guess == :bobbin and result == :right {
    every position in 0..stitch_count { not stitch_at(@machine, position).shows(:loop_below) }
  }

  claim if guess == :dial and result is :right | :hidden { @machine.threading.is_in_discs }

  if guess == :dial and not @machine.threading.is_in_discs { return :too_early }
  if @causes().any(cause => cause.part == guess) { return :right }
  if fault.faults_of(@machine).any(found => found.part == guess) { :hidden } else { :wrong }
}
