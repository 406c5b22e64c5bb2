// How the debrief explains what went wrong.
import ../rules/fault { Fault, Part }
import ../rules/seam { Finding, Seam }
import ../rules/sewing { Position }

// The faults that can make a flaw. Of the rest, two stop the machine from sewing, and only a pull
// shows up the others.
const flaw_causes: List<Fault> = Fault.all.filter(
  fault => fault is not :no_needle | :unthreaded | :needs_zigzag | :needs_straight
    | :stitch_too_short
)

// Says how the cause led to the flaw.
pub fn explanation(finding: Finding) -> Str {
  require flaw_causes.has(finding.cause)
  claim never panics

  match finding.cause {
    :missed_discs => "It was threaded with the foot down, so the closed discs never took the thread in. Nothing holds it tight enough to draw each loop back up, and the dial does nothing."
    :off_take_up => "This lever draws each loop back up once it has gone round the bobbin. Without it, the loop stays where the hook dropped it."
    :off_bar_guide => "The guide keeps the thread in the needle’s groove. Out of it, the loop sometimes twists away from the hook."
    :loose_bobbin =>
      "Nothing holds the bobbin thread back, so the upper thread hauls it right through the cloth."
    :foot_raised => "A raised foot holds the tension discs apart. That’s right for threading, but leaves no tension for sewing."
    :needle_backward => "The hook reaches the thread through a notch in the back of the needle. With the notch facing away, it mostly misses."
    :needle_too_fine =>
      "A thin needle bends in heavy cloth, and carries the thread out of the hook’s reach."
    :needle_too_thick =>
      "A thick needle shoves fine yarns aside, until the cloth has nowhere to go but up."
    :needs_ballpoint => "A sharp point snags a knit, which rides up with the needle, so no loop forms for the hook to catch."
    :needle_blunt => "A blunt point punches the cloth down before it goes through, which spoils the loop that the hook has to catch."
    :stitch_too_long =>
      "Such limp cloth can’t stay flat under a long stitch, so it buckles between the holes."
    :tension_low => "The upper thread loses its tug of war with the bobbin thread, so the lock is never drawn up into the cloth."
    :tension_high if finding.flaw == :pucker => "The thread is pulled harder than this cloth can resist, so it gathers the seam like a drawstring."
    :tension_high =>
      "The upper thread wins its tug of war by too much, and drags the bobbin thread to the top."
    :no_needle | :unthreaded | :needs_zigzag | :needs_straight | :stitch_too_short =>
      panic("that makes no flaw")
  }
}

pub proof fn every_finding_has_an_explanation(seam: Seam, finding: Finding) {
  require seam.findings().has(finding)
  claim flaw_causes.has(finding.cause)
}

// Says how the cause made the seam give way when it was pulled.
pub fn pull_explanation(cause: Fault) -> Str {
  match cause {
    :missed_discs | :off_take_up | :foot_raised | :loose_bobbin | :tension_low =>
      "A slack loop grips nothing, so the thread slides out under strain."
    :off_bar_guide | :needle_backward | :needle_too_fine | :needs_ballpoint | :needle_blunt =>
      "Nothing joins the layers at a skipped stitch, so they part there."
    :needs_zigzag => "A knit stretches, and a straight line of thread can’t. A zigzag opens out like a spring, and gives with the cloth."
    :needs_straight => "A zigzag has slack from side to side. Woven cloth has no stretch to take that up, so the layers part and the thread shows between them."
    :stitch_too_long => "The locks are too far apart to hold the layers together, so the seam opens between them. That’s fine for basting, which is meant to come out."
    :stitch_too_short => "The holes are so close together that they perforate the cloth, and it tears along them like a postage stamp."
    :no_needle | :unthreaded | :needle_too_thick | :tension_high => panic("no pull fails for that")
  }
}

// Any mention of the bobbin counts, apart from two phrases in which it's only a bystander.
fn points_at_the_bobbin(words: Str) -> Bool {
  rest = words.lower_ascii()
    .replace("gone round the bobbin", "")
    .replace("loses its tug of war with the bobbin thread", "")
  ["bobbin", "lower thread", "bottom thread"].any(word => rest.contains(word))
}

fn account_of_loops(cause: Fault) -> Text {
  "{cause.label}. {explanation(Finding { flaw: :loop_below, cause, positions: [] })}"
}

// The build reads the words for the proof below.
const spares_the_bobbin: List<Fault> =
  flaw_causes.filter(cause => not points_at_the_bobbin(account_of_loops(cause)))

pub proof fn loops_underneath_are_never_put_down_to_the_bobbin(seam: Seam, finding: Finding) {
  require seam.findings().has(finding) and finding.flaw == :loop_below
  claim spares_the_bobbin.has(finding.cause)

  // Those are the words that are shown, whichever stitches have the loops.
  claim explanation(finding) == explanation(Finding { ..finding, positions: [] })
}

pub fn reply(seam: Seam, guess: Part) -> Text {
  claim if guess == :dial and not seam.machine.threading.is_in_discs {
    result
      == "The dial does nothing while the thread is outside the discs. Put the threading right first."
  }

  match seam.judge(guess) {
    :right => "Yes, {guess.noun} left its mark on this seam."
    :hidden => "Something is wrong with {guess.noun} too, but it isn’t what you’re seeing here. Mend what’s listed here first."
    :too_early =>
      "The dial does nothing while the thread is outside the discs. Put the threading right first."
    :wrong if guess == :bobbin and seam.count(:loop_below) > 0 => "Nearly everyone blames the bobbin. But look at the color of those loops: that’s the upper thread."
    :wrong if guess == :foot and seam.causes().has(:missed_discs) =>
      "Close. The foot was right for sewing, but not while the machine was being threaded."
    :wrong => "No, it wasn’t {guess.noun}."
  }
}

// Names stitches as a person counts them, from 1, with each run of neighbors as a range.
pub fn stitch_numbers(positions: [Position]) -> Text {
  var runs = List<(Int, Int)>()
  for position in positions {
    number = position + 1
    if edit runs.last() is some(run) and run.1 == number - 1 {
      run.1 = number
    } else {
      runs.push((number, number))
    }
  }

  noun = if positions.size == 1 { "stitch" } else { "stitches" }
  ranges = runs.map(((first, last)) => if first == last { "{first}" } else { "{first}–{last}" })
  "{noun} {ranges.join(", ")}"
}

expect stitch_numbers([2, 6, 7, 8, 12]) == "stitches 3, 7–9, 13"
expect stitch_numbers([0]) == "stitch 1"
