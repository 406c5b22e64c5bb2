import ../rules/helpers { Setup, machine_with }
import ../rules/machine { Dial, Machine }
import ../rules/pull { pull_on }

// Each finding as the debrief gives it. Before you change any of the words below, check that
// they're still true of the machine in `machine_with`.
fn debrief_for(fault: Fault) -> List<Text> {
  Seam { machine: machine_with(fault) }.findings()
    .flat_map(finding => ["{finding.cause.label}: {finding.flaw.many}", "{explanation(finding)}"])
}

test debrief_for {
  :missed_discs     => ["Thread not in the tension discs: loops underneath", "It was threaded with the foot down, so the closed discs never took the thread in. Nothing holds it tight enough to draw each loop back up, and the dial does nothing."]
  :off_take_up      => ["Thread out of the take-up lever: loops underneath", "This lever draws each loop back up once it has gone round the bobbin. Without it, the loop stays where the hook dropped it."]
  :off_bar_guide    => ["Thread out of the needle guide: skipped stitches", "The guide keeps the thread in the needle’s groove. Out of it, the loop sometimes twists away from the hook."]
  :loose_bobbin     => ["Bobbin thread not under its spring: loops on top", "Nothing holds the bobbin thread back, so the upper thread hauls it right through the cloth."]
  :foot_raised      => ["Presser foot left up: loops underneath", "A raised foot holds the tension discs apart. That’s right for threading, but leaves no tension for sewing."]
  :needle_backward  => ["Needle in backward: skipped stitches", "The hook reaches the thread through a notch in the back of the needle. With the notch facing away, it mostly misses."]
  :needle_too_fine  => ["Needle too fine: skipped stitches", "A thin needle bends in heavy cloth, and carries the thread out of the hook’s reach."]
  :needle_too_thick => ["Needle too thick: puckers", "A thick needle shoves fine yarns aside, until the cloth has nowhere to go but up."]
  :needs_ballpoint  => ["Wrong point for a knit: skipped stitches", "A sharp point snags a knit, which rides up with the needle, so no loop forms for the hook to catch."]
  :needle_blunt     => ["Blunt needle: skipped stitches", "A blunt point punches the cloth down before it goes through, which spoils the loop that the hook has to catch."]
  :stitch_too_long  => ["Stitch too long: puckers", "Such limp cloth can’t stay flat under a long stitch, so it buckles between the holes."]
  :tension_low      => ["Upper tension too low: knots underneath", "The upper thread loses its tug of war with the bobbin thread, so the lock is never drawn up into the cloth."]
  :tension_high     => ["Upper tension too high: knots on top", "The upper thread wins its tug of war by too much, and drags the bobbin thread to the top."]
}

test "a pucker from too much tension has an explanation of its own" {
  finding = Seam { machine: Machine.ready(:voile, :fine, 6) }.findings()[1]
  expect finding.flaw == :pucker
  expect explanation(finding)
    == "The thread is pulled harder than this cloth can resist, so it gathers the seam like a drawstring."
}

test pull_explanation {
  :missed_discs     => "A slack loop grips nothing, so the thread slides out under strain."
  :needle_blunt     => "Nothing joins the layers at a skipped stitch, so they part there."
  :needs_zigzag     => "A knit stretches, and a straight line of thread can’t. A zigzag opens out like a spring, and gives with the cloth."
  :needs_straight   => "A zigzag has slack from side to side. Woven cloth has no stretch to take that up, so the layers part and the thread shows between them."
  :stitch_too_long  => "The locks are too far apart to hold the layers together, so the seam opens between them. That’s fine for basting, which is meant to come out."
  :stitch_too_short => "The holes are so close together that they perforate the cloth, and it tears along them like a postage stamp."
}

test "each cause of a pull is explained by what it did to the seam, and never by the bobbin" (
  setup: Setup,
) {
  pulled = pull_on(setup.machine())
  for words in pulled.causes.map(cause => "{pull_explanation(cause)}") {
    expect words.contains("slack loop") == (pulled.outcome == :pulls_out)
    expect words.contains("skipped stitch") == (pulled.outcome == :gapes)
    expect not points_at_the_bobbin(words)
  }
}

test "the check that the proof rests on does hear the bobbin being blamed" {
  expect not spares_the_bobbin.has(:loose_bobbin)
  expect points_at_the_bobbin("The bobbin is to blame.")
}

fn replies(machine: Machine) -> List<Text> {
  Part.all.map(guess => "{guess.label}? {reply(Seam { machine }, guess)}")
}

test "each guess about a thread that missed the discs gets its own reply" {
  expect replies(machine_with(:missed_discs).after([:turn_dial(9)])) == [
    "Bobbin? Nearly everyone blames the bobbin. But look at the color of those loops: that’s the upper thread.",
    "Upper threading? Yes, the upper threading left its mark on this seam.",
    "Tension dial? The dial does nothing while the thread is outside the discs. Put the threading right first.",
    "Needle? No, it wasn’t the needle.",
    "Presser foot? Close. The foot was right for sewing, but not while the machine was being threaded.",
    "Stitch setting? No, it wasn’t the stitch setting.",
  ]
}

test "a reply doesn't speak of loops or of the discs when they aren't the trouble" {
  expect replies(machine_with(:needle_blunt)) == [
    "Bobbin? No, it wasn’t the bobbin.",
    "Upper threading? No, it wasn’t the upper threading.",
    "Tension dial? No, it wasn’t the tension dial.",
    "Needle? Yes, the needle left its mark on this seam.",
    "Presser foot? No, it wasn’t the presser foot.",
    "Stitch setting? No, it wasn’t the stitch setting.",
  ]
}

test "even a bobbin that's loose isn't blamed for loops underneath" {
  machine = machine_with(each(Fault.missed_discs, Fault.off_take_up, Fault.foot_raised))
  expect reply(Seam { machine: machine.after([:thread_bobbin(:loose)]) }, :bobbin)
    == "Something is wrong with the bobbin too, but it isn’t what you’re seeing here. Mend what’s listed here first."
}

test "with the thread outside the discs, no reply gives away how the dial is set" (
  setup: Setup,
  dial: Dial,
) {
  machine = Setup { ..setup, foot_for_threading: :lowered }.machine()
  expect replies(machine) == replies(machine.after([:turn_dial(dial)]))
}

test "a reply says yes just when the debrief goes on to name that part" (
  setup: Setup,
  guess: Part,
  is_pulled: Bool,
) {
  seam = Seam { machine: setup.machine(), is_pulled }
  expect reply(seam, guess).starts_with("Yes")
    == (seam.findings().any(finding => finding.cause.part == guess)
      or (is_pulled and pull_on(seam.machine).causes.any(cause => cause.part == guess)))
}

test "the numbers of any stitches read back as those stitches" (picked: List<Position>) {
  positions = Set.of(picked).keys().sorted()
  var named = List<Int>()
  for run in stitch_numbers(positions).replace(",", "").words().list()[1..] {
    ends = run.split_text("–").list().filter_map(number => number.to_int())
    for number in ends[0]..=ends[ends.size - 1] { named.push(number) }
  }

  expect named == positions.map(position => position + 1)
}
