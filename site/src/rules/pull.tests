import ./helpers { Setup, machine_with }
import ./machine { Dial, Step }
import ./needle { Needle }
import ./setting { Length }

fn said_of(machine: Machine) -> Text {
  pulled = pull_on(machine)
  "{pulled.outcome.label}: {pulled.causes.map(cause => cause.label).join(", ")}"
}

fn pull_with(fault: Fault) -> Text { said_of(machine_with(fault)) }

test pull_with {
  :missed_discs     => "The thread pulls out: Thread not in the tension discs"
  :off_take_up      => "The thread pulls out: Thread out of the take-up lever"
  :foot_raised      => "The thread pulls out: Presser foot left up"
  :loose_bobbin     => "The thread pulls out: Bobbin thread not under its spring"
  :off_bar_guide    => "It gapes: Thread out of the needle guide"
  :needle_backward  => "It gapes: Needle in backward"
  :needle_too_fine  => "It gapes: Needle too fine"
  :needs_ballpoint  => "It gapes: Wrong point for a knit"
  :needle_blunt     => "It gapes: Blunt needle"
  :needs_zigzag     => "The thread snaps: Straight stitch on a knit"
  :needs_straight   => "It grins open: Zigzag on woven cloth"
  :stitch_too_long  => "It grins open: Stitch too long"
  :stitch_too_short => "The cloth tears: Stitch too short"
  :needle_too_thick => "It holds: "
  :tension_low      => "It holds: "
  :tension_high     => "It holds: "
}

test "with everything wrong, each repair brings up the next row of the table" {
  var machine = Setup {
    fabric: :denim,
    needle: Needle { kind: :fine, is_blunt: true },
    dial: 3,
    bobbin: :loose,
    foot: :raised,
    pattern: :zigzag,
    length: 8,
  }.machine()

  repairs: List<(Text, List<Step>)> = [
    ("The thread pulls out: Presser foot left up", [:move_foot(:lowered)]),
    ("The thread pulls out: Bobbin thread not under its spring", [:thread_bobbin(:under_spring)]),
    ("It gapes: Needle too fine, Blunt needle", [:fit_needle(:jeans), :lead(:eye)]),
    ("It grins open: Zigzag on woven cloth", [:choose_pattern(:straight)]),
    ("It grins open: Stitch too long", [:set_length(4)]),
    ("The cloth tears: Stitch too short", [:set_length(7)]),
    ("The thread pulls out: Upper tension too low", [:turn_dial(4)]),
    ("It holds: ", []),
  ]
  for (words, steps) in repairs {
    expect said_of(machine) == words
    machine = machine.after(steps)
  }
}

test "a straight stitch snaps on jersey, at any length and any tension" (
  length: Length,
  dial: Dial,
) {
  expect pull_on(Machine.ready(:jersey, :ballpoint, dial).after([:set_length(length)])).outcome
    == :snaps
}
