import ../rules/helpers { machine_with }

// These words are all that a learner sees of a hint, so each is written out. Before you change one,
// check that it's still true of the machine in `machine_with`.
fn hint_about(fault: Fault) -> Hint {
  machine = machine_with(fault)
  hint_for(machine, machine.fabric) else panic("there's no hint")
}

fn nudge_for(fault: Fault) -> Text {
  scrap = machine_with(fault).fabric
  nudge(hint_about(fault).topic, scrap, scrap)
}

test nudge_for {
  :missed_discs     => "Look closely at the tension discs. The thread can only get between them if it’s threaded while the foot is up."
  :off_take_up      => "Follow the thread upward from the check spring. Does it reach the take-up lever?"
  :off_bar_guide    => "Follow the thread down to the needle. Is it still in the guide just above it?"
  :no_needle        => "The machine needs a needle. The heavier the cloth, the higher its number should be."
  :unthreaded       => "Lead the thread through the rest of the guides. The foot has to be up when it goes into the tension discs."
  :loose_bobbin     => "Look closely at the bobbin. Its thread needs tension too, which comes from a little spring."
  :foot_raised      => "The tension discs stay apart for as long as the presser foot is up."
  :needle_backward  => "Look closely at the needle. You shouldn’t be able to see its flat side from the front."
  :needle_too_fine  => "This is heavy cloth. Is the needle stout enough to go through without bending?"
  :needle_too_thick => "Think about the size of the hole that this needle makes in such light cloth."
  :needs_ballpoint  => "Jersey is knitted, and needs a point that slides between its yarns."
  :needle_blunt     => "Look closely at the needle’s point."
  :needs_zigzag     => "Jersey stretches. Can this stitch stretch with it?"
  :needs_straight   => "Woven cloth doesn’t stretch. Which stitch holds its layers closest together?"
  :stitch_too_long  => "Look at the stitch length. Are the locks close enough together to hold this cloth?"
  :stitch_too_short => "Look at the stitch length. How much cloth does it leave between one hole and the next?"
  :tension_low      => "The threading is right, but the upper thread isn’t pulling hard enough to lift the lock into this cloth."
  :tension_high     => "The threading is right, but the upper thread is pulling too hard for this cloth."
}

fn instruction_for(fault: Fault) -> Text { instruction(hint_about(fault).step) }

test instruction_for {
  :missed_discs     => "Press number 2, to pull the thread back as far as the tension discs."
  :off_take_up      => "Press number 4, to pull the thread back as far as the take-up lever."
  :off_bar_guide    => "Press number 5, to pull the thread back as far as the needle guide."
  :no_needle        => "Fit a new Universal 80 needle."
  :unthreaded       => "Lead the thread to the needle’s eye, number 6."
  :loose_bobbin     => "Rethread the bobbin."
  :foot_raised      => "Lower the presser foot."
  :needle_backward  => "Turn the needle round."
  :needle_too_fine  => "Fit a new Jeans 100 needle."
  :needle_too_thick => "Fit a new Fine 70 needle."
  :needs_ballpoint  => "Fit a new Ballpoint 80 needle."
  :needle_blunt     => "Fit a new Universal 80 needle."
  :needs_zigzag     => "Choose the zigzag stitch."
  :needs_straight   => "Choose the straight stitch."
  :stitch_too_long  => "Set the stitch length to 2."
  :stitch_too_short => "Set the stitch length to 3."
  :tension_low      => "Set the upper tension to 4."
  :tension_high     => "Set the upper tension to 4."
}

test instruction {
  :lead(:top_guide)        => "Lead the thread to the top guide, number 1."
  :lead(:check_spring)     => "Lead the thread to the check spring, number 3."
  :turn_dial(2)            => "Set the upper tension to 2."
  :turn_dial(6)            => "Set the upper tension to 6."
  :take_scrap(:tweed)      => "Choose a tweed scrap."
  :choose_pattern(:zigzag) => "Choose the zigzag stitch."
  :set_length(4)           => "Set the stitch length to 2."
}

test "the check that the proof rests on does hear talk of tension" {
  expect Fault.all.filter(fault => speaks_of_tension(nudge_toward(fault)))
    == [:tension_low, :tension_high]
  expect speaks_of_tension(instruction(:turn_dial(4)))
  expect speaks_of_tension("Turn the upper tension up.")
  expect speaks_of_tension("Tighten the tension discs.")
}
