// What the hint card says.
import ../rules/card { Advice }
import ../rules/fabric { Fabric }
import ../rules/fault { Fault, Part }
import ../rules/hint { Hint, Topic, hint_for }
import ../rules/machine { Machine, Step }
import ../rules/needle { NeedleKind }
import ../rules/setting { millimeters }
import ../rules/threading { Guide }

pub fn wording(advice: Advice, scrap: Fabric, wanted: Fabric) -> Text {
  match advice {
    :nothing_is_wrong => "Nothing is wrong for {scrap.name}. Sew a test seam, and see."
    :nudge_toward(topic) => nudge(topic, scrap, wanted)
    :next_step(step) => instruction(step)
  }
}

fn nudge(topic: Topic, scrap: Fabric, wanted: Fabric) -> Text {
  match topic {
    :fault(fault) => nudge_toward(fault)
    :wrong_scrap => "This job is on {wanted.name}, and the scrap is {scrap.name}."
  }
}

table nudge_toward(fault: Fault) -> Str {
  :missed_discs     => "Look closely at the tension discs. The thread can only get between them if it’s threaded while the foot is up."
  :off_take_up      => "Follow the thread upward from the check spring. Does it reach the take-up lever?"
  :off_bar_guide    => "Follow the thread down to the needle. Is it still in the guide just above it?"
  :no_needle        => "The machine needs a needle. The heavier the cloth, the higher its number should be."
  :unthreaded       => "Lead the thread through the rest of the guides. The foot has to be up when it goes into the tension discs."
  :loose_bobbin     => "Look closely at the bobbin. Its thread needs tension too, which comes from a little spring."
  :foot_raised      => "The tension discs stay apart for as long as the presser foot is up."
  :needle_backward  => "Look closely at the needle. You shouldn’t be able to see its flat side from the front."
  :needle_too_fine  => "This is heavy cloth. Is the needle stout enough to go through without bending?"
  :needle_too_thick => "Think about the size of the hole that this needle makes in such light cloth."
  :needs_ballpoint  => "Jersey is knitted, and needs a point that slides between its yarns."
  :needle_blunt     => "Look closely at the needle’s point."
  :needs_zigzag     => "Jersey stretches. Can this stitch stretch with it?"
  :needs_straight   => "Woven cloth doesn’t stretch. Which stitch holds its layers closest together?"
  :stitch_too_long  => "Look at the stitch length. Are the locks close enough together to hold this cloth?"
  :stitch_too_short => "Look at the stitch length. How much cloth does it leave between one hole and the next?"
  :tension_low      => "The threading is right, but the upper thread isn’t pulling hard enough to lift the lock into this cloth."
  :tension_high     => "The threading is right, but the upper thread is pulling too hard for this cloth."
}

fn instruction(step: Step) -> Text {
  match step {
    :lead(guide) => "Lead the thread to {guide.noun}, number {Int(guide) + 1}."
    :pull_out_of(guide) =>
      "Press number {Int(guide) + 1}, to pull the thread back as far as {guide.noun}."
    :move_foot(:raised) => "Raise the presser foot, to part the tension discs."
    :move_foot(:lowered) => "Lower the presser foot."
    :turn_dial(dial) => "Set the upper tension to {dial}."
    :fit_needle(kind) => "Fit a new {kind.label} needle."
    :turn_needle => "Turn the needle round."
    :thread_bobbin(:under_spring) => "Rethread the bobbin."
    :take_scrap(fabric) => "Choose a {fabric.name} scrap."
    :choose_pattern(pattern) => "Choose the {pattern.name} stitch."
    :set_length(length) => "Set the stitch length to {millimeters(length)}."
    :slip(_) | :blunt_needle | :thread_bobbin(:loose) => panic("this step mends nothing")
  }
}

// Any talk of tension counts, apart from two phrases that are about where a thread goes.
fn speaks_of_tension(words: Str) -> Bool {
  rest =
    words.lower_ascii().replace("tension discs", "").replace("its thread needs tension too", "")
  ["tension", "dial", "tight", "loosen", "looser", "slacken", "pulling"].any(
    word => rest.contains(word)
  )
}

// The build reads the words for the proof below, and keeps those that leave the tension alone.
const safe_to_nudge: List<Fault> =
  Fault.all.filter(fault => not speaks_of_tension(nudge_toward(fault)))

const safe_to_spell_out: List<Step> =
  thread_and_needle_steps().filter(step => not speaks_of_tension(instruction(step)))

// Every step that a hint may ask for, other than setting the dial or the stitch, or changing the
// scrap.
fn thread_and_needle_steps() -> List<Step> {
  Guide.all.map(guide => Step.lead(guide))
    + Guide.all.map(guide => Step.pull_out_of(guide))
    + NeedleKind.all.map(kind => Step.fit_needle(kind))
    + [:move_foot(:raised), :move_foot(:lowered), :turn_needle, :thread_bobbin(:under_spring)]
}

pub proof fn the_words_put_threading_before_tension(machine: Machine, wanted: Fabric, hint: Hint) {
  require hint_for(machine, wanted) == hint
  require not Part.upper_threading.is_right_on(machine) or not Part.bobbin.is_right_on(machine)
  claim hint.topic is :fault(fault)
    and safe_to_nudge.has(fault)
    and safe_to_spell_out.has(hint.step)

  // Those are the words that are shown.
  claim hint.topic is :fault(fault)
    and nudge(hint.topic, machine.fabric, wanted) == nudge_toward(fault)
}
