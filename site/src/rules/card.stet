// The hint card: what opens it, what it says, and which steps close it.
//
// "Hint" opens it on whatever the hints put first, and "How do I mend this?" on one cause. A step
// closes the two at different times. The bench also closes either when she sews or opens other
// work.
import ./fabric { Fabric }
import ./fault { Fault }
import ./hint { Hint, Topic, hint_for }
import ./machine { Machine, Step }
import ./repair { Repair }

// A hint comes in two strengths: a nudge toward the fault, and then the very next thing to do.
pub type Card = closed | nudge | instruction | mending(Repair)

// What an open card says, which words/hints.stet puts into words.
pub type Advice = nothing_is_wrong | nudge_toward(Topic) | next_step(Step)

// The card once she has asked for a hint, by "Hint" or by "Tell me what to do".
pub fn Card.after_asking_for_hint(self) -> Card {
  match self {
    :closed | :mending(_) => :nudge
    :nudge | :instruction => :instruction
  }
}

// `hint` is the one for this machine. Returns none if the card is closed.
pub fn Card.advice(self, machine: Machine, hint: Hint?) -> Advice? {
  match self {
    :closed => none
    :nudge => if hint is some(it) { :nudge_toward(it.topic) } else { :nothing_is_wrong }
    :instruction => if hint is some(it) { :next_step(it.step) } else { :nothing_is_wrong }
    :mending(repair) => :next_step(repair.step(machine) else panic("the card outlasted its repair"))
  }
}

// The card once a step has left the machine like this, and changed the hint from `before` to `now`.
pub fn Card.after_step(self, machine: Machine, before: Hint?, now: Hint?) -> Card {
  // A card about a cause stays just as long as it has something to say.
  claim if self is :mending(repair) {
    match result {
      :mending(rest) => rest == repair.following(machine) and rest.step(machine) is not none
      else => result == :closed and repair.step(machine) is none
    }
  }

  match self {
    :closed => :closed
    :nudge | :instruction => if hint_stays(before?.topic, now?.topic) { self } else { :closed }
    :mending(repair) => if repair.following(machine) is some(rest) {
      :mending(rest)
    } else {
      :closed
    }
  }
}

// A hint follows her through any rethreading, but doesn't give away the next fault.
fn hint_stays(before: Topic?, now: Topic?) -> Bool {
  match (before, now) {
    (_, some(:fault(:unthreaded | :foot_raised))) => true
    (some(:fault(was)), some(:fault(fault))) => was.is_same_trouble_as(fault)
    else => now == before
  }
}

// Wherever she sets the tension or the length that a hint is about, it closes just if that suits.
pub proof fn a_hint_stays_until_its_setting_suits(
  card: Card,
  machine: Machine,
  wanted: Fabric,
  fault: Fault,
  step: Step,
) {
  require card is :nudge | :instruction and hint_for(machine, wanted)?.topic == :fault(fault)
  require (fault, step) is (:tension_low | :tension_high, :turn_dial(_))
    | (:stitch_too_long | :stitch_too_short, :set_length(_))

  spec next = machine.after([step])
  claim card.after_step(next, hint_for(machine, wanted), hint_for(next, wanted))
    == if fault.is_mended_on(next) { Card.closed } else { card }
}
