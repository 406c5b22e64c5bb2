// What the page says about the things that are done to the machine.
import ../rules/machine { Machine, Refusal, Step }
import ../rules/setting { millimeters }

// Says what a step did, given the machine as it left it.
pub fn report(step: Step, machine: Machine) -> Text {
  done = match step {
    :lead(guide) => "You led the thread to {guide.noun}."
    :pull_out_of(guide) => "You pulled the thread back out of {guide.noun}."
    :slip(open) => "The thread has jumped out of {open.guide.noun}."
    :move_foot(:raised) => "The foot is up, and the tension discs are apart."
    :move_foot(:lowered) => "The foot is down, and the tension discs are closed."
    :turn_dial(dial) => "The dial is at {dial}."
    :fit_needle(kind) => "You fitted a new {kind.label} needle."
    :turn_needle => "You turned the needle round."
    :blunt_needle => "The needle hit a pin, and lost its point."
    :thread_bobbin(:under_spring) => "You rethreaded the bobbin, under its spring."
    :thread_bobbin(:loose) => "The bobbin thread has come out from under its spring."
    :take_scrap(fabric) => "The next scrap is {fabric.name}."
    :choose_pattern(pattern) => "You chose the {pattern.name} stitch."
    :set_length(length) => "The stitch length is {millimeters(length)} mm."
  }

  "{done} {what_is_next(machine)}".trim()
}

pub fn refusal(reason: Refusal, machine: Machine) -> Text {
  match reason {
    :out_of_order => "The guides go in order. {what_is_next(machine)}".trim()
    :no_needle => "There’s no needle yet. Fit one first."
  }
}

pub fn what_is_next(machine: Machine) -> Text {
  guide = machine.threading.next_guide() else return ""
  if guide == :eye and machine.needle is none {
    "Next, fit a needle."
  } else {
    "Next, thread {guide.noun}."
  }
}
