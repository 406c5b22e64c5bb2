// A spell of work at one machine, with a record of each seam that it has sewn.
import ./fault { Part }
import ./machine { Machine, Refusal, Step }
import ./seam { Seam }

// A seam's causes are kept back until the learner has had the chance to work them out.
pub type Answer = pending | blamed(Part) | passed

// `steps` are those that were taken since the seam before.
pub data Trial { steps: List<Step>, seam: Seam, answer: Answer = :pending }

pub type Session {
  pub readonly as_found: Machine,
  pub readonly machine: Machine,
  pub readonly trials: List<Trial> = [],
  untested_steps: List<Step> = [],
}
  // The debrief's claims rely on this.
  claim every trial in @trials { trial.seam.machine.can_sew() }

// If the machine can sew, it comes with the last seam that its owner made.
pub fn Session.new(machine: Machine) -> Session {
  claim result.as_found == machine and result.machine == machine

  var session = Session { as_found: machine, machine }
  _ = session.sew()
  session
}

pub fn Session.adjust(edit self, step: Step) -> Refusal? {
  claim identical(@trials, old @trials) and @as_found == old @as_found

  // The machine gets that step and no other, so what's proved of one step holds here too.
  claim @machine == (old @machine).after([step])

  refusal = @machine.apply(step)
  if refusal is none { @untested_steps.push(step) }
  refusal
}

// Returns false if the needle isn't threaded.
pub fn Session.sew(edit self) -> Bool {
  claim result == @machine.can_sew()
  claim if result { @trials.last()?.seam == Seam { machine: @machine } }

  // Sewing changes neither the machine nor any earlier seam.
  claim @machine == old @machine and @as_found == old @as_found
  claim @trials.size == old @trials.size + if result { 1 } else { 0 }
  claim every index, trial in old @trials { @trials[index] == trial }

  if not @machine.can_sew() { return false }
  @trials.push(Trial { steps: replace(edit @untested_steps, []), seam: Seam { machine: @machine } })
  true
}

pub fn Session.give_answer(edit self, index: Int, answer: Answer) {
  claim @machine == old @machine and @as_found == old @as_found
  claim @trials.size == old @trials.size
  claim every at, trial in old @trials {
    @trials[at] == if at == index { Trial { ..trial, answer } } else { trial }
  }

  @trials[index].answer = answer
}

// The work is done by a sound seam on the fabric that the machine came with.
pub fn Session.is_done_by(self, trial: Trial) -> Bool {
  spec sewn_by = trial.seam.machine
  claim if sewn_by.can_sew() {
    result
      == (sewn_by.fabric == @as_found.fabric and every part: Part { part.is_right_on(sewn_by) })
  }

  trial.seam.machine.fabric == @as_found.fabric and trial.seam.is_sound()
}

pub fn Session.is_done(self) -> Bool { @trials.any(trial => @is_done_by(trial)) }
