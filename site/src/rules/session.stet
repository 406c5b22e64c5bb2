// A spell of work at one machine, with a record of each seam that it has sewn.
import ./fault { Part }
import ./machine { Machine, Refusal, Step }
import ./seam { Seam }

// A seam's causes are kept back until the learner has had the chance to work them out.
pub type Answer = pending | blamed(Part) | passed

// `steps` are those that were taken since the seam before.
pub data Trial { steps: List<Step>, seam: Seam, answer: Answer = :pending }

pub type Session {
  pub readonly as_found: Machine,
  pub readonly machine: Machine,
  pub readonly trials: List<Trial> = [],
  untested_steps: List<Step> = [],
}
  // The debrief's claims rely on this.
  claim every trial in @trials { trial.seam.machine.can_sew() }

  // Each machine follows from the one before by the steps that are noted, which is what lets a
  // session be saved as its steps.
  claim every index, trial in @trials {
    after_all(machine_before(@as_found, @trials, index), trial.steps) == trial.seam.machine
  }

  claim after_all(machine_before(@as_found, @trials, @trials.size), @untested_steps) == @machine

spec fn machine_before(as_found: Machine, trials: [Trial], index: Int) -> Machine {
  if 0 < index <= trials.size { trials[index - 1].seam.machine } else { as_found }
}

// The machine as these steps leave it, or none if any of them is refused.
spec fn after_all(start: Machine, steps: [Step]) -> Machine? {
  last = steps.last() else return start
  after_one(try after_all(start, steps[..steps.size - 1]), last)
}

fn after_one(start: Machine, step: Step) -> Machine? {
  var machine = start
  if machine.apply(step) is none { machine } else { none }
}

// If the machine can sew, it comes with the last seam that its owner made.
pub fn Session.new(machine: Machine) -> Session {
  claim result.as_found == machine and result.machine == machine

  var session = Session { as_found: machine, machine }
  _ = session.sew()
  session
}

pub fn Session.adjust(edit self, step: Step) -> Refusal? {
  claim identical(@trials, old @trials) and @as_found == old @as_found

  // The machine gets that step and no other, so what's proved of one step holds here too.
  claim @machine == (old @machine).after([step])

  refusal = @machine.apply(step)
  if refusal is none { @untested_steps.push(step) }
  refusal
}

// Returns false if the needle isn't threaded.
pub fn Session.sew(edit self) -> Bool {
  claim result == @machine.can_sew()
  claim if result { @trials.last()?.seam == Seam { machine: @machine } }

  // Sewing changes neither the machine nor any earlier seam.
  claim @machine == old @machine and @as_found == old @as_found
  claim @trials.size == old @trials.size + if result { 1 } else { 0 }
  claim every index, trial in old @trials { @trials[index] == trial }

  if not @machine.can_sew() { return false }
  @trials.push(Trial { steps: replace(edit @untested_steps, []), seam: Seam { machine: @machine } })
  true
}

pub fn Session.give_answer(edit self, index: Int, answer: Answer) {
  claim @machine == old @machine and @as_found == old @as_found
  claim @trials.size == old @trials.size
  claim every at, trial in old @trials {
    @trials[at] == if at == index { Trial { ..trial, answer } } else { trial }
  }

  @trials[index].answer = answer
}

// Returns false if that seam has been pulled already.
pub fn Session.pull(edit self, index: Int) -> Bool {
  claim result == not old @trials[index].seam.is_pulled

  // Pulling alters no machine, and so no stitch either.
  claim @machine == old @machine and @as_found == old @as_found
  claim @trials.size == old @trials.size
  claim every at, trial in old @trials {
    @trials[at]
      == if at == index {
        Trial { ..trial, seam: Seam { ..trial.seam, is_pulled: true } }
      } else {
        trial
      }
  }

  not replace(edit @trials[index].seam.is_pulled, true)
}

// The work is done by a sound seam on the fabric that the machine came with, if it would hold.
pub fn Session.is_done_by(self, trial: Trial) -> Bool {
  spec sewn_by = trial.seam.machine
  claim if sewn_by.can_sew() {
    result
      == (sewn_by.fabric == @as_found.fabric and every part: Part { part.is_right_on(sewn_by) })
  }

  trial.seam.machine.fabric == @as_found.fabric and trial.seam.standing() == :good
}

pub fn Session.is_done(self) -> Bool { @trials.any(trial => @is_done_by(trial)) }

// All that was done in a session. It holds no machine, so none can be read from it but by the
// rules.
pub data History { seams: List<SeamHistory>, untested_steps: List<Step> }
pub data SeamHistory { steps: List<Step>, answer: Answer, is_pulled: Bool = false }

fn Trial.history(self) -> SeamHistory {
  SeamHistory { steps: @steps, answer: @answer, is_pulled: @seam.is_pulled }
}

pub fn Session.history(self) -> History {
  History { seams: @trials.map(trial => trial.history()), untested_steps: @untested_steps }
}

spec fn History.is_of(self, session: Session, as_found: Machine) -> Bool {
  session.as_found == as_found and session.history() == self
}

// Does it all again. Returns none if the machine refuses a step or can't sew a seam.
pub fn History.replay(self, as_found: Machine) -> Session? {
  claim if result is some(session) { @is_of(session, as_found) }

  // The session that this was taken from comes back exactly as it was.
  claim every original: Session {
    if @is_of(original, as_found) { result == original }
  }

  var machine = as_found, trials = List<Trial>()
  for done, sewn in @seams {
    invariant trials.size == done and machine == machine_before(as_found, trials, done)
    invariant every index, trial in trials { trial.history() == @seams[index] }

    invariant every original: Session {
      if @is_of(original, as_found) { trials == original.trials[..done] }
    }

    machine = try take_all(machine, sewn.steps)
    if not machine.can_sew() { return none }
    seam = Seam { machine, is_pulled: sewn.is_pulled }
    trials.push(Trial { steps: sewn.steps, seam, answer: sewn.answer })
  }

  machine = try take_all(machine, @untested_steps)
  Session { as_found, machine, trials, untested_steps: @untested_steps }
}

fn take_all(start: Machine, steps: [Step]) -> Machine? {
  claim result == after_all(start, steps)

  var machine: Machine? = start
  for step in steps {
    machine = if machine is some(so_far) { after_one(so_far, step) } else { none }
  }

  machine
}
