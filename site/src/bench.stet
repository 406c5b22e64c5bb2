// The machine on the bench, and the seams that it has sewn.
import ./rules/fault { Part }
import ./rules/hint { hint_for }
import ./rules/machine { Machine, Step }
import ./rules/seam { Finding, Seam }
import ./rules/sewing { stitch_count }
import ./rules/threading { Guide }
import ./words/steps

const stitch_time = 120ms
const first_machine = Machine.ready(:cotton, :universal, 4).rethreaded(:lowered)

pub data Notice { text: Text, is_refusal: Bool = false }

// A seam's causes are kept back until the learner has had the chance to work them out.
pub type Answer = pending | blamed(Part) | passed

pub type Help = nothing | nudge | instruction

pub var machine = first_machine
pub var seam = Seam { machine: first_machine }
pub var answer = Answer.pending
pub var help = Help.nothing
pub var notice = Notice { text: "Change one thing at a time, and sew a test seam after each." }

// This is less than the whole seam while the machine is running.
var stitches_sewn = stitch_count

pub live is_sewing = @stitches_sewn < stitch_count
pub live stitches = @seam.stitches()[..@stitches_sewn].list()
pub live findings: List<Finding> = if @answer == :pending { [] } else { @seam.findings() }
pub live hint = hint_for(@machine)

pub fn ask_for(wanted: Help) { @help = wanted }

pub fn give_answer(given: Answer) { @answer = given }

pub fn adjust(step: Step) {
  // A seam comes from one state of the machine, so any that's under way is finished first.
  finish_sewing()
  fault_before = @hint?.fault
  @notice = match @machine.apply(step) {
    some(reason) => Notice { text: steps.refusal(reason, @machine), is_refusal: true }
    none => Notice { text: steps.report(step, @machine) }
  }

  // A hint follows along through the rethreading that a repair needs, but doesn't give away the
  // next fault.
  if @hint?.fault != fault_before and @hint?.fault is not some(:unthreaded | :foot_raised) {
    @help = :nothing
  }
}

// Leads the thread to a guide, or pulls it back out of one that it has visited.
pub fn toggle_guide(guide: Guide) {
  adjust(if @machine.threading.has_visited(guide) { :pull_out_of(guide) } else { :lead(guide) })
}

pub action sew() {
  skip if running

  if not @machine.can_sew() {
    @notice = Notice { text: "It can’t sew yet. {steps.what_is_next(@machine)}", is_refusal: true }
    return
  }

  @seam = Seam { machine: @machine }
  @answer = :pending
  @help = :nothing
  @notice = Notice { text: "Read both sides of the new seam before you change anything." }
  @stitches_sewn = 0
  while @is_sewing {
    await sleep(stitch_time)
    @stitches_sewn += 1
  }
}

fn finish_sewing() {
  sew.stop()
  @stitches_sewn = stitch_count
}
