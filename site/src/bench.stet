// The machine on the bench, and the seams that it has sewn.
import ./progress
import ./rules/hint { hint_for, wanted_fabric }
import ./rules/job { Job, machine_for }
import ./rules/machine { Step }
import ./rules/seam { Finding }
import ./rules/session { Answer, Session, Trial }
import ./rules/sewing { stitch_count }
import ./rules/stitch { Stitch }
import ./rules/threading { Guide }
import ./words/steps

const stitch_time = 120ms

const greeting = Notice {
  text: "Press a numbered guide to thread it, or to pull the thread back out of it.",
}

pub data Notice { text: Text, is_refusal: Bool = false }
pub type Help = nothing | nudge | instruction

pub var job = Job.nest
pub var session = Session(machine_for(:nest))
pub var help = Help.nothing
pub var notice = greeting

// The other jobs wait here, just as they were left.
var set_aside = Map<Job, Session>()

// Which of the session's seams is on the mat.
pub var shown = 0

// This is less than the whole seam while the machine is running.
var stitches_sewn = stitch_count

pub live machine = @session.machine
pub live wanted = wanted_fabric(@job, @session)
pub live hint = hint_for(@machine, @wanted)
pub live is_sewing = @stitches_sewn < stitch_count
pub live trial: Trial? = @session.trials.get(@shown)

pub live stitches: List<Stitch> =
  @trial.map(it => it.seam.stitches()[..@stitches_sewn].list()) else []

pub live findings: List<Finding> = if @trial is some(it) and is_explained(it) {
  it.seam.findings()
} else {
  []
}

// The seam that's under the needle doesn't count until it's finished.
pub live finished_count = @session.trials.size - if @is_sewing { 1 } else { 0 }

live is_done =
  @job.has_goal() and @session.trials[..@finished_count].any(it => @session.is_done_by(it))

// In free play she makes the trouble herself, so there's nothing to guess.
pub fn is_explained(sewn: Trial) -> Bool {
  not @job.has_goal() or @is_done or sewn.answer != :pending
}

pub fn open_job(chosen: Job) {
  finish_sewing()
  @set_aside[@job] = @session
  @job = chosen
  begin(@set_aside.get(chosen) else new_session(chosen))
}

pub fn start_over() {
  finish_sewing()
  begin(new_session(@job))
}

fn new_session(chosen: Job) -> Session {
  Session(machine_for(chosen, seed: u64(Random.below(1_000_000))))
}

fn begin(take work: Session) {
  @shown = max(0, work.trials.size - 1)
  @session = work
  @help = :nothing
  @notice = greeting
}

pub fn ask_for(wanted: Help) { @help = wanted }

pub fn give_answer(answer: Answer) { @session.give_answer(@shown, answer) }

pub fn show_seam(index: Int) {
  finish_sewing()
  put_on_mat(index)
}

fn put_on_mat(index: Int) {
  @shown = index
  @notice = Notice { text: "That’s seam {index + 1}. Read its top and its underside." }
}

pub fn adjust(step: Step) {
  // A seam comes from one state of the machine, so any that's under way is finished first.
  finish_sewing()
  topic_before = @hint?.topic
  @notice = match @session.adjust(step) {
    some(reason) => Notice { text: steps.refusal(reason, @machine), is_refusal: true }
    none => Notice { text: steps.report(step, @machine) }
  }

  // A hint follows along through the rethreading that a repair needs, but doesn't give away the
  // next fault.
  if @hint?.topic != topic_before and @hint?.topic is not some(:fault(:unthreaded | :foot_raised)) {
    @help = :nothing
  }
}

// Leads the thread to a guide, or pulls it back out of one that it has visited.
pub fn toggle_guide(guide: Guide) {
  adjust(if @machine.threading.has_visited(guide) { :pull_out_of(guide) } else { :lead(guide) })
}

pub action sew() {
  skip if running

  if not @session.sew() {
    @notice = Notice { text: "It can’t sew yet. {steps.what_is_next(@machine)}", is_refusal: true }
    return
  }

  put_on_mat(@session.trials.size - 1)
  @help = :nothing
  @stitches_sewn = 0
  while @is_sewing {
    await sleep(stitch_time)
    sew_one_stitch()
  }
}

fn sew_one_stitch() {
  @stitches_sewn += 1
  if not @is_sewing and @is_done { progress.mark_done(@job) }
}

fn finish_sewing() {
  sew.stop()
  while @is_sewing { sew_one_stitch() }
}
