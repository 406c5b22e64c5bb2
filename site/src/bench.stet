// The machine on the bench, and the seams that it has sewn.
import ./progress
import ./saving { Place }
import ./rules/card { Card }
import ./rules/fault { Fault }
import ./rules/hint { hint_for, wanted_fabric }
import ./rules/job { Job, seed_count }
import ./rules/machine { Refusal, Step }
import ./rules/repair { Repair }
import ./rules/seam { Finding }
import ./rules/session { Answer, Trial }
import ./rules/sewing { stitch_count }
import ./rules/stitch { Stitch }
import ./rules/threading { Guide }
import ./rules/work { Work }
import ./words/steps

const stitch_time = 120ms

const greeting = Notice {
  text: "Press a numbered guide to thread it, or to pull the thread back out of it.",
}

pub data Notice { text: Text, is_refusal: Bool = false }
data Wiped { work: Work, shown: Int }

var first_place = saving.load_place() else Place { job: :nest, seam: 0 }
var work = resume(@first_place.job)
var card = Card.closed
pub var notice = greeting

// Which of the session's seams is on the mat.
pub var shown = if @work.session.trials.get(@first_place.seam) is none {
  latest_seam(@work)
} else {
  @first_place.seam
}

// What Undo would bring back.
var wiped: Wiped? = none

// This is less than the whole seam while the machine is running.
var stitches_sewn = stitch_count

pub live job = @work.job
pub live session = @work.session
pub live machine = @session.machine
pub live hinted_fabric = wanted_fabric(@job, @session)
live hint = hint_for(@machine, @hinted_fabric)
pub live advice = @card.advice(@machine, @hint)
pub live can_undo = @wiped is not none
pub live is_sewing = @stitches_sewn < stitch_count
pub live trial: Trial? = @session.trials.get(@shown)

pub live stitches: List<Stitch> =
  @trial.map(it => it.seam.stitches()[..@stitches_sewn].list()) else []

pub live findings: List<Finding> = if @trial is some(it) and is_explained(it) {
  it.seam.findings()
} else {
  []
}

// The seam that's under the needle doesn't count until it's finished.
pub live finished_count = @session.trials.size - if @is_sewing { 1 } else { 0 }

live is_done =
  @job.has_goal() and @session.trials[..@finished_count].any(it => @session.is_done_by(it))

// In free play she makes the trouble herself, so there's nothing to guess.
pub fn is_explained(sewn: Trial) -> Bool {
  not @job.has_goal() or @is_done or sewn.answer != :pending
}

task keep_place {
  restart on @job, @shown

  saving.save_place(Place { job: @job, seam: @shown })
}

task settle_opened_job {
  restart on @job

  // A mystery has to stay the same machine, even if she never touches it.
  if saving.load(@job) is none { saving.save(@work) }

  // A reload may have cut short the seam that finishes the job.
  tick_if_done()
}

pub fn open_job(chosen: Job) {
  finish_sewing()
  if chosen != @job { @wiped = none }
  begin(resume(chosen))
}

pub fn start_over() {
  finish_sewing()

  // A second wipe finds only an untouched machine, which isn't what she'd want back.
  if @wiped is none { @wiped = Wiped { work: @work, shown: @shown } }
  begin(new_work(@job))
  saving.save(@work)
}

pub fn undo() {
  before = @wiped else return
  begin(before.work)
  @shown = before.shown
  keep_change()
}

fn resume(chosen: Job) -> Work { saving.load(chosen) else new_work(chosen) }

fn new_work(chosen: Job) -> Work { Work(chosen, u64(Random.below(seed_count))) }

fn latest_seam(opened: Work) -> Int { max(0, opened.session.trials.size - 1) }

fn begin(take opened: Work) {
  @shown = latest_seam(opened)
  @work = opened
  close_card()
  @notice = greeting
}

// Only a change ends Undo or replaces saved work, so a tab that just looks at a job never wipes
// what another has done in it.
fn keep_change() {
  @wiped = none
  saving.save(@work)
}

pub fn ask_for_hint() { @card = @card.after_asking_for_hint() }

pub fn ask_about(cause: Fault) { @card = :mending(Repair(cause, @machine)) }

pub fn close_card() { @card = :closed }

pub fn give_answer(answer: Answer) {
  @work.give_answer(@shown, answer)
  keep_change()
}

pub fn pull_seam() {
  if @work.pull(@shown) { keep_change() }
}

pub fn show_seam(index: Int) {
  finish_sewing()
  put_on_mat(index)
}

fn put_on_mat(index: Int) {
  @shown = index
  @notice = Notice { text: "That’s seam {index + 1}. Read its top and its underside." }
}

pub fn adjust(step: Step) {
  // A seam comes from one state of the machine, so any that's under way is finished first.
  finish_sewing()
  hint_before = @hint
  refusal = @work.adjust(step)
  if refusal is none { keep_change() }
  @notice = notice_of(step, refusal)
  @card = @card.after_step(@machine, hint_before, @hint)
}

fn notice_of(step: Step, refusal: Refusal?) -> Notice {
  match refusal {
    some(reason) => Notice { text: steps.refusal(reason, @machine), is_refusal: true }
    none => Notice { text: steps.report(step, @machine) }
  }
}

// Leads the thread to a guide, or pulls it back out of one that it has visited.
pub fn toggle_guide(guide: Guide) {
  adjust(if @machine.threading.has_visited(guide) { :pull_out_of(guide) } else { :lead(guide) })
}

pub action sew() {
  skip if running

  if not @work.sew() {
    @notice = Notice { text: "It can’t sew yet. {steps.what_is_next(@machine)}", is_refusal: true }
    return
  }

  keep_change()
  put_on_mat(latest_seam(@work))
  close_card()
  @stitches_sewn = 0
  while @is_sewing {
    await sleep(stitch_time)
    sew_one_stitch()
  }
}

fn sew_one_stitch() {
  @stitches_sewn += 1
  if not @is_sewing { tick_if_done() }
}

fn tick_if_done() {
  if @is_done { progress.mark_done(@job) }
}

fn finish_sewing() {
  sew.stop()
  while @is_sewing { sew_one_stitch() }
}
