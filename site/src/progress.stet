// Which jobs have been done. This is all that's kept in the browser.
import storage
import ./rules/job { Job }

live done_names = storage.slot("jobs-done", List<Text>())

pub fn is_done(job: Job) -> Bool { @done_names.value.has(job.name) }

pub fn mark_done(job: Job) {
  @done_names.change(names => if not names.has(job.name) { names.push(job.name) })
}
