// Which jobs have been done. A tick outlasts the work that earned it.
import json { Json }
import storage
import ./rules/job { Job }

data Progress { jobs_done: List<Text> = [] }
Progress is Json

live saved = storage.slot("progress", Progress {})

pub fn is_done(job: Job) -> Bool { @saved.value.jobs_done.has(job.name) }

pub fn mark_done(job: Job) {
  @saved.change(it => if not it.jobs_done.has(job.name) { it.jobs_done.push(job.name) })
}
