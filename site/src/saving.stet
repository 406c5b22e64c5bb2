// Keeps each job's work in the browser, and her place. Each job has its own key, so that a tab
// which saves one can't wipe another.
import json { Json }
import page
import ./rules/job { Job }
import ./rules/work { Work }

// Work that the browser refused waits here until the page is closed.
var unsaved = Map<Job, Work>()

fn key_of(job: Job) -> Text { "work/{job.name}" }

pub fn is_saved(job: Job) -> Bool { not @unsaved.has(job) }

pub fn save(work: Work) {
  if Storage.set(:local, key_of(work.job), work.saved_text()) {
    _ = @unsaved.swap_remove(work.job)
  } else {
    @unsaved[work.job] = work
  }
}

// The job as it was last changed, in any tab, or none if there's nothing that can be read.
pub fn load(job: Job) -> Work? {
  if @unsaved.get(job) is some(work) { return work }
  Work.from_saved_text(job, try Storage.get(:local, key_of(job)))
}

// The open job, and which of its seams is on the mat.
pub data Place { job: Job, seam: Int }
Place is Json { is_saved = true }

// A reload goes back to its own tab's place, and a new tab to the latest in any.
const place_areas: List<page.StorageArea> = [:session, :local]

pub fn save_place(place: Place) {
  for area in place_areas { _ = Storage.set(area, "place", json.encode(place)) }
}

pub fn load_place() -> Place? {
  place_areas.filter_map(area => json.try_decode<Place>(try Storage.get(area, "place"))).first()
}
