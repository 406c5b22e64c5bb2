// Choosing a job, reading its story, and finishing it.
import icons { Icon }
import widgets/tabs
import ../bench
import ../progress
import ../rules/fabric { Fabric }
import ../rules/job { Job }
import ../words/stories

pub view JobTabs() {
  <tabs.Tabs
    id="jobs"
    class="job-tabs"
    aria-label="Jobs"
    items={Job.all}
    selected={bench.job}
    on.select={bench.open_job(value)}
  >
    view label(job) {
      if progress.is_done(job) {
        <span class="done" role="img" aria-label="Done:"><Icon name={icons.circle_check}/></span>
      }
      "{stories.title(job)}"
    }
  </tabs.Tabs>
}

pub view Brief() {
  <div class="brief">
    <div>
      <p class="story">{stories.story(bench.job)}</p>
      <p class="goal">
        "Your job: sew a flawless test seam on {bench.session.as_found.fabric.name}."
      </p>
    </div>
    <button class="ghost small" on.click={bench.start_over()}>
      <Icon name={icons.rotate_ccw}/>"Start over"
    </button>
  </div>
}

// This follows a seam that has no flaws.
pub view Outcome(fabric: Fabric) {
  wanted = bench.session.as_found.fabric

  if fabric != wanted {
    <p class="reminder">"That suits {fabric.name}, but this job is on {wanted.name}."</p>
    return
  }

  <div class="outcome">
    <div>
      <h3>"Job done"</h3>
      <p>{stories.moral(bench.job)}</p>
    </div>
    if bench.job.next() is some(next) {
      <button class="primary" on.click={go_on_to(next)}>
        "Next job"<Icon name={icons.arrow_right}/>
      </button>
    }
  </div>
}

fn go_on_to(job: Job) {
  bench.open_job(job)
  Window.scroll_to("top")
}
