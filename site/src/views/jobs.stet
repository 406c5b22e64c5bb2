// Choosing a job, reading its story, and finishing it.
import browser
import icons { Icon }
import widgets/menus
import widgets/tabs
import ../bench
import ../progress
import ../rules/job { Job }
import ../rules/session { Trial }
import ../rules/threading { OpenGuide }
import ../saving
import ../words/stories

// This scrolls only sideways, so that a new tick doesn't pull her away from the seam.
action slide_row_to_open_tab() {
  restart if running

  await next_draw()
  row = document.get_element_by_id("jobs") else return
  frame = row.get_bounding_client_rect()
  open = (row.query_selector("[aria-selected=true]") else return).get_bounding_client_rect()
  row.scroll_by(
    min(open.left - frame.left, 0.0).floor() + max(open.right - frame.right, 0.0).ceil(),
    0,
  )
}

pub view JobTabs() {
  live tick_count = Job.all.count(job => progress.is_done(job))

  task show_open_tab {
    restart on bench.job

    // Otherwise the browser would scroll back down the page after a reload.
    window.history.scroll_restoration = :manual
    Window.scroll_into_view("jobs")
  }

  task keep_open_tab_in_row {
    restart on bench.job, @tick_count

    loop {
      slide_row_to_open_tab()
      await Window.wait_for(["resize"])
    }
  }

  <tabs.Tabs
    id="jobs"
    class="job-tabs"
    aria-label="Jobs"
    items={Job.all}
    selected={bench.job}
    on.select={bench.open_job(value)}
  >
    view label(job) {
      if progress.is_done(job) {
        <span class="done" role="img" aria-label="Done:"><Icon name={icons.circle_check}/></span>
      }
      "{stories.title(job)}"
    }
  </tabs.Tabs>
}

pub view Brief() {
  <div class="brief" tabindex="-1">
    <div>
      <p class="story">{stories.story(bench.job)}</p>
      <p class="goal">
        if bench.job.has_goal() {
          <span>"Your job: sew a flawless test seam on {bench.session.as_found.fabric.name}."</span>
          " It has to hold, too."
        } else {
          "Try any needle on any fabric, at any tension."
        }
      </p>
      if not saving.is_saved(bench.job) {
        <p class="unsaved" role="status">
          "The browser couldn’t save this job, so a reload would lose your changes."
        </p>
      }
    </div>
    <JobButtons/>
  </div>
}

view JobButtons() {
  <div class="buttons">
    <span class="undo" aria-live="polite">
      if bench.can_undo {
        <button class="small" on.click={bench.undo()}><Icon name={icons.undo_2}/>"Undo"</button>
      }
    </span>
    if bench.job == :free_play { <TroubleMenu/> }
    <button class="ghost small" on.click={bench.start_over()}>
      <Icon name={icons.rotate_ccw}/>
      if bench.job == :mystery { "Another machine" } else { "Start over" }
    </button>
  </div>
}

view TroubleMenu() {
  <menus.Menu class="small">
    view label() { <Icon name={icons.zap}/>"Make trouble" }
    for open in OpenGuide.all {
      <menus.MenuItem
        disabled={not bench.machine.threading.can_slip(open)}
        on.click={bench.adjust(:slip(open))}
      >
        "Flick the thread out of {open.guide.noun}"
      </menus.MenuItem>
    }
    <menus.MenuItem on.click={bench.adjust(:thread_bobbin(:loose))}>
      "Unhook the bobbin thread"
    </menus.MenuItem>
    <menus.MenuItem on.click={bench.adjust(:blunt_needle)}>"Blunt the needle"</menus.MenuItem>
  </menus.Menu>
}

// This follows a seam that has no flaws, and would hold.
pub view Outcome(trial: Trial) {
  if not bench.session.is_done_by(trial) {
    (fabric, wanted) = (trial.seam.machine.fabric, bench.session.as_found.fabric)
    <p class="reminder">"That suits {fabric.name}, but this job is on {wanted.name}."</p>
    return
  }

  <div class="outcome">
    <div>
      <h3>"Job done"</h3>
      <p>{stories.moral(bench.job)}</p>
    </div>
    <button class="primary" on.click={take_next_job()}>
      "Next job"<Icon name={icons.arrow_right}/>
    </button>
  </div>
}

fn take_next_job() {
  next = bench.job.next()
  if next == bench.job { bench.start_over() } else { bench.open_job(next) }
  Window.scroll_to("top")
  slide_row_to_open_tab()
}
