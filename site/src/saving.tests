import test_tabs { css, open_blank_tab, open_tab, role, wait }
import ./helpers/actions { click_each, rethread_properly, sew }
import ./helpers/reading { column, done_jobs, open_job_title, work_as_shown }

with test_tabs

test "a reload brings back the open job, and each job's guesses and changes not yet sewn" {
  set_time_limit(120s)
  tab = open_tab("/")
  click_each(tab, [role(:button, "Bobbin"), "Foot up", "Coat"])
  tab.type("Upper tension", "7")
  tab.click("Foot up")
  tab.reload()
  expect open_job_title(tab) == "Coat" and tab.value("Upper tension") == "7"
  expect tab.texts(css(".foot-lever text")) == ["foot is up"]
  sew(tab)
  expect (column(tab, 3)[1], column(tab, 4)[1])
    == ("Dial 5 → 7 · Foot raised", "14 loops underneath")
  tab.click("Bird’s nest")
  expect tab.texts(css(".reply"))[0].starts_with("Nearly everyone blames the bobbin.")
  tab.click("Foot down")
  sew(tab)
  expect column(tab, 4) == ["14 loops underneath", "14 loops underneath, just as before"]
}

test "a seam that a reload cuts short counts as finished, and an earlier one stays on the mat" {
  tab = open_tab("/")
  rethread_properly(tab)
  tab.click("Sew a test seam")
  wait(650ms)
  expect tab.count(css(".lock")) == 5
  tab.reload()
  expect tab.texts(css(".notebook [aria-pressed=true], .symptoms")) == ["No flaws", "Seam 2"]
  expect tab.count(css(".lock")) == 14 and tab.is_visible("Job done")
  expect done_jobs(tab) == ["Bird’s nest"]
  tab.click("Seam 1")
  tab.reload()
  expect tab.texts(css(".notebook [aria-pressed=true], .symptoms"))
    == ["14 loops underneath", "Seam 1"]
}

test "a mystery stays the same machine, whether or not she has touched it" {
  tab = open_tab("/")
  for button in ["Mystery", "Just tell me", "Another machine"] {
    tab.click(button)
    before = work_as_shown(tab)
    tab.reload()
    expect work_as_shown(tab) == before
  }
}

test "ticks that were saved before any work was kept still show" {
  tab = open_blank_tab()
  tab.store(:local, "progress", `{"jobs_done":["coat","t_shirt"]}`)
  tab.visit("/")
  expect done_jobs(tab) == ["T-shirt", "Coat"]
}

test "a job whose saved work is unreadable or impossible starts afresh, and no other does" {
  tab = open_tab("/")
  fresh = work_as_shown(tab)
  click_each(tab, ["Coat", "Foot up"])
  coat = work_as_shown(tab)
  click_each(tab, [
    "Bird’s nest", "Tension discs", "Tension discs", "Check spring", "Take-up lever",
    "Needle guide", "Needle’s eye",
  ])
  sew(tab)
  saved = tab.stored(:local, "work/nest") else panic("nothing was saved")
  tab.store(:local, "work/nest", each(saved.first_bytes(40), saved.replace("check_spring", "eye")))
  tab.reload()
  expect work_as_shown(tab) == fresh
  tab.click("Coat")
  expect work_as_shown(tab) == coat
}

test "an unreadable place opens the first job" {
  tab = open_blank_tab()
  tab.store(:local, "place", each(`{"job":"quilt","seam":0}`, `{"job":"nest","seam":-1}`))
  tab.visit("/")
  expect open_job_title(tab) == "Bird’s nest"
    and tab.texts(css(".symptoms")) == ["14 loops underneath"]
}

test "with storage full, work lasts until a reload, and the page says so until it can be saved" {
  tab = open_blank_tab()
  tab.set_storage_full(true)
  tab.visit("/")
  click_each(tab, ["Coat", "Rethread bobbin"])
  sew(tab)
  coat = work_as_shown(tab)
  click_each(tab, ["Jeans", css("[role=tab]:has(.done)")])
  expect work_as_shown(tab) == coat and tab.is_visible("Job done")
  warning = "The browser couldn’t save this job, so a reload would lose your changes."
  expect tab.is_visible(warning)
  tab.set_storage_full(false)
  tab.click("Foot up")
  expect not tab.is_visible(warning)
  tab.reload()
  tab.click(css("[role=tab]:nth-child(7)"))
  expect column(tab, 3) == ["Nothing", "Rethreaded the bobbin"]
}

test "two tabs that work on different jobs keep both, and each reloads to its own" {
  (one, other) = (open_tab("/"), open_tab("/"))
  other.click("Coat")
  one.type("Upper tension", "8")
  other.type("Upper tension", "1")
  one.click("Sew a test seam")
  sew(other)
  (nest, coat) = (work_as_shown(one), work_as_shown(other))
  for tab in [one, other] { tab.reload() }
  expect (work_as_shown(one), work_as_shown(other)) == (nest, coat)
  expect work_as_shown(open_tab("/")) == coat
  one.click("Coat")
  other.click("Bird’s nest")
  expect (work_as_shown(one), work_as_shown(other)) == (coat, nest)
}

test "in two tabs the last change to a job wins, and looking at it or leaving it isn't a change" {
  (one, other) = (open_tab("/"), open_tab("/"))
  one.click("Foot up")
  other.type("Upper tension", "8")
  latest = work_as_shown(other)
  click_each(one, ["Hint", "Seam 1", "Coat", "Bird’s nest"])
  other.reload()
  expect work_as_shown(one) == latest and work_as_shown(other) == latest
}

// The page wrote these before there was a stitch to choose.
const earlier_storage: List<(Text, Text)> = [
  (
    "work/t_shirt",
    `{"seed":639468,"history":{"seams":[{"steps":[],"answer":"pending"},{"steps":[{"fit_needle":"ballpoint"},{"lead":"eye"}],"answer":"pending"}],"untested_steps":[]}}`,
  ),
  (
    "work/mystery",
    `{"seed":761589,"history":{"seams":[{"steps":[],"answer":"pending"}],"untested_steps":[]}}`,
  ),
  ("progress", `{"jobs_done":["t_shirt"]}`),
  ("place", `{"job":"mystery","seam":0}`),
]

test "work from before there was a stitch to choose loads straight at 2.5, and keeps its ticks" {
  tab = open_blank_tab()
  for (name, text) in earlier_storage { tab.store(:local, name, text) }
  tab.visit("/")
  expect tab.texts(css(".debrief > .eyebrow"))[0].lower_ascii()
    == "debrief · seam 1 · cotton · dial at 4"
  expect tab.texts(css(".mat .setting, .symptoms"))
    == ["Straight, 2.5 mm", "4 loops on top, 10 skipped stitches"]
  expect done_jobs(tab) == ["T-shirt"]
  tab.click(css("[role=tab]:has(.done)"))
  expect column(tab, 4) == ["4 skipped stitches", "No flaws"]
    and column(tab, 5) == ["Not pulled", "Not pulled"]
  expect tab.is_visible("It looks right, but will it hold?") and not tab.is_visible("Job done")
  expect done_jobs(tab) == ["T-shirt"]
}
