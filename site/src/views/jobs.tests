import test_tabs { BrowserTab, css, open_tab, role, wait }
import ../helpers/actions { click_each, finish_mystery, guides, pull, rethread_properly, sew }
import ../helpers/opening { open_desktop, open_phone }
import ../helpers/reading {
  column, done_jobs, is_on_phone_screen, loops_underneath, notice, open_job_tab, open_job_title,
}

with test_tabs

test "a job is done once its seam is finished, which explains the earlier ones and is remembered" {
  tab = open_tab("/")
  rethread_properly(tab)
  tab.click("Sew a test seam")
  expect done_jobs(tab).is_empty()
  wait(2s)
  expect tab.is_visible("Job done")
  expect tab.texts(css(".notebook td:nth-child(6)"))
    == ["Thread not in the tension discs", "Nothing was wrong"]
  tab.reload()
  expect done_jobs(tab) == ["Bird’s nest"]
}

test "a flawless seam on another fabric doesn't finish the job" {
  tab = open_tab("/")
  rethread_properly(tab)
  tab.click("Tweed")
  sew(tab)
  expect tab.is_visible("That suits tweed, but this job is on cotton.")
  expect not tab.is_visible("Job done") and done_jobs(tab).is_empty()
}

const doubt = "It looks right, but will it hold?"

test "a straight stitch on the T-shirt looks right and snaps, and a zigzag finishes it unpulled" {
  set_time_limit(120s)
  tab = open_tab("/")
  tab.click("T-shirt")
  expect pull(tab) == "It gapes"
  click_each(tab, ["Ballpoint 80", "Needle’s eye"])
  sew(tab)
  expect tab.texts(css(".symptoms")) == ["No flaws"] and tab.is_visible(doubt)
  expect not tab.is_visible("Job done") and done_jobs(tab).is_empty()
  expect not tab.is_visible("Just tell me")
  expect pull(tab) == "The thread snaps" and not tab.is_visible(doubt)
  tab.click("Stitch setting")
  expect tab.texts(css(".reply")) == ["Yes, the stitch setting left its mark on this seam."]
  expect tab.texts(css(".findings h3")) == ["Straight stitch on a knit"]
  tab.click("Zigzag")
  sew(tab)
  expect tab.is_visible("Job done") and done_jobs(tab) == ["T-shirt"]
  expect tab.has_text(css(".outcome"), "zigzag")
  expect [3, 4, 5, 6].map(number => column(tab, number)[2])
    == ["Changed to zigzag", "No flaws", "Not pulled", "Nothing was wrong"]
  expect pull(tab) == "It holds" and tab.is_visible("Job done")
}

test "a flawless seam that would fail stays in doubt until it's pulled, where others are explained" {
  set_time_limit(120s)
  tab = open_tab("/")
  click_each(tab, [each("Free play", "Coat"), "Rethread bobbin"])
  sew(tab)
  click_each(tab, ["Cotton", "Zigzag"])
  tab.type("Upper tension", "4")
  sew(tab)
  expect tab.is_visible(doubt) and tab.count(css(".reminder, .outcome, .findings")) == 0
  expect column(tab, 6)[1..] == ["Nothing was wrong", "Not worked out yet"]
  expect pull(tab) == "It grins open"
  expect tab.texts(css(".findings h3")) == ["Zigzag on woven cloth"]
  expect column(tab, 6)[2] == "Zigzag on woven cloth"
}

test "the cushion's seam is flawless at any length, and holds only at one that suits" {
  set_time_limit(120s)
  tab = open_tab("/")
  tab.click("Cushion")
  expect tab.is_visible(
    "“I basted the zip, and went on to the sides. It looked perfect until I stuffed it.”"
  )
  expect (tab.value("Upper tension"), tab.value("Stitch length")) == ("4", "4")
  expect column(tab, 4) == ["No flaws"] and column(tab, 6) == ["Not worked out yet"]
  tab.type("Stitch length", "3")
  expect pull(tab) == "It grins open"
  tab.click("Tension dial")
  expect tab.texts(css(".reply, .findings h3"))
    == ["No, it wasn’t the tension dial.", "Stitch too long"]
  for (length, outcome) in [("1.5", "The cloth tears"), ("3.5", "It grins open")] {
    tab.type("Stitch length", length)
    sew(tab)
    expect pull(tab) == outcome and done_jobs(tab).is_empty()
  }

  tab.type("Stitch length", "3")
  sew(tab)
  expect tab.is_visible("Job done") and column(tab, 3)[3] == "Length 3.5 → 3"
  tab.click("Next job")
  expect open_job_title(tab) == "Mystery"
}

test "the next job after Attic find is Cushion" {
  tab = open_tab("/")
  click_each(tab, ["Attic find", "Turn needle round"])
  rethread_properly(tab)
  tab.type("Upper tension", "4")
  sew(tab)
  tab.click("Next job")
  expect open_job_title(tab) == "Cushion"
}

test "a bare machine is set up from the spool" {
  tab = open_tab("/")
  click_each(tab, ["From the spool", "Foot up"])
  expect tab.is_visible("No seam yet") and tab.is_visible("Each seam that you sew is noted here.")
  expect tab.count(css(".lock")) == 0
  click_each(tab, guides)
  expect notice(tab) == "There’s no needle yet. Fit one first."
  click_each(tab, ["Jeans 100", "Needle’s eye", "Foot down"])
  tab.type("Upper tension", "5")
  sew(tab)
  tab.click("Next job")
  expect tab.is_visible("Your job: sew a flawless test seam on voile.")
}

test "loops on top really are the bobbin's fault" {
  tab = open_tab("/")
  tab.click("Coat")
  expect tab.count(css(".face-top .loop .thread-lower")) == 14 and loops_underneath(tab) == 0
  tab.click(role(:button, "Bobbin"))
  expect tab.texts(css(".reply")) == ["Yes, the bobbin left its mark on this seam."]
  tab.click("Rethread bobbin")
  sew(tab)
  expect done_jobs(tab) == ["Coat"]
}

test "a job that's left in the middle of a seam gets the credit, and waits until it's started over" {
  tab = open_tab("/")
  rethread_properly(tab)
  click_each(tab, ["Sew a test seam", "Curtain"])
  expect tab.texts(css(".symptoms")) == ["14 knots on top, 7 puckers"]
  wait(2s)
  expect done_jobs(tab) == ["Bird’s nest"]
  tab.click(css("[role=tab]:has(.done)"))
  expect tab.is_visible("Job done")
  tab.click("Start over")
  expect loops_underneath(tab) == 14 and tab.count(css(".notebook td:nth-child(2)")) == 1
}

test "each mystery is a new machine with a flawed seam" {
  tab = open_tab("/")
  tab.click("Mystery")
  var seen = Set<Text>()
  for _ in 0..6 {
    seen.add(tab.texts(css(".symptoms"))[0])
    tab.click("Another machine")
  }

  expect seen.size > 1 and not seen.has("No flaws")
}

test "in free play, trouble is made on purpose and explained at once" {
  tab = open_tab("/")
  tab.click("Free play")
  sew(tab)
  expect tab.texts(css(".symptoms")) == ["No flaws"] and done_jobs(tab).is_empty()
  click_each(tab, ["Make trouble", "Flick the thread out of the needle guide"])
  click_each(tab, ["Make trouble", "Blunt the needle"])
  sew(tab)
  expect tab.texts(css(".findings h3")) == ["Thread out of the needle guide", "Blunt needle"]
  expect tab.texts(css(".evidence"))
    == ["2 skipped stitches, at stitches 2, 10", "2 skipped stitches, at stitches 4, 11"]
}

const flicks: List<Text> = [
  "Flick the thread out of the take-up lever",
  "Flick the thread out of the needle guide",
]

test "once the thread has jumped out of one guide, it can't be flicked out of either" {
  tab = open_desktop()
  troubles = flicks + ["Unhook the bobbin thread", "Blunt the needle"]
  click_each(tab, ["Free play", "Make trouble"])
  expect tab.texts(role(:menuitem)) == troubles and troubles.all(it => tab.is_enabled(it))
  click_each(tab, [flicks[0], "Make trouble"])
  expect troubles.filter(it => tab.is_disabled(it)) == flicks
}

test "two tabs that finish jobs at the same time both keep the credit" {
  (one, other) = (open_tab("/"), open_tab("/"))
  click_each(one, ["Coat", "Rethread bobbin"])
  click_each(other, ["T-shirt", "Ballpoint 80", "Needle’s eye", "Zigzag"])
  one.click("Sew a test seam")
  sew(other)
  expect done_jobs(one) == ["T-shirt", "Coat"] and done_jobs(other) == ["T-shirt", "Coat"]
}

test "a job isn't done by mending one of its faults, or by mending both without sewing" {
  tab = open_tab("/")
  click_each(tab, ["Jeans", "Jeans 100", "Needle’s eye"])
  sew(tab)
  tab.type("Upper tension", "6")
  expect not tab.is_visible("Job done") and done_jobs(tab).is_empty()
  sew(tab)
  expect done_jobs(tab) == ["Jeans"]
  expect tab.has_text(css(".outcome"), "Heavy cloth takes a stout needle and a firmer pull.")
}

test "the next job after a mystery is another mystery" {
  tab = open_tab("/")
  tab.click("Mystery")
  finish_mystery(tab)
  tab.click("Next job")
  expect open_job_title(tab) == "Mystery"
  expect tab.is_visible("Just tell me") and tab.count(css(".notebook td:nth-child(2)")) == 1
}

// The row of tabs cuts off whatever is scrolled past its ends. Scrolling is by whole pixels.
fn is_within_row(tab: BrowserTab) -> Bool {
  wait(1s)
  (row, open) = (tab.bounding_box(css("[role=tablist]")), tab.bounding_box(css(open_job_tab)))
  row.x - 1.0 < open.x and open.x + open.width < row.x + row.width + 1.0
}

fn shows_whole_tab(tab: BrowserTab) -> Bool {
  is_within_row(tab) and is_on_phone_screen(tab, css(open_job_tab))
}

test "on a phone, Next job brings its tab onto the screen, and so does a reload" {
  set_time_limit(120s)
  tab = open_phone()
  click_each(tab, ["Jeans", "Jeans 100", "Needle’s eye"])
  tab.type("Upper tension", "6")
  sew(tab)
  tab.click("Next job")
  expect open_job_title(tab) == "Clunk" and shows_whole_tab(tab)
  tab.reload()
  expect open_job_title(tab) == "Clunk" and shows_whole_tab(tab)
}

test "each job's tab is wholly in view once it's open, and after a reload from far down the page" {
  set_time_limit(120s)
  tab = open_phone()
  var cut_off = List<Text>()
  for _ in Job.all {
    tab.press_in(css(open_job_tab), "left")
    title = open_job_title(tab)
    if not shows_whole_tab(tab) { cut_off.push(title) }
    tab.click("Hint")
    tab.reload()
    if not shows_whole_tab(tab) { cut_off.push("{title}, reloaded") }
  }

  expect cut_off == []
}

test "the open tab stays whole as the row narrows or gains a tick, and after a next mystery" {
  set_time_limit(120s)
  tab = open_phone()
  tab.resize(800, 390)
  tab.click("Mystery")
  tab.resize(390, 800)
  expect is_within_row(tab)
  finish_mystery(tab)
  expect is_within_row(tab)

  // The tick doesn't pull the page away from the seam that she's reading.
  expect tab.bounding_box(css(open_job_tab)).y < 0.0
  tab.scroll_by(css("[role=tablist]"), -1000.0, 0.0)
  expect not is_within_row(tab)
  tab.click("Next job")
  expect shows_whole_tab(tab)
}
