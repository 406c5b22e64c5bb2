import test_tabs { css, open_tab, wait }
import ./helpers/actions { click_each, finish_mystery, pull, rethread_properly, sew }
import ./helpers/reading { column, work_as_shown }

with test_tabs

test "Undo brings back the work that was first wiped, with its seam on the mat, and saves it" {
  set_time_limit(120s)
  tab = open_tab("/")
  rethread_properly(tab)
  sew(tab)
  click_each(tab, ["Seam 1", "Foot up"])
  before = work_as_shown(tab)
  expect not tab.is_visible("Undo")
  click_each(tab, ["Start over", "Start over"])
  expect column(tab, 1) == ["Seam 1"]
  tab.click("Undo")
  expect column(tab, 1) == ["Seam 1", "Seam 2"] and not tab.is_visible("Undo")
  expect tab.name_of(css(":nth-child(1 of .lens)"))
    == "The discs are apart, with the thread between them."
  expect work_as_shown(tab) == before
  tab.reload()
  expect work_as_shown(tab) == before
  sew(tab)
  expect column(tab, 3)[2] == "Foot raised"
}

test "Undo brings back a mystery after Another machine, and after Next job" {
  set_time_limit(120s)
  tab = open_tab("/")
  click_each(tab, ["Mystery", "Just tell me"])
  explained = work_as_shown(tab)
  tab.reload()
  click_each(tab, ["Another machine", "Undo"])
  expect work_as_shown(tab) == explained
  finish_mystery(tab)
  finished = work_as_shown(tab)
  click_each(tab, ["Next job", "Undo"])
  expect work_as_shown(tab) == finished and tab.is_visible("Job done")
}

test "Undo lasts until she adjusts, sews, pulls, guesses, changes job or reloads" {
  set_time_limit(120s)
  tab = open_tab("/")
  for button in [
    "Foot up", "Sew a test seam", "Pull the seam", "Tension dial", "Just tell me", "Coat",
  ] {
    tab.click("Start over")
    expect tab.is_visible("Undo")
    tab.click(button)
    expect not tab.is_visible("Undo")
  }

  click_each(tab, ["Foot up", "Start over"])
  fresh = work_as_shown(tab)
  tab.reload()
  expect not tab.is_visible("Undo") and work_as_shown(tab) == fresh
}

test "a pull and the stitch's settings survive a reload and Undo, and a pull ends Undo" {
  tab = open_tab("/")
  tab.click("Cushion")
  expect pull(tab) == "It grins open"
  tab.click("Zigzag")
  tab.type("Stitch length", "2")
  before = work_as_shown(tab)
  tab.reload()
  expect tab.attribute("Zigzag", "aria-pressed") == "true" and tab.value("Stitch length") == "2"
  expect column(tab, 5) == ["It grins open"]
  tab.click("Start over")
  expect column(tab, 5) == ["Not pulled"] and tab.value("Stitch length") == "4"
  tab.click("Undo")
  expect work_as_shown(tab) == before
  tab.click("Start over")
  expect tab.is_visible("Undo")
  expect pull(tab) == "It grins open" and not tab.is_visible("Undo")
}

test "Undo outlasts whatever leaves the new work untouched" {
  tab = open_tab("/")
  click_each(tab, ["From the spool", "Foot up"])
  before = work_as_shown(tab)
  click_each(tab, ["Start over", "Hint", "Next stitch", "From the spool"])

  // The machine refuses both of these.
  click_each(tab, ["Take-up lever", "Sew a test seam"])
  tab.click("Undo")
  expect work_as_shown(tab) == before
}

test "after each kind of thing that she can do, a reload and an Undo each bring it all back" {
  set_time_limit(120s)
  tab = open_tab("/")
  tab.set_frame_rate(4)
  for button in [
    "Upper threading", "Foot up", "Sew a test seam", "Seam 1", "Pull the seam", "Tension discs",
    "Tension discs", "Foot down", "Jeans 100", "Zigzag", "Denim", "From the spool", "Mystery",
  ] {
    tab.click(button)
    wait(2s)
    before = work_as_shown(tab)
    tab.reload()
    expect work_as_shown(tab) == before
    click_each(tab, [css(".brief .ghost"), "Undo"])
    expect work_as_shown(tab) == before
  }
}
