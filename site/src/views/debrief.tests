import test_tabs { BrowserTab, css, open_tab, role, wait }
import ../helpers/actions { click_each, guides, pull, rethread_properly, sew }
import ../helpers/reading { column, done_jobs }

with test_tabs

test "blaming the bobbin for loops underneath is answered with their real cause" {
  tab = open_tab("/")
  expect tab.texts(css(".symptoms")) == ["14 loops underneath"]
  expect tab.count(css(".findings li, .pin")) == 0
  tab.click(role(:button, "Bobbin"))
  expect tab.has_text(css(".reply"), "that’s the upper thread")
  expect tab.texts(css(".findings h3")) == ["Thread not in the tension discs"]
  expect tab.texts(css(".evidence")) == ["14 loops underneath, at stitches 1–14"]
  expect tab.count(css(".mat .pin")) == 14
}

test "the debrief is about the machine as it sewed, and a new seam asks again" {
  tab = open_tab("/")
  rethread_properly(tab)
  tab.click("Upper threading")
  expect tab.texts(css(".reply")) == ["Yes, the upper threading left its mark on this seam."]
  tab.click("Foot up")
  sew(tab)
  tab.click("Upper threading")
  expect tab.texts(css(".reply")) == ["No, it wasn’t the upper threading."]
  expect tab.texts(css(".findings h3")) == ["Presser foot left up"]
}

test "with several faults, each stitch is pinned to the causes of its own flaws" {
  tab = open_tab("/")
  click_each(tab, ["Jersey", "Jeans 100"])
  rethread_properly(tab)
  tab.type("Upper tension", "6")
  sew(tab)
  expect tab.texts(css(".symptoms")) == ["10 knots on top, 4 skipped stitches, 10 puckers"]
  tab.click("Just tell me")
  expect tab.texts(css(".findings h3")) == [
    "Needle too thick",
    "Wrong point for a knit",
    "Upper tension too high",
    "Upper tension too high",
  ]
  expect tab.texts(css(".evidence")) == [
    "3 puckers, at stitches 3, 7, 11",
    "4 skipped stitches, at stitches 3, 7–8, 13",
    "10 knots on top, at stitches 1–2, 4–6, 9–12, 14",
    "7 puckers, at stitches 2, 4, 6, 8, 10, 12, 14",
  ]
  pins = [1, 2, 3, 8].map(number => tab.texts(css(".column-{number} .pin")).join(""))
  expect pins == ["C", "CD", "AB", "BD"]
  expect tab.texts(css(".findings .pin")) == ["A", "B", "C", "D"]
  expect tab.texts(css(".evidence + p")).map(words => words.words().list()[..3].join(" "))
    == ["A thick needle", "A sharp point", "The upper thread", "The thread is"]
}

test "blaming the foot for empty discs is told that it's close" {
  tab = open_tab("/")
  tab.click(role(:button, "Presser foot"))
  expect tab.has_text(css(".reply"), "Close.")
}

test "the debrief says when its seam is out of date" {
  tab = open_tab("/")
  tab.click("Foot up")
  expect tab.count(css(".outdated")) == 1
  sew(tab)
  expect tab.count(css(".outdated")) == 0
}

test "the debrief gives the settings that sewed the seam, and marks only a right guess" {
  tab = open_tab("/")
  click_each(tab, ["Attic find", "Denim", "Tension dial"])
  tab.type("Upper tension", "2")
  expect tab.texts(css(".debrief .eyebrow"))[0].lower_ascii()
    == "debrief · seam 1 · cotton · dial at 9"
  expect tab.count(css(".reply")) == 1 and tab.count(css(".reply.right")) == 0
  click_each(tab, ["Curtain", "Tension dial"])
  expect tab.count(css(".reply.right")) == 1
}

test "a guess at the dial is sent to the threading while the thread is outside the discs" {
  tab = open_tab("/")
  click_each(tab, [each("Attic find", "Bird’s nest"), "Tension dial"])
  expect tab.texts(css(".reply")) == [
    "The dial does nothing while the thread is outside the discs. Put the threading right first.",
  ]
}

test "a guess at a fault that another hides is told to mend what's listed first" {
  tab = open_tab("/")
  tab.click("Clunk")
  tab.type("Upper tension", "9")
  sew(tab)
  tab.click("Tension dial")
  expect tab.texts(css(".reply")) == [
    "Something is wrong with the tension dial too, but it isn’t what you’re seeing here. Mend what’s listed here first.",
  ]
}

test "the reply to a guess is still about that seam once a later one is sewn" {
  tab = open_tab("/")
  tab.click("Upper threading")
  rethread_properly(tab)
  sew(tab)
  tab.click("Seam 1")
  expect tab.texts(css(".reply.right")) == ["Yes, the upper threading left its mark on this seam."]
}

// The note that the machine has changed is left out, and so are the buttons for mending, since
// they're about the present.
fn report(tab: BrowserTab) -> List<Text> {
  tab.texts(css(".debrief > :not(.outdated), .reply.right, .column .pin, .reading"))
    .map(words => words.replace(" How do I mend this?", ""))
}

test "each seam's whole debrief reads the same when she comes back to it" {
  set_time_limit(120s)
  tab = open_tab("/")
  tab.click("Attic find")
  var reports = List<List<Text>>()
  for (guess, changes) in [
    ("Tension dial", ["Foot up", "Top guide"] + guides),
    ("Presser foot", ["Foot down", "Voile"]),
    ("Needle", ["Fine 70", "Needle’s eye"]),
    ("Tension dial", ["Denim"]),
  ] {
    tab.click(role(:button, guess))
    reports.push(report(tab))
    click_each(tab, changes)
    sew(tab)
  }

  for index, first_reading in reports {
    tab.click("Seam {index + 1}")
    expect report(tab) == first_reading
  }
}

test "a pull tests the finished seam on the mat, once, whatever the machine is set to by then" {
  tab = open_tab("/")
  rethread_properly(tab)
  tab.click("Sew a test seam")
  wait(500ms)
  expect not tab.is_visible("Pull the seam")
  wait(2s)
  expect column(tab, 5) == ["Not pulled", "Not pulled"]
  tab.click("Seam 1")
  expect pull(tab) == "The thread pulls out" and not tab.is_visible("Pull the seam")
  expect column(tab, 5) == ["The thread pulls out", "Not pulled"]
  click_each(tab, ["Seam 2", "Zigzag"])
  expect pull(tab) == "It holds"
  expect column(tab, 4) == ["14 loops underneath", "No flaws"]
  expect column(tab, 5) == ["The thread pulls out", "It holds"]
}

fn causes_named(tab: BrowserTab) -> List<Text> { tab.texts(css(".findings h3")) }

test "a guess is judged on all that the seam has shown, so a later pull can make it right" {
  set_time_limit(120s)
  tab = open_tab("/")
  click_each(tab, ["Jeans", "Jeans 100", "Needle’s eye"])
  sew(tab)
  expect pull(tab) == "The thread pulls out"
  expect tab.texts(css(".symptoms")) == ["14 loops underneath"]
  tab.click("Just tell me")
  expect causes_named(tab) == ["Upper tension too low"]
  expect tab.texts(css(".evidence"))
    == ["14 loops underneath, at stitches 1–14", "The thread pulls out when it’s pulled"]

  tab.type("Stitch length", "2")
  sew(tab)
  tab.click("Stitch setting")
  expect tab.texts(css(".reply"))[0].starts_with("Something is wrong with the stitch setting too")
  expect causes_named(tab) == ["Upper tension too low"]
  expect pull(tab) == "The cloth tears"
  expect causes_named(tab) == ["Stitch too short", "Upper tension too low"]
  expect tab.texts(css(".evidence"))
    == ["The cloth tears when it’s pulled", "14 loops underneath, at stitches 1–14"]
  expect tab.has_text(css(".findings"), "like a postage stamp")
  expect tab.texts(css(".reply.right")) == ["Yes, the stitch setting left its mark on this seam."]
  expect column(tab, 6)[2] == "Stitch too short · Upper tension too low"
}

test "a pull is explained once under each of its causes, and under no other" {
  tab = open_tab("/")
  click_each(tab, ["Jeans", "Turn needle round", "Needle’s eye"])
  sew(tab)
  tab.click("Just tell me")
  expect pull(tab) == "It gapes"
  expect causes_named(tab) == ["Needle in backward", "Needle too fine", "Upper tension too low"]
  expect tab.texts(css(".findings .evidence:not(:first-of-type)"))
    == List<Text>.filled(2, "It gapes when it’s pulled")
  tab.click("Jeans 100")
  tab.click("Needle’s eye")
  tab.type("Upper tension", "3")
  sew(tab)
  click_each(tab, ["Pull the seam", "Just tell me"])
  expect tab.texts(css(".evidence")).map(words => "{words.cut(',').0}")
    == ["4 loops underneath", "The thread pulls out when it’s pulled", "10 knots underneath"]
}

test "a flawed seam can hold, and too long a stitch puckers voile while both threads are gripped" {
  set_time_limit(120s)
  tab = open_tab("/")
  tab.click("Curtain")
  expect pull(tab) == "It holds" and tab.texts(css(".symptoms")) == ["14 knots on top, 7 puckers"]
  expect not tab.is_visible("Job done") and done_jobs(tab).is_empty()
  tab.type("Stitch length", "3")
  sew(tab)
  expect tab.texts(css(".symptoms")) == ["14 knots on top, 11 puckers"]
  click_each(tab, ["Just tell me", "Hint", "Hint"])
  expect tab.texts(css(".findings li:first-child :is(h3, .evidence)"))
    == ["Stitch too long", "4 puckers, at stitches 1, 5, 9, 13"]
  expect tab.texts(css(".hint p")) == ["Set the stitch length to 2."]
  tab.click("Foot up")
  sew(tab)
  expect tab.texts(css(".symptoms")) == ["14 loops underneath"]
}
