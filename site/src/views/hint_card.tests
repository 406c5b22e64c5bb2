// The card that "Hint" opens. The one that "How do I mend this?" opens is in mending.tests.
import test_tabs { BrowserTab, css, open_tab }
import ../helpers/actions { click_each, guides, pull, rethread_properly, sew }
import ../helpers/obeying { obey }
import ../helpers/opening { open_desktop }
import ../helpers/reading { hint_text }

with test_tabs

// What the hints say, and in which order

test "the hints mend the threading before they mention the tension" {
  tab = open_tab("/")
  tab.type("Upper tension", "9")
  tab.click("Hint")
  expect hint_text(tab).starts_with("Look closely at the tension discs.")
  tab.click("Tell me what to do")
  expect hint_text(tab) == "Press number 2, to pull the thread back as far as the tension discs."
  tab.click("Tension discs")
  expect hint_text(tab) == "Raise the presser foot, to part the tension discs."
  tab.click("Foot up")
  expect hint_text(tab) == "Lead the thread to the tension discs, number 2."
  click_each(tab, guides[1..])
  expect hint_text(tab) == "Lower the presser foot."

  // The next fault isn't given away until it's asked about.
  tab.click("Foot down")
  expect hint_text(tab) == ""
  click_each(tab, ["Hint", "Tell me what to do"])
  expect hint_text(tab) == "Set the upper tension to 4."

  // A hint about tension doesn't stay on the screen once the thread is out again.
  tab.click("Needle’s eye")
  expect hint_text(tab) == "Lead the thread to the needle’s eye, number 6."
}

test "a hint says so when nothing is wrong" {
  tab = open_tab("/")
  rethread_properly(tab)
  tab.click("Hint")
  expect hint_text(tab) == "Nothing is wrong for cotton. Sew a test seam, and see."
}

test "with loops underneath, the hint is about the raised foot and not the loose bobbin thread" {
  tab = open_tab("/")
  click_each(tab, ["Coat", "Foot up"])
  sew(tab)
  click_each(tab, ["Just tell me", "Hint"])
  expect tab.texts(css(".symptoms, .findings h3"))
    == ["14 loops underneath", "Presser foot left up"]
  expect hint_text(tab) == "The tension discs stay apart for as long as the presser foot is up."

  // The bobbin's turn comes once its own loops can show.
  tab.click("Foot down")
  expect hint_text(tab) == ""
  sew(tab)
  tab.click("Hint")
  expect tab.texts(css(".symptoms")) == ["14 loops on top"]
  expect hint_text(tab).starts_with("Look closely at the bobbin.")
}

test "with the stitch and the dial wrong too, the hints rethread, then set the stitch, then the dial" {
  set_time_limit(120s)
  tab = open_tab("/")
  tab.click("Zigzag")
  tab.type("Stitch length", "4")
  tab.type("Upper tension", "9")
  sew(tab)
  expect pull(tab) == "The thread pulls out"
    and tab.texts(css(".symptoms")) == ["14 loops underneath"]
  click_each(tab, ["Stitch setting", "Hint"])
  expect tab.texts(css(".reply")) == [
    "Something is wrong with the stitch setting too, but it isn’t what you’re seeing here. Mend what’s listed here first.",
  ]
  expect hint_text(tab).starts_with("Look closely at the tension discs.")
  rethread_properly(tab)
  for words in [
    "Choose the straight stitch.",
    "Set the stitch length to 2.5.",
    "Set the upper tension to 4.",
  ] {
    click_each(tab, ["Hint", "Hint"])
    expect hint_text(tab) == words
    obey(tab, words)
  }
}

// Which fabric they lead to

test "the hints lead back to the job's fabric before they set the dial" {
  tab = open_tab("/")
  click_each(tab, ["Curtain", "Denim", "Hint"])
  expect hint_text(tab) == "This job is on voile, and the scrap is denim."
  tab.click("Tell me what to do")
  expect hint_text(tab) == "Choose a voile scrap."
  click_each(tab, ["Voile", "Hint", "Tell me what to do"])
  expect hint_text(tab) == "Set the upper tension to 2."
}

test "the hints suit the chosen scrap once a job is finished, until it's started over" {
  set_time_limit(120s)
  tab = open_tab("/")
  click_each(tab, ["Denim", "Hint"])
  expect hint_text(tab).starts_with("Look closely at the tension discs.")
  rethread_properly(tab)
  tab.click("Hint")
  expect hint_text(tab) == "This job is on cotton, and the scrap is denim."
  tab.click("Cotton")
  sew(tab)
  click_each(tab, ["Denim", "Hint"])
  expect hint_text(tab)
    == "This is heavy cloth. Is the needle stout enough to go through without bending?"
  click_each(tab, ["Start over", "Denim"])
  rethread_properly(tab)
  tab.click("Hint")
  expect hint_text(tab) == "This job is on cotton, and the scrap is denim."
}

test "in free play, the hints suit the chosen scrap" {
  tab = open_tab("/")
  click_each(tab, ["Free play", "Denim", "Hint", "Hint"])
  expect hint_text(tab) == "Fit a new Jeans 100 needle."
}

test "the hint for a missing needle suits the job's fabric, whichever scrap is chosen" {
  tab = open_tab("/")
  click_each(tab, ["From the spool", "Voile", "Hint", "Hint"])
  expect hint_text(tab) == "Fit a new Universal 80 needle."
}

// Doing just what they say

fn finish_by_the_hints(tab: BrowserTab) {
  var told = List<Text>()
  loop {
    if hint_text(tab) == "" { click_each(tab, ["Hint", "Hint"]) }
    words = hint_text(tab)
    if words.starts_with("Nothing is wrong") { break }
    expect told.size < 14 and not told.any(earlier => earlier.starts_with("Set the upper tension"))
    obey(tab, words)
    told.push(words)
  }

  sew(tab)
  expect not told.is_empty() and tab.is_visible("Job done")
}

test "someone who does just what the hints say finishes each job, and touches the dial last" {
  set_time_limit(120s)
  tab = open_tab("/")
  tab.set_frame_rate(4)
  tab.click(
    each(
      "Bird’s nest",
      "From the spool",
      "Curtain",
      "T-shirt",
      "Jeans",
      "Clunk",
      "Coat",
      "Attic find",
      "Cushion",
      "Mystery",
    )
  )
  finish_by_the_hints(tab)
}

test "the hints finish a job whose scrap she has changed" {
  set_time_limit(120s)
  tab = open_tab("/")
  tab.set_frame_rate(4)
  click_each(tab, [each("From the spool", "Curtain"), "Denim"])
  finish_by_the_hints(tab)
}

// When the card closes

test "a nudge about tension gives way as soon as the thread is out of a guide" {
  tab = open_tab("/")
  tab.click("Free play")
  tab.type("Upper tension", "9")
  tab.click("Hint")
  expect hint_text(tab).ends_with("is pulling too hard for this cloth.")
  click_each(tab, ["Make trouble", "Flick the thread out of the needle guide"])
  expect hint_text(tab) == ""
  tab.click("Hint")
  expect hint_text(tab).starts_with("Follow the thread down to the needle.")
}

test "a hint stays until the tension in Curtain suits" {
  tab = open_tab("/")
  click_each(tab, ["Curtain", "Hint", "Tell me what to do"])
  tab.type("Upper tension", "0")
  expect hint_text(tab) == "Set the upper tension to 2."
  tab.type("Upper tension", "1")
  expect hint_text(tab) == ""
}

test "a hint about tension gives way to rethreading, and closes once that's done" {
  tab = open_desktop()
  click_each(tab, ["Curtain", "Hint"])
  tab.type("Upper tension", "0")
  expect hint_text(tab)
    == "The threading is right, but the upper thread isn’t pulling hard enough to lift the lock into this cloth."
  tab.click("Tell me what to do")
  expect hint_text(tab) == "Set the upper tension to 2."
  tab.click("Needle’s eye")
  expect hint_text(tab) == "Lead the thread to the needle’s eye, number 6."
  tab.click("Needle’s eye")
  expect hint_text(tab) == "" and tab.value("Upper tension") == "0"
}

test "a hint closes when she sews, changes job, starts over, presses Undo or reloads" {
  tab = open_tab("/")
  click_each(tab, ["Start over", "Hint"])
  expect hint_text(tab) != ""
  way = each("Sew a test seam", "Coat", "Start over", "Undo", "reload")
  if way == "reload" { tab.reload() } else { tab.click(way) }
  expect tab.count(css(".hint")) == 0
}

test "a hint outlasts a pull, a guess, another seam and the same scrap" {
  tab = open_tab("/")
  click_each(tab, ["Jeans", "Hint", "Hint"])
  for label in ["Pull the seam", "Just tell me", "Seam 1", "Denim"] {
    tab.click(label)
    expect hint_text(tab) == "Fit a new Jeans 100 needle."
  }
}

test "closing the hint from the keyboard goes back to the Hint button" {
  tab = open_tab("/")
  tab.press_in("Hint", "enter")
  tab.press_in("Close the hint", "enter")
  expect hint_text(tab) == ""
  expect tab.is_focused("Hint")
}
