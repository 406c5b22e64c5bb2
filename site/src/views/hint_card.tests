import test_tabs { BrowserTab, css, open_tab }
import ../helpers/actions {
  ask_about, click_each, guides, mend, open_card, pull, rethread_properly, sew,
}
import ../helpers/obeying { obey, obey_the_card }
import ../helpers/opening { open_phone }
import ../helpers/reading { hint_text, is_on_phone_screen, work_as_shown }

with test_tabs

test "the hints mend the threading before they mention the tension" {
  tab = open_tab("/")
  tab.type("Upper tension", "9")
  tab.click("Hint")
  expect hint_text(tab).starts_with("Look closely at the tension discs.")
  tab.click("Tell me what to do")
  expect hint_text(tab) == "Press number 2, to pull the thread back as far as the tension discs."
  tab.click("Tension discs")
  expect hint_text(tab) == "Raise the presser foot, to part the tension discs."
  tab.click("Foot up")
  expect hint_text(tab) == "Lead the thread to the tension discs, number 2."
  click_each(tab, guides[1..])
  expect hint_text(tab) == "Lower the presser foot."

  // The next fault isn't given away until it's asked about.
  tab.click("Foot down")
  expect hint_text(tab) == ""
  click_each(tab, ["Hint", "Tell me what to do"])
  expect hint_text(tab) == "Set the upper tension to 4."

  // A hint about tension doesn't stay on the screen once the thread is out again.
  tab.click("Needle’s eye")
  expect hint_text(tab) == "Lead the thread to the needle’s eye, number 6."
}

test "a hint says so when nothing is wrong" {
  tab = open_tab("/")
  rethread_properly(tab)
  tab.click("Hint")
  expect hint_text(tab) == "Nothing is wrong for cotton. Sew a test seam, and see."
}

fn finish_by_the_hints(tab: BrowserTab) {
  var told = List<Text>()
  loop {
    if hint_text(tab) == "" { click_each(tab, ["Hint", "Hint"]) }
    words = hint_text(tab)
    if words.starts_with("Nothing is wrong") { break }
    expect told.size < 14 and not told.any(earlier => earlier.starts_with("Set the upper tension"))
    obey(tab, words)
    told.push(words)
  }

  sew(tab)
  expect not told.is_empty() and tab.is_visible("Job done")
}

test "someone who does just what the hints say finishes each job, and touches the dial last" {
  set_time_limit(120s)
  tab = open_tab("/")
  tab.set_frame_rate(4)
  tab.click(
    each(
      "Bird’s nest",
      "From the spool",
      "Curtain",
      "T-shirt",
      "Jeans",
      "Clunk",
      "Coat",
      "Attic find",
      "Cushion",
      "Mystery",
    )
  )
  finish_by_the_hints(tab)
}

test "the hints finish a job whose scrap she has changed" {
  set_time_limit(120s)
  tab = open_tab("/")
  tab.set_frame_rate(4)
  click_each(tab, [each("From the spool", "Curtain"), "Denim"])
  finish_by_the_hints(tab)
}

test "a nudge about tension gives way as soon as the thread is out of a guide" {
  tab = open_tab("/")
  tab.click("Free play")
  tab.type("Upper tension", "9")
  tab.click("Hint")
  expect hint_text(tab).ends_with("is pulling too hard for this cloth.")
  click_each(tab, ["Make trouble", "Flick the thread out of the needle guide"])
  expect hint_text(tab) == ""
  tab.click("Hint")
  expect hint_text(tab).starts_with("Follow the thread down to the needle.")
}

test "with loops underneath, the hint is about the raised foot and not the loose bobbin thread" {
  tab = open_tab("/")
  click_each(tab, ["Coat", "Foot up"])
  sew(tab)
  click_each(tab, ["Just tell me", "Hint"])
  expect tab.texts(css(".symptoms, .findings h3"))
    == ["14 loops underneath", "Presser foot left up"]
  expect hint_text(tab) == "The tension discs stay apart for as long as the presser foot is up."

  // The bobbin's turn comes once its own loops can show.
  tab.click("Foot down")
  expect hint_text(tab) == ""
  sew(tab)
  tab.click("Hint")
  expect tab.texts(css(".symptoms")) == ["14 loops on top"]
  expect hint_text(tab).starts_with("Look closely at the bobbin.")
}

test "closing the hint from the keyboard goes back to the Hint button" {
  tab = open_tab("/")
  tab.press_in("Hint", "enter")
  tab.press_in("Close the hint", "enter")
  expect hint_text(tab) == ""
  expect tab.is_focused("Hint")
}

test "the hints lead back to the job's fabric before they set the dial" {
  tab = open_tab("/")
  click_each(tab, ["Curtain", "Denim", "Hint"])
  expect hint_text(tab) == "This job is on voile, and the scrap is denim."
  tab.click("Tell me what to do")
  expect hint_text(tab) == "Choose a voile scrap."
  click_each(tab, ["Voile", "Hint", "Tell me what to do"])
  expect hint_text(tab) == "Set the upper tension to 2."
}

test "the hints suit the chosen scrap once a job is finished, until it's started over" {
  set_time_limit(120s)
  tab = open_tab("/")
  click_each(tab, ["Denim", "Hint"])
  expect hint_text(tab).starts_with("Look closely at the tension discs.")
  rethread_properly(tab)
  tab.click("Hint")
  expect hint_text(tab) == "This job is on cotton, and the scrap is denim."
  tab.click("Cotton")
  sew(tab)
  click_each(tab, ["Denim", "Hint"])
  expect hint_text(tab)
    == "This is heavy cloth. Is the needle stout enough to go through without bending?"
  click_each(tab, ["Start over", "Denim"])
  rethread_properly(tab)
  tab.click("Hint")
  expect hint_text(tab) == "This job is on cotton, and the scrap is denim."
}

test "in free play, the hints suit the chosen scrap" {
  tab = open_tab("/")
  click_each(tab, ["Free play", "Denim", "Hint", "Hint"])
  expect hint_text(tab) == "Fit a new Jeans 100 needle."
}

test "the hint for a missing needle suits the job's fabric, whichever scrap is chosen" {
  tab = open_tab("/")
  click_each(tab, ["From the spool", "Voile", "Hint", "Hint"])
  expect hint_text(tab) == "Fit a new Universal 80 needle."
}

test "with the stitch and the dial wrong too, the hints rethread, then set the stitch, then the dial" {
  set_time_limit(120s)
  tab = open_tab("/")
  tab.click("Zigzag")
  tab.type("Stitch length", "4")
  tab.type("Upper tension", "9")
  sew(tab)
  expect pull(tab) == "The thread pulls out"
    and tab.texts(css(".symptoms")) == ["14 loops underneath"]
  click_each(tab, ["Stitch setting", "Hint"])
  expect tab.texts(css(".reply")) == [
    "Something is wrong with the stitch setting too, but it isn’t what you’re seeing here. Mend what’s listed here first.",
  ]
  expect hint_text(tab).starts_with("Look closely at the tension discs.")
  rethread_properly(tab)
  for words in [
    "Choose the straight stitch.",
    "Set the stitch length to 2.5.",
    "Set the upper tension to 4.",
  ] {
    click_each(tab, ["Hint", "Hint"])
    expect hint_text(tab) == words
    obey(tab, words)
  }
}

// Asking how to mend a cause

fn causes_with_a_button(tab: BrowserTab) -> List<Text> {
  tab.texts(css(".findings li:has(button) h3"))
}

test "she can mend the tension in Jeans before the needle" {
  tab = open_tab("/")
  tab.click("Jeans")
  expect tab.count(mend) == 0
  tab.click("Just tell me")
  expect tab.count(mend) == 2
  expect causes_with_a_button(tab) == ["Needle too fine", "Upper tension too low"]
  expect ask_about(tab, "Upper tension too low") == "Set the upper tension to 6."
  expect not tab.is_visible("Tell me what to do")
  tab.type("Upper tension", "3")
  expect hint_text(tab) == "Set the upper tension to 6."
  tab.type("Upper tension", "6")
  expect hint_text(tab) == "" and causes_with_a_button(tab) == ["Needle too fine"]
  sew(tab)
  expect tab.texts(css(".symptoms")) == ["4 skipped stitches"]
}

test "the card has her thread the new needle, and then closes" {
  tab = open_tab("/")
  open_card(tab, "Jeans", "Needle too fine")
  expect obey_the_card(tab)
    == ["Fit a new Jeans 100 needle.", "Lead the thread to the needle’s eye, number 6."]
}

test "a cause that's listed twice has two buttons, and another cause or Hint replaces the card" {
  tab = open_tab("/")
  tab.click("Curtain")
  tab.type("Stitch length", "3")
  sew(tab)
  tab.click("Just tell me")
  expect causes_with_a_button(tab)
    == ["Stitch too long", "Upper tension too high", "Upper tension too high"]
  for row in [2, 3] {
    tab.click(css(".findings li:nth-child({row}) button"))
    expect hint_text(tab) == "Set the upper tension to 2."
    expect ask_about(tab, "Stitch too long") == "Set the stitch length to 2."
  }

  _ = ask_about(tab, "Upper tension too high")
  tab.click("Hint")
  expect hint_text(tab).starts_with("Look at the stitch length.")
  tab.click("Hint")
  expect hint_text(tab) == "Set the stitch length to 2."
  expect ask_about(tab, "Upper tension too high") == "Set the upper tension to 2."
}

test "the card follows the rethreading in Clunk, and leaves the needle for later" {
  tab = open_tab("/")
  open_card(tab, "Clunk", "Thread out of the take-up lever")
  expect obey_the_card(tab) == [
    "Press number 4, to pull the thread back as far as the take-up lever.",
    "Lead the thread to the take-up lever, number 4.",
    "Lead the thread to the needle guide, number 5.",
    "Lead the thread to the needle’s eye, number 6.",
  ]
  expect causes_with_a_button(tab) == ["Blunt needle"]
}

test "a cause has its button only while its seam and the next scrap are of the job's fabric" {
  tab = open_tab("/")
  click_each(tab, ["Cushion", "Pull the seam", "Just tell me"])
  expect ask_about(tab, "Stitch too long") == "Set the stitch length to 2.5."
  tab.click("Tweed")
  expect hint_text(tab) == "" and tab.count(mend) == 0
  sew(tab)
  click_each(tab, ["Pull the seam", "Just tell me"])
  expect tab.texts(css(".findings h3")) == ["Stitch too long"] and tab.count(mend) == 0
  tab.click("Cotton")
  expect tab.count(mend) == 0
  tab.click("Seam 1")
  expect causes_with_a_button(tab) == ["Stitch too long"] and hint_text(tab) == ""
}

test "in free play, a cause has its button while its seam is of the chosen scrap" {
  tab = open_tab("/")
  click_each(tab, ["Free play", "Denim"])
  sew(tab)
  expect ask_about(tab, "Needle too fine") == "Fit a new Jeans 100 needle."
  tab.click("Cotton")
  expect tab.count(mend) == 0
}

test "on a phone, asking brings the card on screen, and a reload closes it and keeps the work" {
  tab = open_phone()
  for label in ["Coat", "Just tell me"] { tab.tap(label) }
  before = work_as_shown(tab)
  tab.tap(mend)
  expect hint_text(tab) == "Rethread the bobbin." and is_on_phone_screen(tab, css(".hint"))

  // It does so when the card is open already, too.
  tab.tap("Previous stitch")
  tab.scroll_by(css("html"), 0.0, -400.0)
  expect not is_on_phone_screen(tab, css(".hint"))
  tab.tap(mend)
  expect is_on_phone_screen(tab, css(".hint")) and work_as_shown(tab) == before
  tab.reload()
  expect hint_text(tab) == "" and tab.count(mend) == 1 and work_as_shown(tab) == before
}

test "asked about the tension from an earlier seam, the card mends the threading first" {
  set_time_limit(120s)
  tab = open_tab("/")
  click_each(tab, ["Curtain", "Just tell me"])
  click_each(tab, ["Tension discs"] + guides[1..])
  sew(tab)
  tab.click("Seam 1")
  _ = ask_about(tab, "Upper tension too high")
  expect obey_the_card(tab) == [
    "Press number 2, to pull the thread back as far as the tension discs.",
    "Raise the presser foot, to part the tension discs.",
    "Lead the thread to the tension discs, number 2.",
    "Lead the thread to the check spring, number 3.",
    "Lead the thread to the take-up lever, number 4.",
    "Lead the thread to the needle guide, number 5.",
    "Lead the thread to the needle’s eye, number 6.",
    "Lower the presser foot.",
    "Set the upper tension to 2.",
  ]
}

test "the card closes when she sews, changes scrap or job, starts over or closes it" {
  tab = open_tab("/")
  open_card(tab, "Jeans", "Needle too fine")
  expect hint_text(tab) != ""
  tab.click(each("Sew a test seam", "Tweed", "Coat", "Start over", "Close the hint"))
  expect tab.count(css(".hint")) == 0
}

test "the card outlasts other steps, a pull, the same scrap and a seam that can't be sewn" {
  tab = open_tab("/")
  open_card(tab, "Jeans", "Needle too fine")
  tab.type("Upper tension", "6")
  for label in ["Pull the seam", "Seam 1", "Denim", "Needle’s eye", "Sew a test seam"] {
    tab.click(label)
    expect hint_text(tab) == "Fit a new Jeans 100 needle."
  }
}

test "asking from the keyboard takes the focus to the card, and changes nothing that's saved" {
  tab = open_tab("/")
  click_each(tab, ["Coat", "Just tell me"])
  before = tab.stored(:local, "work/coat")
  tab.press_in(mend, "enter")
  expect tab.is_focused(css(".hint"))
  expect before is not none and tab.stored(:local, "work/coat") == before
}

// Going past the setting that suits

test "the card stays until the tension in Jeans suits, whichever side she lands on" {
  tab = open_tab("/")
  open_card(tab, "Jeans", "Upper tension too low")
  for setting in ["8", "4", "9"] {
    tab.type("Upper tension", setting)
    expect hint_text(tab) == "Set the upper tension to 6."
  }

  tab.type("Upper tension", "7")
  expect hint_text(tab) == ""
}

test "a hint stays until the tension in Curtain suits" {
  tab = open_tab("/")
  click_each(tab, ["Curtain", "Hint", "Tell me what to do"])
  tab.type("Upper tension", "0")
  expect hint_text(tab) == "Set the upper tension to 2."
  tab.type("Upper tension", "1")
  expect hint_text(tab) == ""
}

test "the card stays until the length in Cushion suits, and then sees to the thread and the foot" {
  tab = open_tab("/")
  click_each(tab, ["Cushion", "Pull the seam", "Just tell me", "Foot up", "Needle’s eye"])
  _ = ask_about(tab, "Stitch too long")
  tab.type("Stitch length", "1.5")
  expect hint_text(tab) == "Set the stitch length to 2.5."
  tab.type("Stitch length", "2")
  expect obey_the_card(tab)
    == ["Lead the thread to the needle’s eye, number 6.", "Lower the presser foot."]
}
