// The debrief's "How do I mend this?", and the card that it opens.
import test_tabs { BrowserTab, css, open_tab }
import ../helpers/actions { ask_about, click_each, guides, mend, open_card, sew }
import ../helpers/obeying { obey_the_card }
import ../helpers/opening { open_desktop, open_phone }
import ../helpers/reading { hint_text, is_on_phone_screen, work_as_shown }

with test_tabs

// Which causes have the button

fn causes_with_a_button(tab: BrowserTab) -> List<Text> {
  tab.texts(css(".findings li:has(button) h3"))
}

test "she can mend the tension in Jeans before the needle" {
  tab = open_tab("/")
  tab.click("Jeans")
  expect tab.count(mend) == 0
  tab.click("Just tell me")
  expect tab.count(mend) == 2
  expect causes_with_a_button(tab) == ["Needle too fine", "Upper tension too low"]
  expect ask_about(tab, "Upper tension too low") == "Set the upper tension to 6."
  expect not tab.is_visible("Tell me what to do")
  tab.type("Upper tension", "3")
  expect hint_text(tab) == "Set the upper tension to 6."
  tab.type("Upper tension", "6")
  expect hint_text(tab) == "" and causes_with_a_button(tab) == ["Needle too fine"]
  sew(tab)
  expect tab.texts(css(".symptoms")) == ["4 skipped stitches"]
}

test "a cause that's listed twice has two buttons, and another cause or Hint replaces the card" {
  tab = open_tab("/")
  tab.click("Curtain")
  tab.type("Stitch length", "3")
  sew(tab)
  tab.click("Just tell me")
  expect causes_with_a_button(tab)
    == ["Stitch too long", "Upper tension too high", "Upper tension too high"]
  for row in [2, 3] {
    tab.click(css(".findings li:nth-child({row}) button"))
    expect hint_text(tab) == "Set the upper tension to 2."
    expect ask_about(tab, "Stitch too long") == "Set the stitch length to 2."
  }

  _ = ask_about(tab, "Upper tension too high")
  tab.click("Hint")
  expect hint_text(tab).starts_with("Look at the stitch length.")
  tab.click("Hint")
  expect hint_text(tab) == "Set the stitch length to 2."
  expect ask_about(tab, "Upper tension too high") == "Set the upper tension to 2."
}

test "a cause has its button only while its seam and the next scrap are of the job's fabric" {
  tab = open_tab("/")
  click_each(tab, ["Cushion", "Pull the seam", "Just tell me"])
  expect ask_about(tab, "Stitch too long") == "Set the stitch length to 2.5."
  tab.click("Tweed")
  expect hint_text(tab) == "" and tab.count(mend) == 0
  sew(tab)
  click_each(tab, ["Pull the seam", "Just tell me"])
  expect tab.texts(css(".findings h3")) == ["Stitch too long"] and tab.count(mend) == 0
  tab.click("Cotton")
  expect tab.count(mend) == 0
  tab.click("Seam 1")
  expect causes_with_a_button(tab) == ["Stitch too long"] and hint_text(tab) == ""
}

test "in free play, a cause has its button while its seam is of the chosen scrap" {
  tab = open_tab("/")
  click_each(tab, ["Free play", "Denim"])
  sew(tab)
  expect ask_about(tab, "Needle too fine") == "Fit a new Jeans 100 needle."
  tab.click("Cotton")
  expect tab.count(mend) == 0
}

// What asking does

test "on a phone, asking brings the card on screen, and a reload closes it and keeps the work" {
  tab = open_phone()
  for label in ["Coat", "Just tell me"] { tab.tap(label) }
  before = work_as_shown(tab)
  tab.tap(mend)
  expect hint_text(tab) == "Rethread the bobbin." and is_on_phone_screen(tab, css(".hint"))

  // It does so when the card is open already, too.
  tab.tap("Previous stitch")
  tab.scroll_by(css("html"), 0.0, -400.0)
  expect not is_on_phone_screen(tab, css(".hint"))
  tab.tap(mend)
  expect is_on_phone_screen(tab, css(".hint")) and work_as_shown(tab) == before
  tab.reload()
  expect hint_text(tab) == "" and tab.count(mend) == 1 and work_as_shown(tab) == before
}

test "asking from the keyboard takes the focus to the card, and changes nothing that's saved" {
  tab = open_tab("/")
  click_each(tab, ["Coat", "Just tell me"])
  before = tab.stored(:local, "work/coat")
  tab.press_in(mend, "enter")
  expect tab.is_focused(css(".hint"))
  expect before is not none and tab.stored(:local, "work/coat") == before
}

// What the card says

test "the card has her thread the new needle, and then closes" {
  tab = open_tab("/")
  open_card(tab, "Jeans", "Needle too fine")
  expect obey_the_card(tab)
    == ["Fit a new Jeans 100 needle.", "Lead the thread to the needle’s eye, number 6."]
}

test "if she pulls the thread out meanwhile, the card has her fit the needle, and then rethread" {
  tab = open_desktop()
  open_card(tab, "Jeans", "Needle too fine")
  tab.click("Tension discs")
  expect obey_the_card(tab) == [
    "Fit a new Jeans 100 needle.",
    "Raise the presser foot, to part the tension discs.",
    "Lead the thread to the tension discs, number 2.",
    "Lead the thread to the check spring, number 3.",
    "Lead the thread to the take-up lever, number 4.",
    "Lead the thread to the needle guide, number 5.",
    "Lead the thread to the needle’s eye, number 6.",
    "Lower the presser foot.",
  ]
  expect tab.value("Upper tension") == "2"
}

test "the card follows the rethreading in Clunk, and leaves the needle for later" {
  tab = open_tab("/")
  open_card(tab, "Clunk", "Thread out of the take-up lever")
  expect obey_the_card(tab) == [
    "Press number 4, to pull the thread back as far as the take-up lever.",
    "Lead the thread to the take-up lever, number 4.",
    "Lead the thread to the needle guide, number 5.",
    "Lead the thread to the needle’s eye, number 6.",
  ]
  expect causes_with_a_button(tab) == ["Blunt needle"]
}

test "asked about the tension from an earlier seam, the card mends the threading first" {
  set_time_limit(120s)
  tab = open_tab("/")
  click_each(tab, ["Curtain", "Just tell me"])
  click_each(tab, ["Tension discs"] + guides[1..])
  sew(tab)
  tab.click("Seam 1")
  _ = ask_about(tab, "Upper tension too high")
  expect obey_the_card(tab) == [
    "Press number 2, to pull the thread back as far as the tension discs.",
    "Raise the presser foot, to part the tension discs.",
    "Lead the thread to the tension discs, number 2.",
    "Lead the thread to the check spring, number 3.",
    "Lead the thread to the take-up lever, number 4.",
    "Lead the thread to the needle guide, number 5.",
    "Lead the thread to the needle’s eye, number 6.",
    "Lower the presser foot.",
    "Set the upper tension to 2.",
  ]
}

// When the card closes

test "the card closes when she sews, changes scrap or job, starts over or closes it" {
  tab = open_tab("/")
  open_card(tab, "Jeans", "Needle too fine")
  expect hint_text(tab) != ""
  tab.click(each("Sew a test seam", "Tweed", "Coat", "Start over", "Close the hint"))
  expect tab.count(css(".hint")) == 0
}

test "the card outlasts other steps, a pull, the same scrap and a seam that can't be sewn" {
  tab = open_tab("/")
  open_card(tab, "Jeans", "Needle too fine")
  tab.type("Upper tension", "6")
  for label in ["Pull the seam", "Seam 1", "Denim", "Needle’s eye", "Sew a test seam"] {
    tab.click(label)
    expect hint_text(tab) == "Fit a new Jeans 100 needle."
  }
}

test "the card stays until the tension in Jeans suits, whichever side she lands on" {
  tab = open_tab("/")
  open_card(tab, "Jeans", "Upper tension too low")
  for setting in ["8", "4", "9"] {
    tab.type("Upper tension", setting)
    expect hint_text(tab) == "Set the upper tension to 6."
  }

  tab.type("Upper tension", "7")
  expect hint_text(tab) == ""
}

test "each press of the dial's + is a setting, so the card closes at the first that suits" {
  tab = open_desktop()
  open_card(tab, "Jeans", "Upper tension too low")
  for (tension, words) in [
    ("3", "Set the upper tension to 6."),
    ("4", "Set the upper tension to 6."),
    ("5", ""),
  ] {
    tab.click(css(".tighter text"))
    expect (tab.value("Upper tension"), hint_text(tab)) == (tension, words)
  }
}

test "the card stays until the length in Cushion suits, and then sees to the thread and the foot" {
  tab = open_tab("/")
  click_each(tab, ["Cushion", "Pull the seam", "Just tell me", "Foot up", "Needle’s eye"])
  _ = ask_about(tab, "Stitch too long")
  tab.type("Stitch length", "1.5")
  expect hint_text(tab) == "Set the stitch length to 2.5."
  tab.type("Stitch length", "2")
  expect obey_the_card(tab)
    == ["Lead the thread to the needle’s eye, number 6.", "Lower the presser foot."]
}
