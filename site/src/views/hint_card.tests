import test_tabs { BrowserTab, css, open_tab }
import ../helpers { click_each, guides, rethread_properly }

with test_tabs

fn hint_text(tab: BrowserTab) -> Text { tab.texts(css(".hint p")).join("") }

test "the hints mend the threading before they mention the tension" {
  tab = open_tab("/")
  tab.type("Upper tension", "9")
  tab.click("Hint")
  expect hint_text(tab).starts_with("Look closely at the tension discs.")
  tab.click("Tell me what to do")
  expect hint_text(tab) == "Press number 2, to pull the thread back as far as the tension discs."
  tab.click("Tension discs")
  expect hint_text(tab) == "Raise the presser foot, to part the tension discs."
  tab.click("Foot up")
  expect hint_text(tab) == "Lead the thread to the tension discs, number 2."
  click_each(tab, guides[1..])
  expect hint_text(tab) == "Lower the presser foot."

  // The next fault isn't given away until it's asked about.
  tab.click("Foot down")
  expect hint_text(tab) == ""
  click_each(tab, ["Hint", "Tell me what to do"])
  expect hint_text(tab) == "Set the upper tension to 4."

  // A hint about tension doesn't stay on the screen once the thread is out again.
  tab.click("Needle’s eye")
  expect hint_text(tab) == "Lead the thread to the needle’s eye, number 6."
}

test "a hint says so when nothing is wrong" {
  tab = open_tab("/")
  rethread_properly(tab)
  tab.click("Hint")
  expect hint_text(tab) == "Nothing is wrong for cotton. Sew a test seam, and see."
}
