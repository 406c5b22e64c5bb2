import test_tabs { css, open_tab, wait }
import ../helpers/actions { click_each, rethread_properly, sew }
import ../helpers/reading { column, loops_underneath, notice }

with test_tabs

test "the notebook shows which changes made a difference" {
  tab = open_tab("/")
  click_each(tab, ["Just tell me", "Rethread bobbin"])
  tab.type("Upper tension", "9")
  sew(tab)
  rethread_properly(tab)
  sew(tab)
  expect column(tab, 3)
    == ["Nothing", "Rethreaded the bobbin · Dial 4 → 9", "Threaded with the foot up"]
  expect column(tab, 4)
    == ["14 loops underneath", "14 loops underneath, just as before", "14 knots on top, 7 puckers"]
  expect column(tab, 6)
    == ["Thread not in the tension discs", "Not worked out yet", "Not worked out yet"]
}

test "an earlier seam can be read again, even while the next is being sewn" {
  tab = open_tab("/")
  rethread_properly(tab)
  click_each(tab, ["Jersey", "Sew a test seam"])
  wait(500ms)
  expect column(tab, 2) == ["Cotton"]
  click_each(tab, ["Seam 1", "Just tell me"])
  expect loops_underneath(tab) == 14 and tab.count(css(".mat .cloth-cotton")) == 4
  expect column(tab, 6) == ["Thread not in the tension discs", "Not worked out yet"]
}

test "pressing Sew twice sews one seam" {
  tab = open_tab("/")
  tab.click("Sew a test seam")
  sew(tab)
  expect column(tab, 2) == ["Cotton", "Cotton"]
}

test "going back to an earlier seam doesn't leave the notice calling it the latest" {
  tab = open_tab("/")
  rethread_properly(tab)
  sew(tab)
  tab.click("Seam 1")
  expect loops_underneath(tab) == 14
  expect notice(tab) == "That’s seam 1. Read its top and its underside."
}

test "wherever the page names the seam on the mat, it's the same one, after each way to change it" {
  set_time_limit(120s)
  tab = open_tab("/")
  for (button, number) in [
    ("Sew a test seam", 2), ("Seam 1", 1), ("Sew a test seam", 3), ("Seam 2", 2), ("Coat", 1),
    ("Sew a test seam", 2), ("Bird’s nest", 3), ("Sew a test seam", 4), ("Start over", 1),
  ] {
    tab.click(button)
    wait(2s)
    expect tab.texts(css(".notebook [aria-pressed=true]")) == ["Seam {number}"]
    expect tab.texts(css(".debrief .eyebrow"))[0].lower_ascii().contains("seam {number} ")
    expect not notice(tab).contains("seam") or notice(tab).contains("seam {number}.")
  }
}

test "choosing a seam on a phone brings it into view" {
  tab = open_tab("/")
  tab.resize(360, 700)
  tab.click("Seam 1")
  wait(1s)
  expect 0.0 <= tab.bounding_box(css(".mat")).y < 400.0
}

test "a seam is just as before only if its stitch and length are too" {
  tab = open_tab("/")
  tab.click("Zigzag")
  sew(tab)
  tab.type("Stitch length", "3")
  sew(tab)
  sew(tab)
  expect column(tab, 3) == ["Nothing", "Changed to zigzag", "Length 2.5 → 3", "Nothing"]
  expect column(tab, 4)
    == List<Text>.filled(3, "14 loops underneath") + ["14 loops underneath, just as before"]
}
