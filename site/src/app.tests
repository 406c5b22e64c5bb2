import test_tabs { css, open_tab, wait }
import ./helpers/actions { click_each, pull, rethread, rethread_properly, sew }
import ./helpers/gestures { bring_to_middle, swipe }
import ./helpers/opening { open_phone }
import ./helpers/reading { loops_underneath, notice }
import ./pictures/geometry { Point }

with test_tabs

test "the page opens on a seam with loops of upper thread underneath" {
  tab = open_tab("/")
  expect loops_underneath(tab) == 14
  expect tab.count(css(".face-top .loop")) == 0
}

test "README.md's example finishes Bird’s nest" {
  tab = open_tab("/")
  expect tab.texts(css(".symptoms")) == ["14 loops underneath"]
  tab.click("Just tell me")
  expect tab.texts(css(".findings h3")) == ["Thread not in the tension discs"]
  click_each(tab, [
    "Foot up", "Tension discs", "Tension discs", "Check spring", "Take-up lever", "Needle guide",
    "Needle’s eye", "Foot down",
  ])
  sew(tab)
  expect tab.texts(css(".symptoms")) == ["No flaws"] and tab.is_visible("Job done")
  expect pull(tab) == "It holds"
}

test "the loops outlast the bobbin, the dial and rethreading, until that's done with the foot up" {
  tab = open_tab("/")
  tab.click("Rethread bobbin")
  tab.type("Upper tension", "5")
  rethread(tab)
  sew(tab)
  expect loops_underneath(tab) == 14
  rethread_properly(tab)
  sew(tab)
  expect tab.count(css(".loop, .knot, .fold")) == 0 and tab.count(css(".lock")) == 14
}

test "a guide that's out of turn is refused, and the page says which is next" {
  tab = open_tab("/")
  click_each(tab, ["Tension discs", "Take-up lever"])
  expect notice(tab) == "The guides go in order. Next, thread the tension discs."
  expect tab.count(css(".guides [aria-pressed=true]")) == 1
}

test "a new needle has to be threaded before it sews" {
  tab = open_tab("/")
  rethread_properly(tab)
  tab.click("Fine 70")
  sew(tab)
  expect notice(tab) == "It can’t sew yet. Next, thread the needle’s eye."
  expect loops_underneath(tab) == 14
}

test "too much tension on voile draws bobbin thread on top, and folds on both faces" {
  tab = open_tab("/")
  rethread_properly(tab)
  click_each(tab, ["Voile", "Fine 70", "Needle’s eye"])
  sew(tab)
  expect tab.count(css(".face-top .knot .thread-lower")) == 14
  expect tab.count(css(".face-underside .knot")) == 0
  expect tab.count(css(".face-top .fold")) == 7 and tab.count(css(".face-underside .fold")) == 7
  expect tab.count(css(".mat .cloth-voile")) == 4
}

test "a skipped stitch leaves a hole on each face, and no lock in the cross section" {
  tab = open_tab("/")
  rethread_properly(tab)
  tab.click("Jersey")
  sew(tab)
  expect tab.count(css(".face-top .skipped")) == 4
    and tab.count(css(".face-underside .skipped")) == 4
  expect tab.count(css(".lock")) == 10 and tab.count(css(".face-top .spans .thread")) == 10
}

test "the seam appears a stitch at a time, and a change partway through doesn't alter it" {
  tab = open_tab("/")
  rethread_properly(tab)
  tab.click("Sew a test seam")
  wait(650ms)
  expect tab.count(css(".lock")) == 5
  tab.click("Foot up")
  wait(2s)
  expect tab.count(css(".lock")) == 14 and loops_underneath(tab) == 0
}

test "the page fits a phone, and sewing brings the seam into view" {
  tab = open_tab("/")
  tab.resize(360, 700)
  tab.click("Denim")
  expect tab.bounding_box(css(".mat")).y < 0.0
  sew(tab)
  expect not tab.overflows_horizontally(css("html"))
  expect 0.0 <= tab.bounding_box(css(".mat")).y < 400.0
}

test "nothing that's pressed at random breaks the page" {
  set_time_limit(120s)
  tab = open_tab("/")
  tab.set_frame_rate(4)
  tab.run_random_steps(120)
}

test "each button that goes away when it's pressed leaves the focus in its own panel" {
  set_time_limit(120s)
  tab = open_tab("/")
  click_each(tab, ["Coat", "Hint"])
  for button in ["Tell me what to do", "Close the hint"] {
    tab.press_in(button, "enter")
    expect tab.count(css("[aria-label='The machine'] :focus")) == 1
  }

  tab.click("Start over")
  tab.press_in("Undo", "enter")
  expect tab.is_focused(css(".brief"))

  for button in ["Pull the seam", "Just tell me", "Tension dial", "Close", "Next job"] {
    if button == "Close" { click_each(tab, ["Rethread bobbin", "Slow motion"]) }
    tab.press_in(button, "enter")
    expect tab.count(css("#seam :focus")) == 1
    sew(tab)
  }
}

test "scrolling the page changes nothing on it, whatever the finger starts on" {
  set_time_limit(120s)
  tab = open_phone()
  var changed = List<Text>()
  for selector in [
    "#jobs > :nth-child(2)",
    ".brief .ghost",
    ".column-2 rect",
    ".inspector > :last-child",
    ".pull-test button",
    ".suspects > :first-child",
    ".marker-discs .halo",
    ".foot-lever .halo",
    ".tighter .halo",
    ".lens-discs",
    "#hint-button",
    ".guides > :first-child",
    "input[aria-label='Upper tension']",
    "input[aria-label='Stitch length']",
    ".stitch-setting button:last-child",
    "button:has(.cloth-denim)",
  ] {
    (start, before) = (css(selector), tab.screen())
    tab.finger_down(start, 10.0, 10.0)
    tab.finger_move(start, 10.0, -60.0)
    tab.finger_up()
    wait(1s)
    if tab.screen() != before { changed.push(selector) }
  }

  expect changed == []
}

type Gesture = scroll | scroll_beside_first | pinch_sideways | rest

fn Gesture.strokes(self, start: Point) -> List<(Point, Point)> {
  inward = Point(if start.x > 195.0 { -40.0 } else { 40.0 }, 0.0)
  (beside, down) = (start + inward + Point(0.0, 40.0), Point(0.0, 80.0))
  match self {
    :scroll => [(start, start + down), (beside, beside + down)]
    :scroll_beside_first => [(beside, beside + down), (start, start + down)]
    :pinch_sideways => [(start, start - inward), (beside, beside + inward)]
    :rest => [(start, start), (beside, beside)]
  }
}

test "two fingers change nothing on the page, and can scroll it, whatever either starts on" {
  set_time_limit(120s)
  tab = open_phone()
  tab.set_frame_rate(4)

  // This leaves the thread's handle just above the next guide.
  tab.click("Tension discs")
  gesture = each(Gesture.all)
  var wrong = List<Text>()
  for selector in [
    ".handle",
    ".tighter .halo",
    "input[aria-label='Upper tension']",
    "input[aria-label='Stitch length']",
    "button:has(.cloth-denim)",
  ] {
    bring_to_middle(tab, css(selector))
    (before, box) = (tab.screen(), tab.bounding_box(css(selector)))
    scrolled = swipe(tab, gesture.strokes(Point(box.x + 10.0, box.y + box.height / 2.0)))
    if tab.screen() != before { wrong.push("{selector} changed something") }
    if gesture is :scroll | :scroll_beside_first and scrolled > -20.0 {
      wrong.push("{selector} held the page still")
    }
  }

  expect wrong == []
}
