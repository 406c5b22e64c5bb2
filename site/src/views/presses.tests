import test_tabs { BrowserTab, css, open_tab, role, wait }
import ../helpers/actions { click_each, guides, mend, open_card, sew }
import ../helpers/gestures {
  bring_to_middle, click_at, middle_of, point_at, tap_at, thumb_at, touch_at,
}
import ../helpers/obeying { control_for }
import ../helpers/opening { open_phone, open_sized }
import ../helpers/reading { column, hint_text, notice, work_as_shown }
import ../pictures/geometry { Point }

with test_tabs

// A second press that lands on another control

fn double_tap_at(tab: BrowserTab, spot: Point, gap: Duration) {
  tap_at(tab, spot)
  wait(gap)
  tap_at(tab, spot)
}

test "in Clunk, a double click on the eye closes the card and leaves the tension alone" {
  tab = open_tab("/")
  tab.resize(each(1024, 960), 768)
  open_card(tab, "Clunk", "Thread out of the take-up lever")
  click_each(tab, ["Take-up lever", "Take-up lever", "Needle guide"])
  tab.double_click("Needle’s eye")
  expect tab.value("Upper tension") == "4" and hint_text(tab) == ""
  sew(tab)
  expect tab.texts(css(".symptoms")) == ["2 skipped stitches"]
  expect column(tab, 3)[1] == "Rethreaded from the take-up lever"
}

test "two quick clicks are a double click even if the mouse slips too far for the browser to say so" {
  tab = open_tab("/")
  tab.resize(1024, 768)
  open_card(tab, "Clunk", "Thread out of the take-up lever")
  click_each(tab, ["Take-up lever", "Take-up lever", "Needle guide"])
  spot = middle_of(tab, "Needle’s eye")
  click_at(tab, spot)
  wait(120ms)
  click_at(tab, spot + Point(6.0, 0.0))
  expect tab.value("Upper tension") == "4" and hint_text(tab) == ""
  wait(510ms)
  click_at(tab, spot)
  expect tab.value("Upper tension") == "8"
}

test "in Bird’s nest, a double tap on Foot down leaves the tension alone" {
  tab = open_phone()
  open_card(tab, "Bird’s nest", "Thread not in the tension discs")
  click_each(tab, ["Tension discs", "Foot up"] + guides[1..])
  expect hint_text(tab) == "Lower the presser foot."
  bring_to_middle(tab, "Foot down")
  double_tap_at(tab, middle_of(tab, "Foot down"), 120ms)
  expect tab.attribute("Foot down", "aria-pressed") == "true" and tab.value("Upper tension") == "4"
  sew(tab)
  expect tab.is_visible("Job done")
}

test "in Curtain, a double tap on the slider leaves the needle threaded" {
  set_time_limit(120s)
  tab = open_phone()
  open_card(tab, "Curtain", "Upper tension too high")
  bring_to_middle(tab, "Foot down")
  spot = thumb_at(tab, "Upper tension", "2") + Point(0.0, each(0.0, -7.0, 7.0))
  double_tap_at(tab, spot, each(80ms, 300ms))
  expect tab.value("Upper tension") == "2" and tab.attribute("Fine 70", "aria-pressed") == "true"
  sew(tab)
  expect tab.is_visible("Job done")
}

test "a second tap may wander where the page has moved, and counts after half a second" {
  tab = open_phone()
  open_card(tab, "Curtain", "Upper tension too high")
  bring_to_middle(tab, "Foot down")
  spot = thumb_at(tab, "Upper tension", "2")
  tap_at(tab, spot)
  wait(490ms)
  tap_at(tab, spot + Point(-20.0, 0.0))
  expect tab.attribute("Needle’s eye", "aria-pressed") == "true" and tab.count(role(:tooltip)) == 0
  wait(510ms)
  tap_at(tab, spot + Point(-20.0, 0.0))
  expect tab.attribute("Needle’s eye", "aria-pressed") == "false"
}

test "a double tap across the edge between two buttons works only the first" {
  tab = open_phone()
  bring_to_middle(tab, "Foot down")
  edge = Point(tab.bounding_box("Foot down").x, middle_of(tab, "Foot down").y)
  tap_at(tab, edge - Point(6.0, 0.0))
  tap_at(tab, edge + Point(3.0, 0.0))
  expect tab.attribute("Foot up", "aria-pressed") == "true"

  // The keyboard isn't held up by that.
  tab.press_in("Foot down", "enter")
  expect tab.attribute("Foot down", "aria-pressed") == "true"
}

test "a double click on the button presses nothing that the scroll brings under the pointer" {
  set_time_limit(120s)
  tab = open_phone()
  click_each(tab, ["Coat", "Just tell me"])
  before = work_as_shown(tab)

  // The button starts just where "Sew a test seam" will be once the card is on screen.
  tab.click(mend)
  landing = tab.bounding_box("Sew a test seam")
  tab.click("Close the hint")
  tab.scroll_by(css("html"), 0.0, tab.bounding_box(mend).y - landing.y)
  tab.point_at(mend, landing.x + 10.0 - tab.bounding_box(mend).x, 15.0)
  tab.double_click(mend)
  expect hint_text(tab) == "Rethread the bobbin." and work_as_shown(tab) == before
  tab.click("Rethread bobbin")
  expect hint_text(tab) == ""
}

// Presses a control once in one tab and twice in the other, with a finger if the window is narrow.
// A finger's second press is never quite where its first was. A toggle always gets the mouse, since
// it goes by the browser's count of presses, which a test's taps don't add to.
fn expect_twice_does_as_once(once: BrowserTab, twice: BrowserTab, control: Str, setting: Text?) {
  is_toggle = control.contains(".guides") or control == "Turn needle round"
  for tab in [once, twice] {
    bring_to_middle(tab, control)
    spot = if setting is some(it) { thumb_at(tab, control, it) } else { middle_of(tab, control) }
    if tab.bounding_box(css("html")).width < 900.0 and not is_toggle {
      tap_at(tab, spot)
      if tab == twice {
        wait(100ms)
        tap_at(tab, spot + Point(0.0, 5.0))
      }
    } else if tab == twice {
      point_at(tab, spot)
      tab.double_click(css("html"))
    } else {
      click_at(tab, spot)
    }
  }

  wait(1s)
  expect (work_as_shown(twice), hint_text(twice)) == (work_as_shown(once), hint_text(once))
}

test "all through a job, a double press on what the card asks for does just what one press does" {
  set_time_limit(300s)
  width = each(320, 390, 1024)
  (once, twice) = (open_sized(width, browser: "once"), open_sized(width, browser: "twice"))
  for tab in [once, twice] {
    tab.set_frame_rate(4)
    click_each(tab, ["Attic find", "Zigzag", "Jeans 100", "Denim"])
    tab.type("Stitch length", "4")
  }

  for button in ["Just tell me", "Tell me what to do", "Close the hint"] {
    if hint_text(once) == "" {
      for tab in [once, twice] { tab.click("Hint") }
    }

    expect_twice_does_as_once(once, twice, button, none)
  }

  loop {
    if hint_text(once) == "" {
      for tab in [once, twice] { click_each(tab, ["Hint", "Hint"]) }
    }

    words = hint_text(once)
    if words.starts_with("Nothing is wrong") { break }
    (control, setting) = control_for(words)
    expect_twice_does_as_once(once, twice, control, setting)
    expect hint_text(once) != words
  }

  sew(twice)
  expect twice.is_visible("Job done")
}

// Buttons that leave the page still, so that no other control comes under the pointer

test "nothing moves as Undo appears, so a double click on Start over doesn't land on it" {
  tab = open_tab("/")
  tab.resize(each(390, 700, 1280), 800)
  tab.click("Free play")
  controls = css(".brief .ghost, .workbench")
  before = tab.bounding_boxes(controls)
  tab.double_click("Start over")
  expect tab.is_visible("Undo") and tab.bounding_boxes(controls) == before
}

test "a double click on Pull the seam doesn't go on to guess" {
  tab = if each(true, false) { open_phone() } else { open_tab("/") }
  row = tab.bounding_box(css(".pull-test"))
  tab.double_click("Pull the seam")
  expect tab.bounding_box(css(".pull-test")) == row and tab.is_visible("Just tell me")
}

// A second press on the same control

test "a double click on the next guide threads it" {
  tab = open_tab("/")
  tab.click("Tension discs")
  tab.double_click("Tension discs")
  expect tab.count(css(".guides [aria-pressed=true]")) == 2
}

test "a double click turns a backward needle round, and not back again" {
  tab = open_tab("/")
  tab.click("Attic find")
  tab.double_click("Turn needle round")
  expect notice(tab).starts_with("You turned the needle round.")
  expect tab.count(css(".flat")) == 0 and tab.count(css(".groove")) == 1
}

// The dial's two sides are left out, since each press of those is meant to be another notch.
test "each control of the machine does the same for a double click as for one" {
  set_time_limit(120s)
  (once, twice) = (open_tab("/"), open_tab("/"))
  pictured = ".target:not(:has(path.halo))"
  controls = once.texts(css(".controls button")).map(label => css(".controls button", text: label))
    + List.filled_by(once.count(css(pictured)), i => css(":nth-child({i + 1} of {pictured}) text"))
  var differing = List<Text>()
  for control in controls {
    once.click(control)
    twice.double_click(control)
    if work_as_shown(once) != work_as_shown(twice) { differing.push(control) }
    for tab in [once, twice] { tab.click("Start over") }
  }

  expect controls.size == 28
  expect differing == []
}

test "a double click on the dial's + turns it two notches" {
  tab = open_tab("/")
  tab.click("Jeans")
  tab.double_click(css(".tighter text"))
  expect tab.value("Upper tension") == "4"
}

// Quick presses that aren't a double press

test "quick taps on different spots all count, though one of them closes the card" {
  tab = open_phone()
  open_card(tab, "Jeans", "Needle too fine")
  bring_to_middle(tab, "Foot down")
  for label in ["Jeans 100", "Needle’s eye"] {
    tap_at(tab, middle_of(tab, label))
    wait(250ms)
  }

  tap_at(tab, thumb_at(tab, "Upper tension", "6"))
  sew(tab)
  expect tab.value("Upper tension") == "6" and tab.is_visible("Job done")
}

test "quick drags from one spot each move the magnified mat" {
  tab = open_phone()
  for _ in 0..3 { tab.click("Zoom in") }
  wait(1s)
  frame = css(".magnifier")
  for _ in 0..2 {
    before = tab.bounding_box(css(".mat")).x
    touch_at(tab, middle_of(tab, frame))
    tab.finger_move(frame, 120.0, tab.bounding_box(frame).height / 2.0)
    tab.finger_up()
    wait(200ms)
    expect tab.bounding_box(css(".mat")).x < before - 30.0
  }
}
