import test_tabs { BrowserTab, css, open_tab, role, wait }
import ../helpers/actions { click_each, guides, open_card, sew }
import ../helpers/gestures { bring_to_middle, click_at, middle_of, tap_at, thumb_at, touch_at }
import ../helpers/opening { open_phone }
import ../helpers/reading { column, hint_text }
import ../pictures/geometry { Point }

with test_tabs

fn double_tap_at(tab: BrowserTab, spot: Point, gap: Duration) {
  tap_at(tab, spot)
  wait(gap)
  tap_at(tab, spot)
}

test "in Clunk, a double click on the eye closes the card and leaves the tension alone" {
  tab = open_tab("/")
  tab.resize(each(1024, 960), 768)
  open_card(tab, "Clunk", "Thread out of the take-up lever")
  click_each(tab, ["Take-up lever", "Take-up lever", "Needle guide"])
  tab.double_click("Needle’s eye")
  expect tab.value("Upper tension") == "4" and hint_text(tab) == ""
  sew(tab)
  expect tab.texts(css(".symptoms")) == ["2 skipped stitches"]
  expect column(tab, 3)[1] == "Rethreaded from the take-up lever"
}

test "in Bird’s nest, a double tap on Foot down leaves the tension alone" {
  tab = open_phone()
  open_card(tab, "Bird’s nest", "Thread not in the tension discs")
  click_each(tab, ["Tension discs", "Foot up"] + guides[1..])
  expect hint_text(tab) == "Lower the presser foot."
  bring_to_middle(tab, "Foot down")
  double_tap_at(tab, middle_of(tab, "Foot down"), 120ms)
  expect tab.attribute("Foot down", "aria-pressed") == "true" and tab.value("Upper tension") == "4"
  sew(tab)
  expect tab.is_visible("Job done")
}

test "in Curtain, a double tap on the slider leaves the needle threaded" {
  set_time_limit(120s)
  tab = open_phone()
  open_card(tab, "Curtain", "Upper tension too high")
  bring_to_middle(tab, "Foot down")
  spot = thumb_at(tab, "Upper tension", "2") + Point(0.0, each(0.0, -7.0, 7.0))
  double_tap_at(tab, spot, each(80ms, 300ms))
  expect tab.value("Upper tension") == "2" and tab.attribute("Fine 70", "aria-pressed") == "true"
  sew(tab)
  expect tab.is_visible("Job done")
}

test "quick taps on different spots all count, though one of them closes the card" {
  tab = open_phone()
  open_card(tab, "Jeans", "Needle too fine")
  bring_to_middle(tab, "Foot down")
  for label in ["Jeans 100", "Needle’s eye"] {
    tap_at(tab, middle_of(tab, label))
    wait(250ms)
  }

  tap_at(tab, thumb_at(tab, "Upper tension", "6"))
  sew(tab)
  expect tab.value("Upper tension") == "6" and tab.is_visible("Job done")
}

test "a double click on the dial's + turns it two notches" {
  tab = open_tab("/")
  tab.click("Jeans")
  tab.double_click(css(".tighter text"))
  expect tab.value("Upper tension") == "4"
}

test "a second tap may wander where the page has moved, and counts after half a second" {
  tab = open_phone()
  open_card(tab, "Curtain", "Upper tension too high")
  bring_to_middle(tab, "Foot down")
  spot = thumb_at(tab, "Upper tension", "2")
  tap_at(tab, spot)
  wait(490ms)
  tap_at(tab, spot + Point(-20.0, 0.0))
  expect tab.attribute("Needle’s eye", "aria-pressed") == "true" and tab.count(role(:tooltip)) == 0
  wait(510ms)
  tap_at(tab, spot + Point(-20.0, 0.0))
  expect tab.attribute("Needle’s eye", "aria-pressed") == "false"
}

test "a double tap across the edge between two buttons works only the first" {
  tab = open_phone()
  bring_to_middle(tab, "Foot down")
  edge = Point(tab.bounding_box("Foot down").x, middle_of(tab, "Foot down").y)
  tap_at(tab, edge - Point(6.0, 0.0))
  tap_at(tab, edge + Point(3.0, 0.0))
  expect tab.attribute("Foot up", "aria-pressed") == "true"

  // The keyboard isn't held up by that.
  tab.press_in("Foot down", "enter")
  expect tab.attribute("Foot down", "aria-pressed") == "true"
}

test "quick drags from one spot each move the magnified mat" {
  tab = open_phone()
  for _ in 0..3 { tab.click("Zoom in") }
  wait(1s)
  frame = css(".magnifier")
  for _ in 0..2 {
    before = tab.bounding_box(css(".mat")).x
    touch_at(tab, middle_of(tab, frame))
    tab.finger_move(frame, 120.0, tab.bounding_box(frame).height / 2.0)
    tab.finger_up()
    wait(200ms)
    expect tab.bounding_box(css(".mat")).x < before - 30.0
  }
}

test "two quick clicks are a double click even if the mouse slips too far for the browser to say so" {
  tab = open_tab("/")
  tab.resize(1024, 768)
  open_card(tab, "Clunk", "Thread out of the take-up lever")
  click_each(tab, ["Take-up lever", "Take-up lever", "Needle guide"])
  spot = middle_of(tab, "Needle’s eye")
  click_at(tab, spot)
  wait(120ms)
  click_at(tab, spot + Point(6.0, 0.0))
  expect tab.value("Upper tension") == "4" and hint_text(tab) == ""
  wait(510ms)
  click_at(tab, spot)
  expect tab.value("Upper tension") == "8"
}
