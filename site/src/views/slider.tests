import test_tabs { BrowserTab, css, open_tab, wait }
import ../helpers/actions { ask_about, click_each, open_card, sew }
import ../helpers/gestures {
  bring_to_middle, click_at, point_at, swipe, tap_at, thumb_at, touch_at,
}
import ../helpers/opening { open_desktop, open_phone }
import ../helpers/reading { column, hint_text, notice }
import ../pictures/geometry { Point }

with test_tabs

// The slider's thumb and its title show this setting. For the tension, so does the picture's dial.
fn expect_shown(tab: BrowserTab, slider: Str, setting: Str) {
  title = tab.name_of(css(".group:has([aria-label='{slider}'])"))
  expect tab.value(slider) == setting
  if slider == "Upper tension" {
    expect title == "Upper tension: {setting}" and tab.texts(css(".dial .set")) == [setting]
  } else {
    expect title == "Stitch length: {setting} mm"
  }
}

test "the length goes from 1 to 4 by halves, and a reload keeps it" {
  tab = open_tab("/")
  expect_shown(tab, "Stitch length", "2.5")
  tab.press_in("Stitch length", "home")
  for length in ["1", "1.5", "2", "2.5", "3", "3.5", "4", "4"] {
    tab.reload()
    expect_shown(tab, "Stitch length", length)
    tab.press_in("Stitch length", "right")
  }
}

// The machine takes a setting only when she lets go

fn is_greeting(tab: BrowserTab) -> Bool { notice(tab).starts_with("Press a numbered guide") }

// Drags a slider's thumb through each of these settings in turn, and keeps the button down.
fn drag(tab: BrowserTab, slider: Str, settings: [Str]) {
  point_at(tab, thumb_at(tab, slider, settings[0]))
  tab.pointer_down()
  for setting in settings { point_at(tab, thumb_at(tab, slider, setting)) }
}

test "a drag shows its tension at once, and sets it when she lets go, even off the slider" {
  tab = open_desktop()
  open_card(tab, "Jeans", "Upper tension too low")
  drag(tab, "Upper tension", ["2", "6"])
  expect_shown(tab, "Upper tension", "6")
  expect is_greeting(tab) and hint_text(tab) == "Set the upper tension to 6."
  point_at(tab, thumb_at(tab, "Upper tension", "6") + Point(0.0, 100.0))
  tab.pointer_up()
  expect notice(tab) == "The dial is at 6." and hint_text(tab) == ""
  sew(tab)
  expect (column(tab, 3)[1], column(tab, 4)[1]) == ("Dial 2 → 6", "4 skipped stitches")
}

test "a drag that ends where it began is no change, and doesn't end Undo" {
  tab = open_desktop()
  tab.click("Start over")
  drag(tab, "Upper tension", ["4", "9"])
  expect_shown(tab, "Upper tension", "9")
  point_at(tab, thumb_at(tab, "Upper tension", "4"))
  tab.pointer_up()
  expect_shown(tab, "Upper tension", "4")
  expect is_greeting(tab) and tab.is_visible("Undo")
}

test "leaving a slider with its key still down lets go of it" {
  tab = open_desktop()
  tab.click("Jeans")
  tab.focus("Upper tension")
  tab.key_down("right")
  tab.key_repeat("right")
  expect_shown(tab, "Upper tension", "4")
  expect is_greeting(tab)
  tab.press("tab")
  expect notice(tab) == "The dial is at 4."
  tab.reload()
  expect_shown(tab, "Upper tension", "4")
}

test "a drag goes on though it takes the focus from the other slider" {
  tab = open_desktop()
  tab.focus("Upper tension")
  drag(tab, "Stitch length", ["3", "4"])
  expect is_greeting(tab)
  tab.pointer_up()
  expect notice(tab) == "The stitch length is 4 mm."
}

test "before any seam, the mat and its rule follow the length as it's dragged" {
  tab = open_desktop()
  click_each(tab, ["From the spool", "Zigzag"])
  expect tab.texts(css(".mat .setting")) == ["Zigzag, 2.5 mm"]
  drag(tab, "Stitch length", ["2.5", "4"])
  expect tab.texts(css(".mat .setting")) == ["Zigzag, 4 mm"]
  expect tab.texts(css(".mat .rule text")).last() == "50"
}

type Hand = mouse | finger | held_key

// Moves a slider's thumb through each of these settings in turn, and only then lets go.
fn slide(tab: BrowserTab, hand: Hand, slider: Str, settings: [Str]) {
  bring_to_middle(tab, slider)
  box = tab.bounding_box(slider)
  offsets = settings.map(setting => thumb_at(tab, slider, setting).x - box.x)
  match hand {
    :mouse => {
      drag(tab, slider, settings)
      tab.pointer_up()
    }
    :finger => {
      touch_at(tab, thumb_at(tab, slider, settings[0]))
      for x in offsets { tab.finger_move(slider, x, 12.0) }
      tab.finger_up()
    }
    :held_key => {
      key = if offsets[0] < offsets[1] { "right" } else { "left" }
      tab.focus(slider)
      tab.key_down(key)
      for _ in settings[2..] { tab.key_repeat(key) }
      tab.key_up(key)
    }
  }
}

test "a slide right through the settings that suit closes no card, and one that ends there does" {
  set_time_limit(180s)
  tab = open_phone()
  tab.set_frame_rate(4)
  (job, cause, slider, settings) = each(
    ("Curtain", "Upper tension too high", "Upper tension", ["6", "5", "4", "3", "2", "1", "0"]),
    ("Cushion", "Stitch too long", "Stitch length", ["4", "3.5", "3", "2.5", "2", "1.5", "1"]),
  )
  click_each(tab, [job, "Pull the seam", "Just tell me"])
  is_hint = each(false, true)
  for hand in Hand.all {
    tab.type(slider, settings[0])
    if is_hint { click_each(tab, ["Hint", "Hint"]) } else { _ = ask_about(tab, cause) }
    words = hint_text(tab)
    slide(tab, hand, slider, settings)
    expect (hand, tab.value(slider), hint_text(tab)) == (hand, settings[6], words) and words != ""
    slide(tab, hand, slider, settings[4..].reversed())
    expect (hand, tab.value(slider), hint_text(tab)) == (hand, settings[4], "")
  }
}

// Fingers

test "a finger sets either slider by a tap or a slide, and not by a scroll" {
  tab = open_phone()
  (slider, at_first, lowest, highest) =
    each(("Upper tension", "4", "0", "9"), ("Stitch length", "2.5", "1", "4"))
  right_end = tab.bounding_box(slider).width - 5.0
  tab.finger_down(slider, right_end, 10.0)
  tab.finger_move(slider, right_end, -60.0)
  tab.finger_up()
  wait(1s)
  expect_shown(tab, slider, at_first)
  tab.finger_down(slider, right_end, 10.0)
  tab.finger_up()
  expect_shown(tab, slider, highest)
  tab.finger_down(slider, right_end, 10.0)
  tab.finger_move(slider, 0.0, 10.0)
  expect_shown(tab, slider, lowest)
  tab.finger_up()
  expect_shown(tab, slider, lowest)
}

test "a finger gets the same notch as a mouse, all along each slider" {
  set_time_limit(120s)
  tab = open_phone()
  slider = each("Upper tension", "Stitch length")
  bring_to_middle(tab, slider)
  box = tab.bounding_box(slider)
  for share in [0.02, 0.15, 0.3, 0.7, 0.85, 0.98] {
    spot = Point((box.x + share * box.width).round(), box.y + 6.0)
    click_at(tab, spot)
    by_mouse = tab.value(slider)
    tab.type(slider, "3")
    tap_at(tab, spot)
    expect tab.value(slider) == by_mouse
    wait(1s)
  }
}

test "in Coat, two fingers on a slider scroll or pinch, and change no setting" {
  set_time_limit(120s)
  tab = open_phone()
  click_each(tab, ["Coat", "Rethread bobbin"])
  (slider, setting) = each(("Upper tension", "9"), ("Stitch length", "4"))
  bring_to_middle(tab, slider)
  (first, down) = (thumb_at(tab, slider, setting), Point(0.0, 150.0))
  if each("scroll", "pinch") == "scroll" {
    second = first + Point(-50.0, 40.0)
    expect swipe(tab, [(first, first + down), (second, second + down)]) < -50.0
  } else {
    second = first + Point(0.0, 70.0)
    _ = swipe(tab, [(first, first - down * 0.2), (second, second + down * 0.2)])
  }

  expect (tab.value("Upper tension"), tab.value("Stitch length")) == ("5", "2.5")
  sew(tab)
  expect tab.is_visible("Job done")
}

test "a slide that a second finger joins is taken back, and doesn't end Undo" {
  tab = open_phone()
  tab.click("Start over")
  bring_to_middle(tab, "Upper tension")
  touch_at(tab, thumb_at(tab, "Upper tension", "4"))
  tab.finger_move("Upper tension", 0.0, 10.0)
  expect_shown(tab, "Upper tension", "0")
  tab.finger_down("Foot up", 10.0, 10.0, finger: 2)
  for finger in [2, 1] { tab.finger_up(finger: finger) }
  expect_shown(tab, "Upper tension", "4")
  expect tab.is_visible("Undo")
}
