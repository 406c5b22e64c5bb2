import test_tabs { BoundingBox, BrowserTab, css, open_tab, wait }
import ../helpers/actions { click_each, sew }
import ../helpers/gestures { bring_to_middle, click_at, swipe, tap_at, thumb_at, touch_at }
import ../helpers/opening { open_phone }
import ../helpers/reading { is_on_phone_screen, notice, tip }
import ../pictures/geometry { Point }

with test_tabs

test "a tap on a needle fits it, and shows its words until the next tap" {
  tab = open_phone()
  tab.tap("From the spool")
  tab.tap("Ballpoint 80")
  wait(1s)
  expect notice(tab).starts_with("You fitted a new Ballpoint 80 needle.")
  expect tab.texts(css(tip)) == ["A rounded point for knits"] and is_on_phone_screen(tab, css(tip))
  tab.tap("Foot up")
  expect tab.count(css(tip)) == 0 and notice(tab).starts_with("The foot is up")
}

fn overlap(one: BoundingBox, other: BoundingBox) -> Bool {
  one.x < other.x + other.width
    and other.x < one.x + one.width
    and one.y < other.y + other.height
    and other.y < one.y + one.height
}

test "a finger gets the same words as a mouse from each needle and fabric, clear of every control" {
  set_time_limit(120s)
  (phone, desktop) = (open_phone(), open_tab("/", browser: "desktop"))

  // A scroll hides a tooltip, so the mouse mustn't need one to reach the scraps.
  desktop.resize(1280, 1000)
  for label in NeedleKind.all.map(kind => "{kind.label}")
      + Fabric.all.map(cloth => "{cloth.label}") {
    desktop.hover(label)
    phone.tap(label)
    wait(1s)
    expect phone.attribute(label, "aria-pressed") == "true"
    expect desktop.count(css(tip)) == 1 and phone.texts(css(tip)) == desktop.texts(css(tip))
    expect is_on_phone_screen(phone, css(tip))
    words = phone.bounding_box(css("#pressed-words"))
    expect not phone.bounding_boxes(css(".controls :is(button, input)"))
      .any(it => overlap(it, words))
  }
}

test "a mouse's click leaves no words behind once it has moved away" {
  tab = open_tab("/")
  tab.click("Ballpoint 80")
  tab.hover("Hint")
  wait(1s)
  expect tab.count(css(tip)) == 0
}

// Where the slider's thumb is, and what its title says that the machine is set to.
fn length_shown(tab: BrowserTab) -> (Text, Text) {
  (tab.value("Stitch length"), tab.name_of(css(".stitch-setting .grow")))
}

test "the length goes from 1 to 4 by halves, and a reload keeps it" {
  tab = open_tab("/")
  expect length_shown(tab) == ("2.5", "Stitch length: 2.5 mm")
  tab.press_in("Stitch length", "home")
  for length in ["1", "1.5", "2", "2.5", "3", "3.5", "4", "4"] {
    tab.reload()
    expect length_shown(tab) == (length, "Stitch length: {length} mm")
    tab.press_in("Stitch length", "right")
  }
}

test "a finger sets the length by a tap or a slide, and not by a scroll" {
  tab = open_phone()
  width = tab.bounding_box("Stitch length").width
  tab.finger_down("Stitch length", width - 5.0, 10.0)
  tab.finger_move("Stitch length", width - 5.0, -60.0)
  tab.finger_up()
  wait(1s)
  expect length_shown(tab) == ("2.5", "Stitch length: 2.5 mm")
  tab.finger_down("Stitch length", width - 5.0, 10.0)
  tab.finger_up()
  expect length_shown(tab) == ("4", "Stitch length: 4 mm")
  tab.finger_down("Stitch length", width - 5.0, 10.0)
  tab.finger_move("Stitch length", 0.0, 10.0)
  tab.finger_up()
  expect length_shown(tab) == ("1", "Stitch length: 1 mm")
}

test "in Coat, two fingers on a slider scroll or pinch, and change no setting" {
  set_time_limit(120s)
  tab = open_phone()
  click_each(tab, ["Coat", "Rethread bobbin"])
  (slider, setting) = each(("Upper tension", "9"), ("Stitch length", "4"))
  bring_to_middle(tab, slider)
  (first, down) = (thumb_at(tab, slider, setting), Point(0.0, 150.0))
  if each("scroll", "pinch") == "scroll" {
    second = first + Point(-50.0, 40.0)
    expect swipe(tab, [(first, first + down), (second, second + down)]) < -50.0
  } else {
    second = first + Point(0.0, 70.0)
    _ = swipe(tab, [(first, first - down * 0.2), (second, second + down * 0.2)])
  }

  expect (tab.value("Upper tension"), tab.value("Stitch length")) == ("5", "2.5")
  sew(tab)
  expect tab.is_visible("Job done")
}

test "a finger gets the same notch as a mouse, all along each slider" {
  set_time_limit(120s)
  tab = open_phone()
  slider = each("Upper tension", "Stitch length")
  bring_to_middle(tab, slider)
  box = tab.bounding_box(slider)
  for share in [0.02, 0.15, 0.3, 0.7, 0.85, 0.98] {
    spot = Point((box.x + share * box.width).round(), box.y + 6.0)
    click_at(tab, spot)
    by_mouse = tab.value(slider)
    tab.type(slider, "3")
    tap_at(tab, spot)
    expect tab.value(slider) == by_mouse
    wait(1s)
  }
}

test "a slide that a second finger joins is taken back, and doesn't end Undo" {
  tab = open_phone()
  tab.click("Start over")
  bring_to_middle(tab, "Upper tension")
  touch_at(tab, thumb_at(tab, "Upper tension", "4"))
  tab.finger_move("Upper tension", 0.0, 10.0)
  expect (tab.value("Upper tension"), tab.texts(css(".dial .set"))) == ("0", ["0"])
  tab.finger_down("Foot up", 10.0, 10.0, finger: 2)
  for finger in [2, 1] { tab.finger_up(finger: finger) }
  expect (tab.value("Upper tension"), tab.texts(css(".dial .set"))) == ("4", ["4"])
  expect tab.is_visible("Undo")
}
