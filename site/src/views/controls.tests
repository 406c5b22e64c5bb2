import test_tabs { BoundingBox, css, open_tab, wait }
import ../helpers/opening { open_phone }
import ../helpers/reading { is_on_phone_screen, notice, tip }

with test_tabs

test "a tap on a needle fits it, and shows its words until the next tap" {
  tab = open_phone()
  tab.tap("From the spool")
  tab.tap("Ballpoint 80")
  wait(1s)
  expect notice(tab).starts_with("You fitted a new Ballpoint 80 needle.")
  expect tab.texts(css(tip)) == ["A rounded point for knits"] and is_on_phone_screen(tab, css(tip))
  tab.tap("Foot up")
  expect tab.count(css(tip)) == 0 and notice(tab).starts_with("The foot is up")
}

fn overlap(one: BoundingBox, other: BoundingBox) -> Bool {
  one.x < other.x + other.width
    and other.x < one.x + one.width
    and one.y < other.y + other.height
    and other.y < one.y + one.height
}

test "a finger gets the same words as a mouse from each needle and fabric, clear of every control" {
  set_time_limit(120s)
  (phone, desktop) = (open_phone(), open_tab("/", browser: "desktop"))

  // A scroll hides a tooltip, so the mouse mustn't need one to reach the scraps.
  desktop.resize(1280, 1000)
  for label in NeedleKind.all.map(kind => "{kind.label}")
      + Fabric.all.map(cloth => "{cloth.label}") {
    desktop.hover(label)
    phone.tap(label)
    wait(1s)
    expect phone.attribute(label, "aria-pressed") == "true"
    expect desktop.count(css(tip)) == 1 and phone.texts(css(tip)) == desktop.texts(css(tip))
    expect is_on_phone_screen(phone, css(tip))
    words = phone.bounding_box(css("#pressed-words"))
    expect not phone.bounding_boxes(css(".controls :is(button, input)"))
      .any(it => overlap(it, words))
  }
}

test "a mouse's click leaves no words behind once it has moved away" {
  tab = open_tab("/")
  tab.click("Ballpoint 80")
  tab.hover("Hint")
  wait(1s)
  expect tab.count(css(tip)) == 0
}
