import test_tabs { BrowserTab, css, open_blank_tab, open_tab, role, wait }
import ../helpers/actions { click_each, guides, rethread_properly }
import ../helpers/opening { open_phone }
import ../helpers/reading { is_on_phone_screen, notice, tip, work_as_shown }

with test_tabs

test "the lens shows whether the thread is between the discs" {
  tab = open_tab("/")
  expect tab.is_visible(role(:img, "The discs are closed, with the thread lying outside them."))
  expect tab.attribute(css(".cut-thread"), "cy") == "-25"
  tab.click(css(".foot-lever .halo"))
  expect tab.is_visible(role(:img, "The discs are apart, with the thread lying outside them."))
  tab.click(css(".marker-discs .halo"))
  expect tab.count(css(".cut-thread")) == 0
  rethread_properly(tab)
  expect tab.is_visible(role(:img, "The discs are closed, with the thread between them."))
  expect tab.attribute(css(".cut-thread"), "cy") == "0"
}

test "the picture follows the dial and the needle" {
  tab = open_tab("/")
  tab.type("Upper tension", "7")
  expect tab.texts(css(".dial .set")) == ["7"]
  click_each(tab, ["Jeans 100", "Turn needle round"])
  expect tab.is_visible(role(:img, "A new Jeans 100, with its flat side to the front."))
  expect tab.count(css(".flat")) == 1
}

fn pick_up_thread(tab: BrowserTab) {
  tab.hover(css(".handle"))
  tab.pointer_down()
}

fn on_screen(tab: BrowserTab, guide: Guide) -> Point {
  route.place_of(guide) * (tab.bounding_box(css(".stage")).width / route.width)
}

fn carry_to(tab: BrowserTab, guide: Guide) {
  place = on_screen(tab, guide)
  tab.point_at(css(".stage"), place.x, place.y)
}

test "the thread can be dragged through every guide in one go" {
  tab = open_tab("/")
  click_each(tab, ["Foot up", "Top guide"])
  pick_up_thread(tab)
  for guide in Guide.all { carry_to(tab, guide) }
  tab.pointer_up()
  expect tab.count(css(".visited")) == 6 and tab.count(css(".handle")) == 0

  // That drag is over, so the pointer doesn't take the thread with it next time.
  tab.click("Needle’s eye")
  carry_to(tab, :bar_guide)
  carry_to(tab, :eye)
  expect tab.count(css(".visited")) == 5
}

test "a dragged thread passes over a later guide, and is refused if it's dropped there" {
  tab = open_tab("/")
  tab.click("Top guide")
  pick_up_thread(tab)
  for guide in [Guide.discs, :top_guide, :take_up] { carry_to(tab, guide) }
  tab.pointer_up()
  expect notice(tab) == "The guides go in order. Next, thread the tension discs."
  carry_to(tab, :discs)
  expect tab.count(css(".visited")) == 1
}

test "the dial turns when it's pressed, and stops at 9" {
  tab = open_tab("/")
  tab.type("Upper tension", "8")
  for _ in 0..2 { tab.click(css(".tighter .halo")) }
  expect tab.value("Upper tension") == "9"
}

test "a finger can drag the thread" {
  tab = open_blank_tab()
  tab.add_touch_screen()
  tab.visit("/")
  tab.click(css(".marker-discs .halo"))
  place = on_screen(tab, :discs)
  tab.finger_down(css(".handle"), 15.0, 15.0)
  tab.finger_move(css(".stage"), place.x, place.y)
  tab.finger_up()
  expect notice(tab) == "You led the thread to the tension discs. Next, thread the check spring."
}

// Whether the thread's path has a corner within a few units of this point.
fn thread_passes(tab: BrowserTab, point: Point) -> Bool {
  path = tab.attribute(css(".route .thread-core"), "d") else panic("the thread has no path")
  numbers = path.words().list().filter_map(word => word.to_float())
  for i in 1..numbers.size {
    if Point(numbers[i - 1], numbers[i]).distance_to(point) < 8.0 { return true }
  }

  false
}

test "the thread is drawn going round discs that it has missed" {
  above_the_gap = Point(222.0, 84.0)
  tab = open_tab("/")
  expect not thread_passes(tab, above_the_gap)
  rethread_properly(tab)
  expect thread_passes(tab, above_the_gap)
}

test "the damage from hitting a pin can be seen on the machine" {
  tab = open_tab("/")
  tab.click("Clunk")
  expect tab.is_visible(role(:img, "A blunt Universal 80, with its flat side to the back."))
  expect not thread_passes(tab, route.place_of(:take_up))
  rethread_properly(tab)
  expect thread_passes(tab, route.place_of(:take_up))
}

test "the picture and the list number the guides alike, in the order that they're threaded" {
  tab = open_tab("/")
  for index, label in guides {
    expect tab.texts(css(".guides li:nth-child({index + 1}) [aria-label='{label}'] b"))
      == ["{index + 1}"]
    expect tab.texts(css(".stage [data-tip='{label}'] text")) == ["{index + 1}"]
  }
}

test "the dial turns down as well, and brings its setting under the mark" {
  tab = open_tab("/")
  tab.click(css(".target text", text: "−"))
  expect tab.texts(css(".dial .set")) == ["3"]
  (mark, setting) = (tab.bounding_box(css(".dial-mark")), tab.bounding_box(css(".dial .set")))
  expect setting.x.is_near(mark.x, 4.0) and setting.y.is_near(mark.y + mark.height, 8.0)
}

fn pressed_controls(tab: BrowserTab) -> List<Text> {
  tab.texts(css(".controls .small[aria-pressed=true]"))
}

test "the controls and the picture show how the machine is set" {
  tab = open_tab("/")
  expect pressed_controls(tab) == ["Foot down", "Universal 80", "Straight", "Cotton"]
  expect tab.texts(css(".foot-lever text")) == ["foot is down"]
  click_each(tab, ["Foot up", "Jeans 100", "Zigzag", "Denim"])
  expect pressed_controls(tab) == ["Foot up", "Jeans 100", "Zigzag", "Denim"]
  expect tab.texts(css(".foot-lever text")) == ["foot is up"]
  expect tab.count(css(".stage .cloth-denim")) == 1
  expect tab.texts(css(".stage .next text, .guides .next b")) == ["6", "6"]
}

test "a tap on the Discs lens shows its description" {
  tab = open_phone()
  tab.tap(css(":nth-child(1 of .lens)"))
  wait(1s)
  expect tab.texts(css(tip)) == ["The discs are closed, with the thread lying outside them."]
  expect is_on_phone_screen(tab, css(tip))
}

// A press on a control works it, so those are left out.
test "a finger gets the same words as a mouse from every picture that has some, on screen" {
  set_time_limit(120s)
  (phone, desktop) = (open_phone(), open_tab("/", browser: "desktop"))
  pictures = "[data-tip]:not(button, .target)"
  expect phone.count(css(pictures)) == 3
  for job in ["Coat", "From the spool", "Attic find"] {
    for tab in [phone, desktop] { tab.click(job) }
    for number in 1..=3 {
      picture = css(":nth-child({number} of {pictures})")
      desktop.hover(picture)
      phone.tap(picture)
      wait(1s)
      expect desktop.count(css(tip)) == 1 and phone.texts(css(tip)) == desktop.texts(css(tip))
      expect is_on_phone_screen(phone, css(tip))
    }
  }
}

test "a tap on a lens's words doesn't reach the machine behind them, and a tap elsewhere closes them" {
  tab = open_phone()
  before = work_as_shown(tab)
  for target in [".lens-discs", ".lens-discs", tip] {
    tab.tap(css(target))
    wait(1s)
    expect tab.count(css(tip)) == 1 and work_as_shown(tab) == before
  }

  tab.tap("Foot up")
  expect tab.count(css(tip)) == 0 and notice(tab).starts_with("The foot is up")
}
