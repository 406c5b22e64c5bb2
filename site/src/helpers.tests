import test_tabs { BrowserTab, css, open_blank_tab, wait }
import ./pictures/geometry { Point }
import ./rules/fabric { Fabric }
import ./rules/helpers as machines { Setup }

pub const guides: List<Text> = [
  "Top guide", "Tension discs", "Check spring", "Take-up lever", "Needle guide", "Needle’s eye",
]

pub fn open_phone() -> BrowserTab { open_sized(390) }

// A window that's narrow enough for the single column has a touch screen.
pub fn open_sized(width: Int, height: Int = 800, browser: Str = "tab") -> BrowserTab {
  tab = open_blank_tab(browser: browser)
  if width < 900 { tab.add_touch_screen() }
  tab.resize(width, height)
  tab.visit("/")
  tab
}

pub fn is_on_phone_screen(tab: BrowserTab, target: Str) -> Bool {
  box = tab.bounding_box(target)
  box.x >= 0.0 and box.x + box.width <= 390.0 and box.y >= 0.0 and box.y + box.height <= 800.0
}

pub fn click_each(tab: BrowserTab, labels: [Text]) {
  for label in labels { tab.click(label) }
}

// A spot is a place in the window, where a press gets whatever is there at the time.
pub fn middle_of(tab: BrowserTab, target: Str) -> Point {
  box = tab.bounding_box(target)
  Point(box.x + box.width / 2.0, box.y + box.height / 2.0)
}

// Where a slider's thumb would be at this setting.
pub fn thumb_at(tab: BrowserTab, slider: Str, setting: Str) -> Point {
  (low, high) = if slider == "Upper tension" { (0.0, 9.0) } else { (1.0, 4.0) }
  share = ((setting.to_float() else panic("that's no setting")) - low) / (high - low)
  (box, thumb) = (tab.bounding_box(slider), 16.0)
  Point(box.x + thumb / 2.0 + share * (box.width - thumb), box.y + box.height / 2.0)
}

const page = css("html")

pub fn bring_to_middle(tab: BrowserTab, target: Str) {
  tab.scroll_by(page, 0.0, middle_of(tab, target).y - 400.0)
  wait(1s)
}

fn on_page(tab: BrowserTab, spot: Point) -> Point { spot - Point(0.0, tab.bounding_box(page).y) }

pub fn touch_at(tab: BrowserTab, spot: Point, finger: Int = 1) {
  place = on_page(tab, spot)
  tab.finger_down(page, place.x, place.y, finger: finger)
}

pub fn tap_at(tab: BrowserTab, spot: Point) {
  touch_at(tab, spot)
  tab.finger_up()
}

// Puts down a finger at the start of each stroke, moves them together to the ends, and lifts them.
// It returns how far the page had scrolled by then.
pub fn swipe(tab: BrowserTab, strokes: [(Point, Point)]) -> F64 {
  top = tab.bounding_box(page).y
  for index, (start, _) in strokes { touch_at(tab, start, finger: index + 1) }
  for share in [0.3, 1.0] {
    for index, (start, end) in strokes {
      place = on_page(tab, start.toward(end, share))
      tab.finger_move(page, place.x, place.y, finger: index + 1)
    }
  }

  for index, _ in strokes { tab.finger_up(finger: index + 1) }
  wait(1s)
  top - tab.bounding_box(page).y
}

pub fn point_at(tab: BrowserTab, spot: Point) {
  place = on_page(tab, spot)
  tab.point_at(page, place.x, place.y)
}

pub fn click_at(tab: BrowserTab, spot: Point) {
  point_at(tab, spot)
  tab.pointer_down()
  tab.pointer_up()
}

pub fn hint_text(tab: BrowserTab) -> Text { tab.texts(css(".hint p")).join("") }

pub const mend = "How do I mend this?"

// Presses the button under the cause's first listing, and returns what the card says.
pub fn ask_about(tab: BrowserTab, cause: Str) -> Text {
  row = tab.texts(css(".findings h3")).find(cause) else panic("the debrief doesn't name that")
  tab.click(css(".findings li:nth-child({row + 1}) button", text: mend))
  hint_text(tab)
}

pub fn sew(tab: BrowserTab) {
  tab.click("Sew a test seam")
  wait(2s)
}

// Pulls the thread right out, and leads it through every guide again.
pub fn rethread(tab: BrowserTab) {
  tab.click("Top guide")
  click_each(tab, guides)
}

pub fn rethread_properly(tab: BrowserTab) {
  tab.click("Foot up")
  rethread(tab)
  tab.click("Foot down")
}

pub fn finish_mystery(tab: BrowserTab) {
  goal = tab.texts(css(".goal"))[0]
  cloth = Fabric.all.first_where(it => goal.contains(it.name)) else panic("it names no fabric")
  click_each(tab, [cloth.best_needle().label, cloth.best_pattern().label, "Rethread bobbin"])
  tab.type("Stitch length", "2.5")
  rethread_properly(tab)
  tab.type("Upper tension", "{cloth.best_dial()}")
  sew(tab)
}

// Pulls the seam on the mat, and returns what the debrief says came of it.
pub fn pull(tab: BrowserTab) -> Text {
  expect tab.count(css(".pull-result")) == 0
  tab.click("Pull the seam")
  tab.texts(css(".pull-result")).join("")
}

pub fn notice(tab: BrowserTab) -> Text { tab.texts(css(".notice")).join("") }

pub fn loops_underneath(tab: BrowserTab) -> Int {
  tab.count(css(".face-underside .loop .thread-upper"))
}

pub fn done_jobs(tab: BrowserTab) -> List<Text> { tab.texts(css("[role=tab]:has(.done)")) }

pub fn column(tab: BrowserTab, number: Int) -> List<Text> {
  tab.texts(css(".notebook td:nth-child({number})"))
}

// All that the page shows of the open job's machine, notebook and seam.
pub fn work_as_shown(tab: BrowserTab) -> List<Text> {
  tab.texts(
    css(
      "[role=tab][aria-selected=true], .goal, .controls [aria-pressed=true], .debrief, .notebook td, .notebook [aria-pressed=true]"
    )
  )
    + [1, 2, 3].map(number => tab.name_of(css(":nth-child({number} of .lens)")))
    + [tab.name_of(css(".stage > svg")), tab.value("Upper tension"), tab.value("Stitch length")]
}

// Opens Free play, and brings its machine to this setup by the page's own controls.
pub fn set_up(tab: BrowserTab, setup: Setup) {
  click_each(tab, ["Free play", setup.fabric.label, setup.needle.kind.label])
  if setup.needle.is_backward { tab.click("Turn needle round") }
  if setup.foot_for_threading == :lowered { rethread(tab) } else { tab.click("Needle’s eye") }
  if setup.needle.is_blunt { make_trouble(tab, "Blunt the needle") }
  if setup.slipped is some(open) {
    make_trouble(tab, "Flick the thread out of {open.guide.noun}")
  }

  if setup.bobbin == :loose { make_trouble(tab, "Unhook the bobbin thread") }
  if setup.foot == :raised { tab.click("Foot up") }
  tab.type("Upper tension", "{setup.dial}")
  tab.click(setup.pattern.label)
  tab.type("Stitch length", "{F64(setup.length) / 2.0}")
}

fn make_trouble(tab: BrowserTab, trouble: Str) { click_each(tab, ["Make trouble", trouble]) }
