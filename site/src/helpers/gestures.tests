// Moves a mouse or fingers over the page. A spot is a place in the window, where a press gets
// whatever is there at the time.
import test_tabs { BrowserTab, css, wait }
import ../pictures/geometry { Point }

const page = css("html")

fn on_page(tab: BrowserTab, spot: Point) -> Point { spot - Point(0.0, tab.bounding_box(page).y) }

pub fn middle_of(tab: BrowserTab, target: Str) -> Point {
  box = tab.bounding_box(target)
  Point(box.x + box.width / 2.0, box.y + box.height / 2.0)
}

// Where a slider's thumb would be at this setting.
pub fn thumb_at(tab: BrowserTab, slider: Str, setting: Str) -> Point {
  (low, high) = if slider == "Upper tension" { (0.0, 9.0) } else { (1.0, 4.0) }
  share = ((setting.to_float() else panic("that's no setting")) - low) / (high - low)
  (box, thumb) = (tab.bounding_box(slider), 16.0)
  Point(box.x + thumb / 2.0 + share * (box.width - thumb), box.y + box.height / 2.0)
}

pub fn bring_to_middle(tab: BrowserTab, target: Str) {
  tab.scroll_by(page, 0.0, middle_of(tab, target).y - 400.0)
  wait(1s)
}

// The mouse

pub fn point_at(tab: BrowserTab, spot: Point) {
  place = on_page(tab, spot)
  tab.point_at(page, place.x, place.y)
}

pub fn click_at(tab: BrowserTab, spot: Point) {
  point_at(tab, spot)
  tab.pointer_down()
  tab.pointer_up()
}

// Fingers

pub fn touch_at(tab: BrowserTab, spot: Point, finger: Int = 1) {
  place = on_page(tab, spot)
  tab.finger_down(page, place.x, place.y, finger: finger)
}

pub fn tap_at(tab: BrowserTab, spot: Point) {
  touch_at(tab, spot)
  tab.finger_up()
}

// Puts down a finger at the start of each stroke, moves them together to the ends, and lifts them.
// It returns how far the page had scrolled by then.
pub fn swipe(tab: BrowserTab, strokes: [(Point, Point)]) -> F64 {
  top = tab.bounding_box(page).y
  for index, (start, _) in strokes { touch_at(tab, start, finger: index + 1) }
  for share in [0.3, 1.0] {
    for index, (start, end) in strokes {
      place = on_page(tab, start.toward(end, share))
      tab.finger_move(page, place.x, place.y, finger: index + 1)
    }
  }

  for index, _ in strokes { tab.finger_up(finger: index + 1) }
  wait(1s)
  top - tab.bounding_box(page).y
}
