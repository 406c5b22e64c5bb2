// Watches every press on the page, so that the controls can leave out three kinds that she doesn't
// mean.
//
// - A stray is the second press of a double press, if it lands on another control. The first can
//   move the page, as when it closes the hint card. No control hears a stray.
// - A repeat is the second press of a double press on the same control. Most controls want that, as
//   the dial's "+" does. One that toggles would undo the first, so it asks `is_repeat`.
// - A second finger means a scroll or a pinch. A control that follows a finger reads `is_aimed`.
//
// A control is a button, or anything that's marked `data-control`, with all that's inside it.
import browser
import ../pictures/geometry { Point }

// The browser's count of presses isn't enough to find a stray, since it takes taps on neighboring
// controls for a double tap, and misses a double click that slips. So presses are timed too, from
// one's end to the next's start.
const double_press_time = 500ms

// How many pixels apart the two presses can be. On a small phone the picture's numbers are only 17
// apart, so a finger gets the wider distance just where the page has moved under it.
const double_press_distance = 10.0
const double_tap_distance_if_moved = 30.0

// A press that ends further than this from its start is a drag.
const drag_distance = 30.0

type Pointer = mouse | finger | second_finger

// Where a press landed, compared with the last one that counted. A stray is on another control too.
type Landing = same_control | other_control | stray

data Press { pointer: Pointer, landing: Landing }

// A press that counted, and so may be the first of a double press.
data FirstPress {
  spot: Point,
  control: Element?,
  // A browser steers a finger to a control that's near, so this may not be the one that it worked.
  under_spot: Element?,
  scroll: F64,
  // This stays none if the press turns into a drag or a pinch.
  lifted_at: MonotonicTime? = none,
}

var latest = Press { pointer: :finger, landing: :other_control }
var first: FirstPress? = none

// A control that follows the pointer lets go once this is false. The browser takes over two fingers
// to scroll or zoom, but not until they've moved some way.
pub live is_aimed = @latest.landing != :stray and @latest.pointer != :second_finger

// Here the browser says how quick a double press is, since she may mean to toggle a guide out and
// straight back in. Its count goes on from a tap on a neighbor, so the control has to match too.
pub fn is_repeat(click: PointerEvent) -> Bool {
  click.click_count > 1 and @latest.landing == :same_control
}

// These listen ahead of every control, so that none of them hears a stray.
pub fn watch() {
  watch_the_mouse()
  watch_fingers()
  window.on_pointerup(event => note_lift(event), capture: true)

  // A click that the keyboard makes has no count, and is never a stray.
  window.on_click(event => if event.detail > 0 { drop_if_stray(event) }, capture: true)
}

// The mouse's press has no count until its mousedown, so it's judged then. Its pointerdown has got
// through by that time, and so its pointerup has to as well.
fn watch_the_mouse() {
  window.on_pointerdown(
    event => if event.pointer_type == "mouse" {
      @latest = Press { pointer: :mouse, landing: :other_control }
    },
    capture: true,
  )

  window.on_mousedown(
    event => if @latest.pointer == :mouse { judge(event, :mouse, is_second_click(event)) },
    capture: true,
  )
}

// A mouse stays put while she scrolls to another control, so then only its count can tell.
fn is_second_click(event: MouseEvent) -> Bool {
  if event.detail > 1 { return true }
  earlier = @first else return false
  earlier.scroll == window.scroll_y and earlier.is_followed_by(event, double_press_distance)
}

// A finger, or a pen, is judged as it lands. A tap sends a mousedown too, once it's over.
fn watch_fingers() {
  window.on_pointerdown(
    event => if event.pointer_type != "mouse" {
      judge(event, if event.is_primary { :finger } else { :second_finger }, is_second_tap(event))
    },
    capture: true,
  )

  window.on_pointerup(event => if @latest.pointer != :mouse { drop_if_stray(event) }, capture: true)
  window.on_mousedown(event => if @latest.pointer != :mouse { drop_if_stray(event) }, capture: true)
}

fn is_second_tap(event: MouseEvent) -> Bool {
  earlier = @first else return false
  has_moved = control_at(earlier.spot) != earlier.under_spot
  distance = if has_moved { double_tap_distance_if_moved } else { double_press_distance }
  earlier.is_followed_by(event, distance)
}

fn FirstPress.is_followed_by(self, event: MouseEvent, distance: F64) -> Bool {
  lifted_at = @lifted_at else return false
  Clock.monotonic() - lifted_at <= double_press_time
    and spot_of(event).distance_to(@spot) <= distance
}

// A stray is dropped. Any other press counts, and may be the first of a new double press.
fn judge(event: MouseEvent, pointer: Pointer, is_second: Bool) {
  (spot, control) = (spot_of(event), control_of(event.target_element))
  landing: Landing = if control == @first?.control {
    :same_control
  } else if is_second {
    :stray
  } else {
    :other_control
  }

  @latest = Press { pointer, landing }
  if landing == :stray { return drop_if_stray(event) }
  @first = FirstPress { spot, control, under_spot: control_at(spot), scroll: window.scroll_y }
}

fn note_lift(event: MouseEvent) {
  if edit @first is some(press)
      and @latest.pointer != :second_finger
      and spot_of(event).distance_to(press.spot) <= drag_distance {
    press.lifted_at = Clock.monotonic()
  }
}

fn drop_if_stray(event: Event) {
  if @latest.landing != :stray { return }
  event.prevent_default()
  event.stop_propagation()
}

fn spot_of(event: MouseEvent) -> Point { Point(event.client_x, event.client_y) }

fn control_at(spot: Point) -> Element? { control_of(document.element_from_point(spot.x, spot.y)) }

// Anything that's no part of a control stands for itself.
fn control_of(element: Element?) -> Element? {
  found = try element
  found.closest("button, [data-control]") else found
}
