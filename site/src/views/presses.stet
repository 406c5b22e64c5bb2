// A press can move the page, as when it closes the hint card. This keeps the second press of a
// double press from working whichever control has come under the pointer.
import browser
import ../pictures/geometry { Point }

// The browser's count of presses isn't enough, since it takes taps on neighboring controls for a
// double tap, and misses a double click that slips. This is from one's end to the next's start.
const double_press_time = 500ms

// How many pixels apart two presses on one spot can be. On a small phone the picture's numbers are
// only 17 apart, so a finger gets the wider allowance just where something has moved.
const still_spot = 10.0
const moved_spot = 30.0

data Press {
  spot: Point,
  control: Element?,
  // A browser steers a finger to a control that's near, so this may not be the one that it worked.
  under_spot: Element?,
  scroll: F64,
  lifted_at: MonotonicTime? = none,
}

// The latest press that counted.
var counted: Press? = none

var is_mouse = false
var has_second_finger = false
var is_on_same_control = false

// Whether the latest press was the second of a double press, and came down on another control.
var is_stray = false

// A control that follows the pointer lets go once this is false. The browser takes over two fingers
// to scroll or zoom, but not until they've moved some way.
pub live is_aimed = not @is_stray and not @has_second_finger

// These listen ahead of every control, so that none of them hears a stray press.
pub fn watch() {
  window.on_pointerdown(event => pointer_down(event), capture: true)
  window.on_pointerup(event => pointer_up(event), capture: true)
  window.on_mousedown(event => mouse_down(event), capture: true)

  // A click that the keyboard makes has no count.
  window.on_click(event => if event.detail > 0 { drop_if_stray(event) }, capture: true)
}

fn pointer_down(event: browser.PointerEvent) {
  @is_mouse = event.pointer_type == "mouse"
  @has_second_finger = not event.is_primary
  if @is_mouse { @is_stray = false } else { begin_press(event, repeats_press(event)) }
}

// A mouse's press has no count until now. A tap sends this too, once it's over.
fn mouse_down(event: MouseEvent) {
  if not @is_mouse { return drop_if_stray(event) }

  // A mouse stays put while she scrolls to another control, so then only its count can tell.
  has_scrolled = @counted?.scroll != window.scroll_y
  begin_press(event, event.detail > 1 or (repeats_press(event) and not has_scrolled))
}

fn pointer_up(event: MouseEvent) {
  // A drag or a pinch isn't the first half of a double press.
  if edit @counted is some(press)
      and not @has_second_finger
      and spot_of(event).distance_to(press.spot) <= moved_spot {
    press.lifted_at = Clock.monotonic()
  }

  // A mouse's pointerdown was let through, so its end has to be too.
  if not @is_mouse { drop_if_stray(event) }
}

fn begin_press(event: MouseEvent, is_second: Bool) {
  (spot, control) = (spot_of(event), control_of(event.target_element))
  @is_on_same_control = control == @counted?.control
  @is_stray = is_second and not @is_on_same_control
  if not @is_stray {
    @counted = Press { spot, control, under_spot: control_at(spot), scroll: window.scroll_y }
  }

  drop_if_stray(event)
}

fn repeats_press(event: MouseEvent) -> Bool {
  first = @counted else return false
  lifted_at = first.lifted_at else return false
  has_moved = control_at(first.spot) != first.under_spot
  allowance = if has_moved and not @is_mouse { moved_spot } else { still_spot }
  Clock.monotonic() - lifted_at <= double_press_time
    and spot_of(event).distance_to(first.spot) <= allowance
}

fn drop_if_stray(event: Event) {
  if not @is_stray { return }
  event.prevent_default()
  event.stop_propagation()
}

fn spot_of(event: MouseEvent) -> Point { Point(event.client_x, event.client_y) }

fn control_at(spot: Point) -> Element? { control_of(document.element_from_point(spot.x, spot.y)) }

// Anything that's no part of a larger control stands for itself.
fn control_of(element: Element?) -> Element? {
  found = try element
  found.closest("button, .target, .handle") else found
}

// A control that toggles takes only the first click of a double click, which the second would undo.
// The browser's count goes on from a tap on its neighbor, so that alone doesn't make it the second.
pub fn is_first_click(event: PointerEvent) -> Bool {
  event.click_count < 2 or not @is_on_same_control
}
