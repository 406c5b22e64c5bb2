// A slider that's counted in notches, and says when it's let go. It knows nothing of the machine.
import browser
import ../pictures/geometry { Point }
import ./presses

// A finger has to go this many pixels sideways before it's sliding.
const least_slide = 4.0

// What has hold of the thumb, which may be a key and a finger at once.
data Grip { is_mouse_or_key_down: Bool = false, finger: Finger = :away }

// The browser moves the thumb for a mouse or a key. It would jump to a finger as that lands, which
// may be the start of a scroll or a pinch, so the slider follows a finger itself.
type Finger = away | landed(Point) | sliding

// Each notch that the thumb comes to is sent to `on.slide`. Then comes `on.release` when she lets
// go, or `on.cancel` if a scroll or a second finger takes over. Either may also come with no slide.
pub view Slider(
  notch: Int,
  low: Int,
  high: Int,
  notches_per_unit: Int,
  on.slide: Int,
  on.release,
  on.cancel,
  ...input,
) {
  var grip = Grip {}

  fn slide_to(notches: F64) {
    on.slide(notches.round().to_int() else panic("the thumb is off the slider"))
  }

  fn slide_under(event: PointerEvent) {
    // The look's thumb is two thirds as wide as the slider is high, and stays within its ends.
    thumb = event.height * 2.0 / 3.0
    share = ((event.x - thumb / 2.0) / (event.width - thumb)).clamp(0.0, 1.0)
    slide_to(F64(low) + share * F64(high - low))
  }

  fn press(event: PointerEvent) {
    if event.touch or event.pen {
      @grip.finger = :landed(Point(event.x, event.y))
    } else if event.button == 0 {
      @grip.is_mouse_or_key_down = true
    }
  }

  fn move_finger(event: PointerEvent) {
    if @grip.finger is :landed(start)
        and (event.x - start.x).abs() > max(least_slide, (event.y - start.y).abs()) {
      @grip.finger = :sliding
    }

    if @grip.finger == :sliding { slide_under(event) }
  }

  fn lift(event: PointerEvent) {
    if @grip.finger != :away { slide_under(event) }
    let_go()
  }

  fn let_go() {
    @grip = Grip {}
    on.release()
  }

  fn take_back() {
    @grip = Grip {}
    on.cancel()
  }

  task yield_to_second_finger {
    run while @grip.finger != :away and not presses.is_aimed

    take_back()
  }

  <input
    type="range"
    min={F64(low) / F64(notches_per_unit)}
    max={F64(high) / F64(notches_per_unit)}
    step={1.0 / F64(notches_per_unit)}
    ...
    value={F64(notch) / F64(notches_per_unit)}
    on.input={
      slide_to(value * F64(notches_per_unit))

      // A screen reader, say, moves the thumb with nothing down that could be let go.
      if not @grip.is_mouse_or_key_down { on.release() }
    }
    on.keydown={@grip.is_mouse_or_key_down = true}
    on.keyup={let_go()}
    // A key that's still down will come up on another control.
    on.blur={if @grip.is_mouse_or_key_down { let_go() }}
    on.pointerdown={press(event)}
    on.pointermove={move_finger(event)}
    on.pointerup={lift(event)}
    on.pointercancel={take_back()}
    on.mount={drop_clicks_of_taps(element)}
  />
}

// A tap's click would go to whatever is under the finger once the new setting has moved the page.
fn drop_clicks_of_taps(slider: HTMLElement) {
  slider.on_touchend(event => if event.cancelable { event.prevent_default() }, passive: false)
}
