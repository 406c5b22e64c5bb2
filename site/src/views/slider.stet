// A slider for one of the machine's settings, which are counted in notches.
import browser
import ../bench
import ../pictures/geometry { Point }
import ./presses

// A finger has to go this many pixels sideways before it's sliding.
const least_slide = 4.0

type Finger = away | landed(Point) | sliding

// The browser's own slider jumps to a finger as it lands, but that may be the start of a scroll or
// a pinch. So this one follows a finger itself, and the setting stays as it was unless one finger
// alone lifts from it.
pub view Slider(
  setting: Int,
  low: Int,
  high: Int,
  notches_per_unit: Int = 1,
  on.slide: Int,
  ...input,
) {
  var finger = Finger.away

  // A mouse's button or a key is down. The machine doesn't take the settings that she only passes,
  // since one that suits would close the hint card.
  var is_pressed = false

  fn slide_to(notches: F64) {
    on.slide(notches.round().to_int() else panic("the thumb is off the slider"))
  }

  fn slide_under(event: PointerEvent) {
    // The look's thumb is two thirds as wide as the slider is high, and stays within its ends.
    thumb = event.height * 2.0 / 3.0
    share = ((event.x - thumb / 2.0) / (event.width - thumb)).clamp(0.0, 1.0)
    slide_to(F64(low) + share * F64(high - low))
  }

  fn press(event: PointerEvent) {
    if event.touch or event.pen {
      @finger = :landed(Point(event.x, event.y))
    } else if event.button == 0 {
      @is_pressed = true
    }
  }

  fn move_finger(event: PointerEvent) {
    if @finger is :landed(start)
        and (event.x - start.x).abs() > max(least_slide, (event.y - start.y).abs()) {
      @finger = :sliding
    }

    if @finger == :sliding { slide_under(event) }
  }

  fn lift(event: PointerEvent) {
    if @finger != :away { slide_under(event) }
    let_go()
  }

  fn let_go() {
    @finger = :away
    @is_pressed = false
    bench.let_go()
  }

  fn take_back() {
    bench.hold(none)
    let_go()
  }

  task yield_to_second_finger {
    run while @finger != :away and not presses.is_aimed

    take_back()
  }

  <input
    type="range"
    min={F64(low) / F64(notches_per_unit)}
    max={F64(high) / F64(notches_per_unit)}
    step={1.0 / F64(notches_per_unit)}
    ...
    value={F64(setting) / F64(notches_per_unit)}
    on.input={
      slide_to(value * F64(notches_per_unit))
      if not @is_pressed { bench.let_go() }
    }
    on.keydown={@is_pressed = true}
    on.keyup={let_go()}
    on.blur={if @is_pressed { let_go() }}
    on.pointerdown={press(event)}
    on.pointermove={move_finger(event)}
    on.pointerup={lift(event)}
    on.pointercancel={take_back()}
    on.mount={drop_clicks_of_taps(element)}
  />
}

// A tap's click would go to whatever is under the finger once the new setting has moved the page.
fn drop_clicks_of_taps(slider: HTMLElement) {
  slider.on_touchend(event => if event.cancelable { event.prevent_default() }, passive: false)
}
