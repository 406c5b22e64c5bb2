// The picture of the machine, on which it can be threaded. Its controls aren't buttons, so each is
// marked `data-control`, by which presses.stet takes all of its shapes for one control.
import icons { Icon }
import ../bench
import ../pictures/body { Body }
import ../pictures/close_ups { CloseUp, Lens }
import ../pictures/geometry { Point }
import ../pictures/materials { Thread }
import ../pictures/route
import ../rules/machine { Dial }
import ../rules/threading { Guide }
import ../slide
import ../words/looking
import ./presses
import ./pressed_words { PressedWords }

// Where the thread's end is, for as long as it's being dragged.
var held_end: Point? = none

// There's no loose end once the needle is threaded.
live loose_end: Point? = if bench.machine.can_sew() {
  none
} else {
  @held_end else route.resting_end(bench.machine.threading)
}

live thread_path =
  route.thread_path(bench.machine.threading) + (@loose_end.map(end => " L {end.svg()}") else "")

// Only the next guide catches the thread, so that it can be carried past the others.
fn drag_end(event: PointerEvent) {
  if not presses.is_aimed { @held_end = none }
  if @held_end is none { return }
  pointer = Point(event.x, event.y) * (route.width / event.width)
  @held_end = Point(pointer.x.clamp(0.0, route.width), pointer.y.clamp(0.0, route.height))
  if route.guide_at(pointer) is some(guide) and guide == bench.machine.threading.next_guide() {
    bench.adjust(:lead(guide))
  }
}

// Letting go on a later guide is an attempt to thread it, so the bench says why that can't be done.
fn drop_end() {
  end = @held_end else return
  @held_end = none
  if presses.is_aimed
      and route.guide_at(end) is some(guide)
      and not bench.machine.threading.has_visited(guide) {
    bench.adjust(:lead(guide))
  }
}

// The handle goes when the needle is threaded, and so never hears the pointer let go.
task let_go_when_threaded {
  run while bench.machine.can_sew()

  @held_end = none
}

pub view MachinePicture() {
  var pressed_lens: Lens? = none

  <div class="stage" on.pointermove={drag_end(event)}>
    <svg
      viewBox="0 0 {route.width} {route.height}"
      role="group"
      aria-label="A sewing machine. {looking.upper_thread(bench.machine)}"
    >
      // The controls below the picture do all of this for a keyboard or a screen reader.
      <g aria-hidden="true">
        <Body machine={slide.preview} is_running={bench.is_sewing}/>
        <g class="route">
          <Thread strand={:upper} path={@thread_path}/>
        </g>
        <FootLever/>
        <DialSide notches={-1}/>
        <DialSide notches={1}/>
        for guide in Guide.all { <GuideMarker guide={guide}/> }
      </g>
      for lens in Lens.all {
        <CloseUp
          lens={lens}
          machine={bench.machine}
          on.press={@pressed_lens = lens}
          on.leave={@pressed_lens = none}
        />
      }
    </svg>
    if @pressed_lens is some(lens) {
      <PressedWords
        words={lens.description(bench.machine)}
        anchor=".lens-{lens.name}"
        on.close={@pressed_lens = none}
      />
    }
    if @loose_end is some(end) { <Handle end={end}/> }
  </div>
}

// This lies over the picture, so that a finger can drag it and still scroll by all the rest.
view Handle(end: Point) {
  <div
    class="handle"
    data-control=""
    aria-hidden="true"
    style.left="{100.0 * end.x / route.width}%"
    style.top="{100.0 * end.y / route.height}%"
    on.pointerdown={if event.button == 0 { @held_end = end }}
    on.pointermove={}
    on.pointerup={drop_end()}
    on.pointercancel={@held_end = none}
  >
    <Icon name={icons.hand_grab}/>
  </div>
}

view FootLever() {
  live is_raised = bench.machine.foot == :raised

  <g
    class="target foot-lever"
    role="presentation"
    data-control=""
    transform="translate(72 176)"
    on.click={
      if presses.is_repeat(event) { return }
      bench.adjust(:move_foot(if @is_raised { :lowered } else { :raised }))
    }
  >
    <circle class="halo" r="32"/>
    <text x="-22" y="52">
      if @is_raised { "foot is up" } else { "foot is down" }
    </text>
  </g>
}

// Pressing either side of the dial turns it that way, as far as its stop.
view DialSide(notches: Int) {
  <g
    class="target"
    class.tighter={notches > 0}
    role="presentation"
    data-control=""
    transform="translate(350 118)"
    on.click={
      if Dial.of(bench.machine.dial + notches) is some(dial) { bench.adjust(:turn_dial(dial)) }
    }
  >
    <path class="halo" d="M 0 -36 A 36 36 0 0 {max(notches, 0)} 0 36 Z"/>
    <circle class="numeral" cx={50 * notches} r="10"/>
    <text x={50 * notches} y="4.5">
      if notches > 0 { "+" } else { "−" }
    </text>
  </g>
}

view GuideMarker(guide: Guide) {
  live threading = bench.machine.threading

  <g
    class="target marker-{guide.name}"
    role="presentation"
    data-control=""
    class.next={@threading.next_guide() == guide}
    class.visited={@threading.has_visited(guide)}
    transform="translate({route.place_of(guide).svg()})"
    data-tip={guide.label}
    on.click={if not presses.is_repeat(event) { bench.toggle_guide(guide) }}
  >
    <circle class="halo" r="21"/>
    <g transform="translate({route.badge_offset(guide).svg()})">
      <circle class="numeral" r="10"/>
      <text y="4.5">"{Int(guide) + 1}"</text>
    </g>
  </g>
}
