// The picture of the machine, on which it can be threaded.
import ../bench
import ../pictures/body { Body }
import ../pictures/close_ups { CloseUps }
import ../pictures/materials { Thread }
import ../pictures/route
import ../rules/threading { Guide }
import ../words/looking

pub view MachinePicture() {
  <div class="stage">
    <svg
      viewBox="0 0 {route.width} {route.height}"
      role="group"
      aria-label="A sewing machine. {looking.upper_thread(bench.machine)}"
    >
      // The controls below the picture do all of this for a keyboard or a screen reader.
      <g aria-hidden="true">
        <Body machine={bench.machine} is_running={bench.is_sewing}/>
        <g class="route">
          <Thread strand={:upper} path={route.thread_path(bench.machine.threading)}/>
        </g>
        <FootLever/>
        for guide in Guide.all { <GuideMarker guide={guide}/> }
      </g>
      <CloseUps machine={bench.machine}/>
    </svg>
  </div>
}

view FootLever() {
  live is_raised = bench.machine.foot == :raised

  <g
    class="target foot-lever"
    transform="translate(72 176)"
    on.click={bench.adjust(:move_foot(if @is_raised { :lowered } else { :raised }))}
  >
    <circle class="halo" r="32"/>
    <text x="-22" y="52">
      if @is_raised { "foot is up" } else { "foot is down" }
    </text>
  </g>
}

view GuideMarker(guide: Guide) {
  live threading = bench.machine.threading

  <g
    class="target marker-{guide.name}"
    class.next={@threading.next_guide() == guide}
    class.visited={@threading.has_visited(guide)}
    transform="translate({route.place_of(guide).svg()})"
    data-tip={guide.label}
    on.click={if event.click_count < 2 { bench.toggle_guide(guide) }}
  >
    <circle class="halo" r="21"/>
    <g transform="translate({route.badge_offset(guide).svg()})">
      <circle class="numeral" r="10"/>
      <text y="4.5">"{Int(guide) + 1}"</text>
    </g>
  </g>
}
