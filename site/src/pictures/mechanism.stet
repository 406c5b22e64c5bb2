// The needle, the hook and the bobbin, at one moment in the making of a stitch.
import ../rules/fabric { Fabric }
import ../rules/stitch { Stitch }
import ./geometry { curve }
import ./materials { Thread }
import ./poses
import ./scrap
import ./section { Section }

pub view Mechanism(fabric: Fabric, earlier: [Stitch], stitch: Stitch, time: F64) {
  // The foot holds the cloth flat here, so any puckers have yet to rise.
  live flattened = earlier.map(it => Stitch { depth: it.depth })
  live pose = poses.pose_at(time, fabric, stitch.depth)

  <svg viewBox="-250 -120 500 335" role="img" aria-label="The needle, the hook and the bobbin">
    <g transform="translate({-scrap.hole_x(earlier.size)} 0)">
      <Section fabric={fabric} stitches={@flattened}/>
    </g>
    <HookAndBobbin degrees={poses.hook_degrees(time)}/>
    <Thread strand={:lower} path={curve(@pose.lower)}/>
    <g class="needle" transform="translate(0 {@pose.eye_y})">
      <path class="steel" d="M -4 -230 H 4 V 6 L 0 20 L -4 6 Z"/>
      <ellipse class="eye" rx="1.8" ry="5"/>
    </g>
    <Thread strand={:upper} path={curve(@pose.upper)}/>
  </svg>
}

view HookAndBobbin(degrees: F64) {
  <g transform="translate(0 140)">
    <circle class="race" r="56"/>
    <path
      class="steel"
      transform="rotate({degrees})"
      d="M -10 -55 A 61 61 0 0 1 58 20 L 47 16 A 58 58 0 0 0 -10 -55 Z"
    />
    <circle class="steel" r="27"/>
    <circle class="wound" r="14"/>
    <path class="leader" d="M 64 -26 H 100 M 30 8 H 100"/>
    <text x="106" y="-22">"the hook’s track"</text>
    <text x="106" y="12">"bobbin"</text>
  </g>
}
