// A seam's top, cross section and underside, laid out one above another on a cutting mat.
import ../rules/fabric { Fabric }
import ../rules/sewing { Position, stitch_count }
import ../rules/stitch { Stitch }
import ./face { Face }
import ./materials { Thread }
import ./scrap
import ./section { Section }

const height = 456

pub view Mat(fabric: Fabric, stitches: [Stitch], edit inspected: Position) {
  <svg
    class="mat"
    viewBox="0 0 {scrap.width} {height}"
    role="img"
    aria-label="The seam’s top, cross section and underside"
  >
    <Legend/>
    <text class="caption" x={scrap.left} y="28">"Top"</text>
    <g transform="translate(0 82)"><Face side={:top} fabric={fabric} stitches={stitches}/></g>
    <text class="caption" x={scrap.left} y="146">"Cross section"</text>
    <g transform="translate(0 214)"><Section fabric={fabric} stitches={stitches}/></g>
    <text class="caption" x={scrap.left} y="312">"Underside"</text>
    <g transform="translate(0 362)">
      <Face side={:underside} fabric={fabric} stitches={stitches}/>
    </g>
    for position in 0..stitch_count {
      <Column
        position={position}
        is_inspected={position == @inspected}
        on.pick={@inspected = position}
      />
    }
  </svg>
}

view Legend() {
  <Thread strand={:upper} path="M 170 23 h 26"/>
  <text x="204" y="28">"upper thread"</text>
  <Thread strand={:lower} path="M 330 23 h 26"/>
  <text x="364" y="28">"bobbin thread"</text>
}

// A band that picks out one stitch in all three drawings.
view Column(position: Position, is_inspected: Bool, on.pick) {
  <g
    class="column column-{position + 1}"
    class.inspected={is_inspected}
    transform="translate({scrap.hole_x(position)} 0)"
    on.pointerdown={on.pick()}
  >
    <rect x={-scrap.pitch / 2.0} y="36" width={scrap.pitch} height={height - 39} rx="8"/>
    <text y="425">"{position + 1}"</text>
  </g>
}
