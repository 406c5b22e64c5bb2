// A seam's top, cross section and underside, laid out one above another on a cutting mat.
import ../rules/fabric { Fabric }
import ../rules/sewing { stitch_count }
import ../rules/stitch { Stitch }
import ./face { Face }
import ./scrap
import ./section { Section }

pub view Mat(fabric: Fabric, stitches: [Stitch]) {
  <svg
    class="mat"
    viewBox="0 0 {scrap.width} 440"
    role="img"
    aria-label="The seam’s top, cross section and underside"
  >
    for position in 0..stitch_count {
      <text class="stitch-number" x={scrap.hole_x(position)} y="19">"{position + 1}"</text>
    }
    <text class="caption" x={scrap.left} y="43">"Top"</text>
    <g transform="translate(0 92)"><Face side={:top} fabric={fabric} stitches={stitches}/></g>
    <text class="caption" x={scrap.left} y="160">"Cross section"</text>
    <g transform="translate(0 230)"><Section fabric={fabric} stitches={stitches}/></g>
    <text class="caption" x={scrap.left} y="328">"Underside"</text>
    <g transform="translate(0 379)">
      <Face side={:underside} fabric={fabric} stitches={stitches}/>
    </g>
  </svg>
}
