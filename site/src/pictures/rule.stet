// A millimeter rule, whose edge lies along y = 0 with its zero at the first stitch. The mat
// enlarges each seam until its stitches fill the scrap, and the rule is enlarged with it.
import ../rules/setting { Length }
import ../rules/sewing { stitch_count }
import ./scrap

pub view Rule(length: Length) {
  <g class="rule">
    <rect x={scrap.left} width={scrap.right - scrap.left} height="28" rx="3"/>
    <text class="unit" x={scrap.left + 2.0} y="24">"mm"</text>
    for halves in 0..=length * (stitch_count - 1) {
      x = scrap.hole_x(0) + scrap.pitch * F64(halves) / F64(length)
      <path class.whole={halves % 2 == 0} d="M {x.round_to(1)} 0 V {tick_height(halves)}"/>
      if halves % 10 == 0 {
        <text class="figure" x={x.round_to(1)} y="24">"{halves / 2}"</text>
      }
    }
  </g>
}

fn tick_height(halves: Int) -> Int {
  if halves % 10 == 0 { 11 } else if halves % 2 == 0 { 8 } else { 4 }
}
