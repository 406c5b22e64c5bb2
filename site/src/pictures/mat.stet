// A seam's top, cross section and underside, laid out one above another on a cutting mat.
import ../rules/machine { Machine }
import ../rules/pull { PullResult }
import ../rules/seam { Finding }
import ../rules/setting { millimeters }
import ../rules/sewing { Position, stitch_count }
import ../rules/stitch { Stitch }
import ./face { Face }
import ./materials { Thread }
import ./rule { Rule }
import ./scrap
import ./section { Section }

const height = 488

pub view Mat(
  machine: Machine,
  stitches: [Stitch],
  pulled: PullResult?,
  findings: [Finding],
  edit inspected: Position,
) {
  (fabric, pattern) = (machine.fabric, machine.pattern)
  setting = "{pattern.label}, {millimeters(machine.length)} mm"

  <svg
    class="mat"
    viewBox="0 0 {scrap.width} {height}"
    role="img"
    aria-label="The seam’s top, cross section and underside. {setting}."
  >
    <Legend/>
    <text class="caption" x={scrap.left} y="28">"Top"</text>
    <g transform="translate(0 82)">
      <Face side={:top} fabric={fabric} pattern={pattern} stitches={stitches} pulled={pulled}/>
    </g>
    <g transform="translate(0 127)"><Rule length={machine.length}/></g>
    <text class="setting" x={scrap.right} y="178">{setting}</text>
    <text class="caption" x={scrap.left} y="178">"Cross section"</text>
    <g transform="translate(0 246)">
      <Section fabric={fabric} stitches={stitches} pulled={pulled}/>
    </g>
    <text class="caption" x={scrap.left} y="344">"Underside"</text>
    if pulled is some(outcome) {
      <text class="pulled" x={scrap.right} y="344">{outcome.label}</text>
    }
    <g transform="translate(0 394)">
      <Face
        side={:underside}
        fabric={fabric}
        pattern={pattern}
        stitches={stitches}
        pulled={pulled}
      />
    </g>
    for position in 0..stitch_count {
      <Column
        position={position}
        findings={findings}
        is_inspected={position == @inspected}
        on.pick={@inspected = position}
      />
    }
  </svg>
}

view Legend() {
  <Thread strand={:upper} path="M 170 23 h 26"/>
  <text x="204" y="28">"upper thread"</text>
  <Thread strand={:lower} path="M 330 23 h 26"/>
  <text x="364" y="28">"bobbin thread"</text>
}

// A band that picks out one stitch in all three drawings, with a pin for each of its findings.
view Column(position: Position, findings: [Finding], is_inspected: Bool, on.pick) {
  <g
    class="column column-{position + 1}"
    class.inspected={is_inspected}
    transform="translate({scrap.hole_x(position)} 0)"
    role="presentation"
    on.click={on.pick()}
  >
    <rect x={-scrap.pitch / 2.0} y="36" width={scrap.pitch} height={height - 39} rx="8"/>
    <text y="457">"{position + 1}"</text>
    <Pins letters={letters_at(position, findings)}/>
  </g>
}

view Pins(letters: [Text]) {
  for i, letter in letters key i {
    <g class="pin" transform="translate({20 * i - 10 * (letters.size - 1)} 472)">
      <circle r="9.5"/>
      <text y="4.5">{letter}</text>
    </g>
  }
}

// A finding has the same letter on the mat as in the debrief.
pub fn pin_letter(index: Int) -> Text { "{Char(u8(index) + 'A')}" }

fn letters_at(position: Position, findings: [Finding]) -> List<Text> {
  var letters = List<Text>()
  for index, finding in findings {
    if finding.positions.has(position) { letters.push(pin_letter(index)) }
  }

  letters
}
