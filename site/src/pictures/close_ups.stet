// Three lenses, which show what's too small to see on the machine.
import ../rules/machine { Bobbin, Machine }
import ../rules/needle { Needle }
import ../words/looking
import ./materials { Thread }

pub table Lens | title: Str | x: Int {
  discs        | "Discs"    | 314
  needle       | "Needle"   | 408
  bobbin       | "Bobbin"   | 502
}

pub fn Lens.description(self, machine: Machine) -> Text {
  match self {
    :discs => looking.discs(machine)
    :needle => looking.needle(machine)
    :bobbin => looking.bobbin(machine)
  }
}

pub view CloseUp(lens: Lens, machine: Machine, on.press, on.leave) {
  <g
    class="lens lens-{lens.name}"
    transform="translate({lens.x} 228)"
    role="img"
    tabindex="0"
    aria-label={lens.description(machine)}
    data-tip={lens.description(machine)}
    on.pointerleave={on.leave()}
  >
    // A keyboard needs no press, since the focus brings up the tooltip.
    <g role="presentation" on.click={on.press()}>
      <circle class="glass" r="42"/>
      match lens {
        :discs => <Discs machine={machine}/>
        :needle => if machine.needle is some(fitted) { <NeedleBlade fitted={fitted}/> }
        :bobbin => <BobbinCase bobbin={machine.bobbin}/>
      }
      <text y="62">{lens.title}</text>
    </g>
  </g>
}

// The discs are seen edge on, and the thread end on.
view Discs(machine: Machine) {
  thread = machine.threading
  gap = if machine.foot == :raised { 9 } else if thread.is_in_discs { 3 } else { 0 }

  <rect class="recess" x="-30" y="8" width="60" height="8" rx="3"/>
  <path
    class="steel disc"
    style.translate="{-gap}px"
    d="M -13 -20 Q 0 -16 0 -6 V 22 Q 0 28 -13 31 Z"
  />
  <path class="steel disc" style.translate="{gap}px" d="M 13 -20 Q 0 -16 0 -6 V 22 Q 0 28 13 31 Z"/>
  if thread.is_in_discs {
    <ellipse class="cut-thread" cy="0" rx={min(gap + 1, 6)} ry="6"/>
  } else if thread.has_visited(:discs) {
    <ellipse class="cut-thread disc" style.translate="{gap}px" cx="5" cy="-25" rx="6" ry="6"/>
  }
}

view NeedleBlade(fitted: Needle) {
  <g transform="rotate(25) scale({F64(fitted.kind.size) / 80.0} 1)">
    <path class="steel" d="M -7 -35 H 7 V -18 L 5 -13 V 18 {point_path(fitted)} V -13 L -7 -18 Z"/>
    <ellipse class="recess" cy="15" rx="2" ry="5"/>
    // The front of a needle has a groove, and the back of its shank is flat.
    if fitted.is_backward {
      <rect class="recess flat" x="-4.5" y="-33" width="9" height="14"/>
    } else {
      <rect class="recess groove" x="-0.8" y="-13" width="1.6" height="24"/>
    }
  </g>
}

fn point_path(fitted: Needle) -> Text {
  if fitted.is_blunt { return "L 4 25 L 8 30 L 2 28 L 0 30 L -3 27 L -5 18" }
  if fitted.kind == :ballpoint { "L 3 31 A 3 3 0 0 1 -3 31 L -5 18" } else { "L 0 38 L -5 18" }
}

view BobbinCase(bobbin: Bobbin) {
  <circle class="steel" cy="4" r="25"/>
  <circle class="wound" cy="4" r="13"/>
  <circle class="recess" cy="4" r="3"/>
  if bobbin == :under_spring {
    <Thread strand={:lower} path="M -15 -2 Q -12 -19 2 -21 L 26 -28"/>
  }
  <path class="spring" d="M -18 -14 A 25 25 0 0 1 14 -17"/>
  if bobbin == :loose {
    <Thread strand={:lower} path="M 2 20 C 30 34 40 10 26 4 S 42 -10 28 -22"/>
  }
}
