// Thread and cloth, as all the pictures draw them. Their colors are in style.css.
import ../rules/fabric { Fabric }

pub type Strand = upper | lower

pub fn Strand.other(self) -> Strand {
  if self == :upper { :lower } else { :upper }
}

// The dark edge keeps a thread clear on any cloth, and shows which of two lies in front.
pub view Thread(strand: Strand, path: Str) {
  <g class="thread thread-{strand.name}">
    <path class="thread-edge" d={path}/>
    <path class="thread-core" d={path}/>
    <path class="thread-twist" d={path}/>
  </g>
}

pub view Cloth(fabric: Fabric, outline: Str) {
  <g class="cloth cloth-{fabric.name}">
    <path class="cloth-dye" d={outline}/>
    <path class="cloth-weave" d={outline}/>
  </g>
}

// The page draws this once, and every Cloth takes its texture from it.
pub view Weaves() {
  <svg class="weaves" aria-hidden="true">
    <pattern id="weave-voile" width="3" height="3" patternUnits="userSpaceOnUse">
      <path d="M 0 1.5 H 3 M 1.5 0 V 3" stroke="#fff7" stroke-width="0.6"/>
    </pattern>
    <pattern id="weave-jersey" width="8" height="6" patternUnits="userSpaceOnUse">
      <path d="M 0.5 0 L 4 6 L 7.5 0" fill="none" stroke="#0002" stroke-width="1.3"/>
      <path d="M 0 0 V 6" stroke="#fff6"/>
    </pattern>
    <pattern id="weave-cotton" width="6" height="6" patternUnits="userSpaceOnUse">
      <path d="M 0 1.5 H 3 M 3 4.5 H 6" stroke="#fff8" stroke-width="1.6"/>
      <path d="M 4.5 0 V 3 M 1.5 3 V 6" stroke="#7a5a1c22" stroke-width="1.6"/>
    </pattern>
    <pattern id="weave-tweed" width="20" height="7" patternUnits="userSpaceOnUse">
      <path d="M 0 7 L 10 0 M 10 3.5 L 15 7 M 15 0 L 20 3.5" stroke="#2d1f1055" stroke-width="2.2"/>
      <path d="M 3 1 h 2 M 16 5.5 h 2" stroke="#fff8"/>
    </pattern>
    <pattern id="weave-denim" width="6" height="6" patternUnits="userSpaceOnUse">
      <path d="M 0 6 L 6 0" stroke="#fff4" stroke-width="1.3" stroke-dasharray="2 0.8"/>
    </pattern>
  </svg>
}
