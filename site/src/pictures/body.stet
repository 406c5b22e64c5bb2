// The machine itself, without its upper thread.
import ../rules/machine { Dial, Machine, max_dial }
import ./materials { Cloth }

const degrees_per_notch = 32

pub view Body(machine: Machine, is_running: Bool) {
  <g class.running={is_running} class.foot-raised={machine.foot == :raised}>
    <Metals/>
    <Spool/>
    <Cloth fabric={machine.fabric} outline="M 44 312 V 305 H 250 V 312 Z"/>
    <NeedleBar has_needle={machine.needle is not none}/>
    <PresserFoot/>
    <Casting/>
    <Guides/>
    <DialKnob dial={machine.dial}/>
  </g>
}

view Metals() {
  <linearGradient id="enamel" x2="0" y2="1">
    <stop offset="0" stop-color="#b5dccd"/>
    <stop offset="0.35" stop-color="#8cc4b1"/>
    <stop offset="1" stop-color="#6aa794"/>
  </linearGradient>
  <linearGradient id="steel">
    <stop offset="0" stop-color="#a5adb3"/>
    <stop offset="0.4" stop-color="#fafcfd"/>
    <stop offset="1" stop-color="#8d969d"/>
  </linearGradient>
}

view Casting() {
  <rect class="steel" x="644" y="72" width="24" height="104" rx="9"/>
  <path class="wheel-ribs" d="M 656 80 V 170"/>
  <path class="rubber" d="M 60 350 h 44 v 8 h -44 Z M 590 350 h 44 v 8 h -44 Z"/>
  <path
    class="enamel"
    d="M 130 60 H 600 Q 648 60 648 108 V 314 H 544 Q 558 306 558 286 V 200 Q 558 164 522 164 H 286 Q 258 164 256 192 Q 254 232 220 232 H 120 Q 96 232 96 208 V 94 Q 96 60 130 60 Z"
  />
  <path class="gleam" d="M 106 130 V 98 Q 106 70 134 70 H 200 M 290 70 H 598 Q 626 70 634 92"/>
  <rect class="enamel" x="24" y="312" width="638" height="40" rx="10"/>
  <rect class="steel" x="100" y="312" width="104" height="6"/>
  <rect class="rubber" x="122" y="323" width="60" height="23" rx="6"/>
  <rect class="bobbin" x="135" y="329" width="34" height="11"/>
  <path class="steel" d="M 131 326 h 42 v 3 h -42 Z M 131 340 h 42 v 3 h -42 Z"/>
  <path class="pinstripe" d="M 220 332 H 640 M 432 132 H 590"/>
  <text class="maker" x="511" y="121">"Lockwell"</text>
  <path class="vents" d="M 582 250 h 42 m -42 12 h 42 m -42 12 h 42"/>
}

view Spool() {
  <rect class="steel" x="517" y="6" width="6" height="56" rx="3"/>
  <rect class="spool" x="503" y="18" width="34" height="37"/>
  <path class="windings" d="M 520 19 V 55"/>
  <rect class="wood" x="498" y="13" width="44" height="6" rx="3"/>
  <rect class="wood" x="498" y="54" width="44" height="6" rx="3"/>
}

view Guides() {
  <path class="wire" d="M 266 60 V 51 A 7 7 0 1 1 273 44"/>
  <rect class="rubber" x="205" y="116" width="34" height="12" rx="4"/>
  <path class="steel left-disc" d="M 212 100 Q 221 104 221 122 Q 221 140 212 144 Z"/>
  <path class="steel right-disc" d="M 232 100 Q 223 104 223 122 Q 223 140 232 144 Z"/>
  <circle class="steel" cx="202" cy="198" r="10"/>
  <path class="wire" d="M 202 198 m -3 0 a 3 3 0 1 1 3 3 L 186 206"/>
  <rect class="rubber" x="132" y="80" width="7" height="58" rx="3.5"/>
  <g class="take-up">
    <path class="steel" d="M 133 108 L 154 83 A 8 8 0 1 1 164 95 L 138 116 Z"/>
    <circle class="rubber" cx="160" cy="88" r="3.5"/>
  </g>
}

view NeedleBar(has_needle: Bool) {
  <g class="needle-bar">
    if has_needle {
      <path class="steel needle" d="M 147.5 256 h 5 v 34 L 150 303 L 147.5 290 Z"/>
    }
    <rect class="steel" x="145" y="210" width="10" height="46"/>
    <rect class="steel" x="141" y="254" width="18" height="10" rx="2"/>
    <path class="wire" d="M 148 248 h 10 a 3 3 0 0 0 0 -6"/>
  </g>
}

view PresserFoot() {
  <path class="steel lifter" d="M 102 170 L 66 172 a 6 6 0 0 0 0 12 L 102 180 Z"/>
  <path
    class="steel foot"
    d="M 114 210 h 9 V 292 l 8 8 H 166 l 10 -7 l 3 3 l -10 9 H 110 v -8 l 4 -5 Z"
  />
}

// The dial turns to bring its setting under the mark at the top.
view DialKnob(dial: Dial) {
  <g transform="translate(350 118)">
    <path class="dial-mark" d="M -5 -45 H 5 L 0 -38 Z"/>
    <g class="dial" style.rotate="{-dial * degrees_per_notch}deg">
      <circle class="dial-face" r="36"/>
      <circle class="steel" r="17"/>
      for notch in 0..=max_dial {
        <text class.set={notch == dial} y="-22" transform="rotate({notch * degrees_per_notch})">
          "{notch}"
        </text>
      }
    </g>
  </g>
}
