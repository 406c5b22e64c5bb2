// The controls for all that can be done to the machine.
import ../bench
import ../rules/fabric { Fabric }
import ../rules/machine { max_dial }
import ../rules/needle { NeedleKind }
import ../rules/setting { Pattern, longest, millimeters, shortest }
import ../rules/threading { Guide }
import ../words/looking
import ./presses { is_first_click }
import ./pressed_words { PressedWords }

pub view Controls() {
  <div class="controls">
    <GuideList/>
    <FootSwitch/>
    <TensionDial/>
    <Group title="Bobbin">
      <button class="small" on.click={bench.adjust(:thread_bobbin(:under_spring))}>
        "Rethread bobbin"
      </button>
    </Group>
    <NeedleChoice/>
    <div class="stitch-setting">
      <PatternSwitch/>
      <LengthSlider/>
    </div>
    <ScrapChoice/>
  </div>
}

view Group(title: Str, children: view(), ...div) {
  <div class="group" role="group" aria-label={title} ...>
    <span class="eyebrow" aria-hidden="true">{title}</span>
    children()
  </div>
}

view GuideList() {
  live threading = bench.machine.threading

  <Group title="Upper thread, in this order" class="whole-row">
    <ol class="guides">
      for guide in Guide.all {
        <li>
          <button
            class="plain"
            class.next={@threading.next_guide() == guide}
            aria-label={guide.label}
            aria-pressed={@threading.has_visited(guide)}
            on.click={if is_first_click(event) { bench.toggle_guide(guide) }}
          >
            <b>"{Int(guide) + 1}"</b>
            {guide.label}
          </button>
        </li>
      }
    </ol>
  </Group>
}

view FootSwitch() {
  <Group title="Presser foot">
    <div class="segmented">
      <button
        class="small"
        aria-pressed={bench.machine.foot == :raised}
        on.click={bench.adjust(:move_foot(:raised))}
      >
        "Foot up"
      </button>
      <button
        class="small"
        aria-pressed={bench.machine.foot == :lowered}
        on.click={bench.adjust(:move_foot(:lowered))}
      >
        "Foot down"
      </button>
    </div>
  </Group>
}

view TensionDial() {
  <Group title="Upper tension: {bench.machine.dial}" class="grow">
    <div class="slider">
      <small>"Loose"</small>
      <Slider
        aria-label="Upper tension"
        min="0"
        max={max_dial}
        setting={bench.machine.dial}
        on.set={bench.adjust(:turn_dial(value))}
      />
      <small>"Tight"</small>
    </div>
  </Group>
}

view PatternSwitch() {
  <Group title="Stitch">
    <div class="segmented">
      for pattern in Pattern.all {
        <button
          class="small"
          aria-pressed={bench.machine.pattern == pattern}
          on.click={bench.adjust(:choose_pattern(pattern))}
        >
          {pattern.label}
        </button>
      }
    </div>
  </Group>
}

view LengthSlider() {
  <Group title="Stitch length: {millimeters(bench.machine.length)} mm" class="grow">
    <div class="slider">
      <small>"Short"</small>
      <Slider
        aria-label="Stitch length"
        min={millimeters(shortest)}
        max={millimeters(longest)}
        notches_per_unit={2}
        setting={bench.machine.length}
        on.set={bench.adjust(:set_length(value))}
      />
      <small>"Long"</small>
    </div>
  </Group>
}

// A slider jumps to a finger as it lands, but that may be the start of a scroll. So its setting
// waits for the finger to lift or to slide along, and stays as it was if the browser takes over.
view Slider(setting: Int, notches_per_unit: Int = 1, on.set: Int, ...input) {
  var is_finger_landing = false
  var landed_on: Int? = none
  live thumb = F64(@landed_on else setting) / F64(notches_per_unit)

  fn slide_to(place: F64) {
    notch =
      (place * F64(notches_per_unit)).round().to_int() else panic("the thumb is off the slider")
    if @is_finger_landing and @landed_on is none {
      @landed_on = notch
    } else {
      forget_finger()
      on.set(notch)
    }
  }

  fn lift_finger() {
    if @landed_on is some(notch) { on.set(notch) }
    forget_finger()
  }

  fn forget_finger() {
    @is_finger_landing = false
    @landed_on = none
  }

  <input
    type="range"
    step={1.0 / F64(notches_per_unit)}
    ...
    value={@thumb}
    on.input={slide_to(value)}
    on.pointerdown={@is_finger_landing = event.touch}
    on.pointerup={lift_finger()}
    on.pointercancel={forget_finger()}
  />
}

view NeedleChoice() {
  <Group title="Fit a new needle">
    <div class="choices" id="needles">
      for kind in NeedleKind.all {
        <Choice
          about={looking.about_needle(kind)}
          row="#needles"
          aria-pressed={bench.machine.needle?.kind == kind}
          on.click={bench.adjust(:fit_needle(kind))}
        >
          {kind.label}
        </Choice>
      }
      <button class="small link" on.click={if is_first_click(event) { bench.adjust(:turn_needle) }}>
        "Turn needle round"
      </button>
    </div>
  </Group>
}

view ScrapChoice() {
  <Group title="Next scrap">
    <div class="choices" id="scraps">
      for fabric in Fabric.all {
        <Choice
          about={looking.about_fabric(fabric)}
          row="#scraps"
          aria-pressed={bench.machine.fabric == fabric}
          on.click={bench.adjust(:take_scrap(fabric))}
        >
          <span class="swatch cloth-{fabric.name}"></span>
          {fabric.label}
        </Choice>
      }
    </div>
  </Group>
}

// A tap shows its words above the whole row, where they cover nothing that she may want next.
view Choice(about: Str, row: Str, children: view(), ...button) {
  var was_tapped = false

  <button class="small" data-tip={about} on.pointerup={@was_tapped = event.touch} ...>
    children()
  </button>
  if @was_tapped {
    <PressedWords words={about} anchor={row} side={:top} on.close={@was_tapped = false}/>
  }
}
