// The controls for all that can be done to the machine.
import ../bench
import ../rules/fabric { Fabric }
import ../rules/machine { Dial, max_dial }
import ../rules/needle { NeedleKind }
import ../rules/threading { Guide }
import ../words/looking
import ./clicks { is_first_click }
import ./pressed_words { PressedWords }

pub view Controls() {
  <div class="controls">
    <GuideList/>
    <FootSwitch/>
    <TensionDial/>
    <Group title="Bobbin">
      <button class="small" on.click={bench.adjust(:thread_bobbin(:under_spring))}>
        "Rethread bobbin"
      </button>
    </Group>
    <NeedleChoice/>
    <ScrapChoice/>
  </div>
}

view Group(title: Str, children: view(), ...div) {
  <div class="group" role="group" aria-label={title} ...>
    <span class="eyebrow" aria-hidden="true">{title}</span>
    children()
  </div>
}

view GuideList() {
  live threading = bench.machine.threading

  <Group title="Upper thread, in this order" class="whole-row">
    <ol class="guides">
      for guide in Guide.all {
        <li>
          <button
            class="plain"
            class.next={@threading.next_guide() == guide}
            aria-label={guide.label}
            aria-pressed={@threading.has_visited(guide)}
            on.click={if is_first_click(event) { bench.toggle_guide(guide) }}
          >
            <b>"{Int(guide) + 1}"</b>
            {guide.label}
          </button>
        </li>
      }
    </ol>
  </Group>
}

view FootSwitch() {
  <Group title="Presser foot">
    <div class="segmented">
      <button
        class="small"
        aria-pressed={bench.machine.foot == :raised}
        on.click={bench.adjust(:move_foot(:raised))}
      >
        "Foot up"
      </button>
      <button
        class="small"
        aria-pressed={bench.machine.foot == :lowered}
        on.click={bench.adjust(:move_foot(:lowered))}
      >
        "Foot down"
      </button>
    </div>
  </Group>
}

// The slider jumps to a finger as it lands, but that may be the start of a scroll. So the dial
// waits for the finger to lift or to slide along, and stays as it was if the browser takes over.
view TensionDial() {
  var is_finger_landing = false
  var landed_on: Dial? = none
  live thumb: Dial = @landed_on else bench.machine.dial

  fn slide_to(dial: Dial) {
    if @is_finger_landing and @landed_on is none {
      @landed_on = dial
    } else {
      forget_finger()
      bench.adjust(:turn_dial(dial))
    }
  }

  fn lift_finger() {
    if @landed_on is some(dial) { bench.adjust(:turn_dial(dial)) }
    forget_finger()
  }

  fn forget_finger() {
    @is_finger_landing = false
    @landed_on = none
  }

  <Group title="Upper tension: {bench.machine.dial}" class="grow">
    <div class="slider">
      <small>"Loose"</small>
      <input
        type="range"
        aria-label="Upper tension"
        min="0"
        max={max_dial}
        value={@thumb}
        on.input={slide_to(value)}
        on.pointerdown={@is_finger_landing = event.touch}
        on.pointerup={lift_finger()}
        on.pointercancel={forget_finger()}
      />
      <small>"Tight"</small>
    </div>
  </Group>
}

view NeedleChoice() {
  <Group title="Fit a new needle">
    <div class="choices" id="needles">
      for kind in NeedleKind.all {
        <Choice
          about={looking.about_needle(kind)}
          row="#needles"
          aria-pressed={bench.machine.needle?.kind == kind}
          on.click={bench.adjust(:fit_needle(kind))}
        >
          {kind.label}
        </Choice>
      }
      <button class="small link" on.click={if is_first_click(event) { bench.adjust(:turn_needle) }}>
        "Turn needle round"
      </button>
    </div>
  </Group>
}

view ScrapChoice() {
  <Group title="Next scrap">
    <div class="choices" id="scraps">
      for fabric in Fabric.all {
        <Choice
          about={looking.about_fabric(fabric)}
          row="#scraps"
          aria-pressed={bench.machine.fabric == fabric}
          on.click={bench.adjust(:take_scrap(fabric))}
        >
          <span class="swatch cloth-{fabric.name}"></span>
          {fabric.label}
        </Choice>
      }
    </div>
  </Group>
}

// A tap shows its words above the whole row, where they cover nothing that she may want next.
view Choice(about: Str, row: Str, children: view(), ...button) {
  var was_tapped = false

  <button class="small" data-tip={about} on.pointerup={@was_tapped = event.touch} ...>
    children()
  </button>
  if @was_tapped {
    <PressedWords words={about} anchor={row} side={:top} on.close={@was_tapped = false}/>
  }
}
