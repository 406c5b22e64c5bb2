// The controls for all that can be done to the machine.
import ../bench
import ../rules/fabric { Fabric }
import ../rules/machine { Machine, Step, max_dial }
import ../rules/needle { NeedleKind }
import ../rules/setting { Pattern, longest, millimeters, shortest }
import ../rules/threading { Guide }
import ../slide
import ../words/looking
import ./presses
import ./pressed_words { PressedWords }
import ./slider { Slider }

pub view Controls() {
  <div class="controls">
    <GuideList/>
    <FootSwitch/>
    <SettingSlider setting={:tension}/>
    <Group title="Bobbin">
      <button class="small" on.click={bench.adjust(:thread_bobbin(:under_spring))}>
        "Rethread bobbin"
      </button>
    </Group>
    <NeedleChoice/>
    <div class="stitch-setting">
      <PatternSwitch/>
      <SettingSlider setting={:length}/>
    </div>
    <ScrapChoice/>
  </div>
}

view Group(title: Str, children: view(), ...div) {
  <div class="group" role="group" aria-label={title} ...>
    <span class="eyebrow" aria-hidden="true">{title}</span>
    children()
  </div>
}

view GuideList() {
  live threading = bench.machine.threading

  <Group title="Upper thread, in this order" class="whole-row">
    <ol class="guides">
      for guide in Guide.all {
        <li>
          <button
            class="plain"
            class.next={@threading.next_guide() == guide}
            aria-label={guide.label}
            aria-pressed={@threading.has_visited(guide)}
            on.click={if not presses.is_repeat(event) { bench.toggle_guide(guide) }}
          >
            <b>"{Int(guide) + 1}"</b>
            {guide.label}
          </button>
        </li>
      }
    </ol>
  </Group>
}

view FootSwitch() {
  <Group title="Presser foot">
    <div class="segmented">
      <button
        class="small"
        aria-pressed={bench.machine.foot == :raised}
        on.click={bench.adjust(:move_foot(:raised))}
      >
        "Foot up"
      </button>
      <button
        class="small"
        aria-pressed={bench.machine.foot == :lowered}
        on.click={bench.adjust(:move_foot(:lowered))}
      >
        "Foot down"
      </button>
    </div>
  </Group>
}

view PatternSwitch() {
  <Group title="Stitch">
    <div class="segmented">
      for pattern in Pattern.all {
        <button
          class="small"
          aria-pressed={bench.machine.pattern == pattern}
          on.click={bench.adjust(:choose_pattern(pattern))}
        >
          {pattern.label}
        </button>
      }
    </div>
  </Group>
}

// The two settings that have a slider. `low` and `high` are in notches.
table Setting | label: Str | low_end: Str | high_end: Str | low: Int | high: Int
    | notches_per_unit: Int {
  tension | "Upper tension" | "Loose" | "Tight" | 0        | max_dial | 1
  length  | "Stitch length" | "Short" | "Long"  | shortest | longest  | 2
}

fn Setting.notch_on(self, machine: Machine) -> Int {
  match self {
    :tension => machine.dial
    :length => machine.length
  }
}

fn Setting.step_to(self, notch: Int) -> Step {
  match self {
    :tension => :turn_dial(notch)
    :length => :set_length(notch)
  }
}

fn Setting.title(self, notch: Int) -> Text {
  match self {
    :tension => "{@label}: {notch}"
    :length => "{@label}: {millimeters(notch)} mm"
  }
}

view SettingSlider(setting: Setting) {
  live notch = setting.notch_on(slide.preview)

  <Group title={setting.title(@notch)} class="grow">
    <div class="slider">
      <small>{setting.low_end}</small>
      <Slider
        aria-label={setting.label}
        low={setting.low}
        high={setting.high}
        notches_per_unit={setting.notches_per_unit}
        notch={@notch}
        on.slide={slide.move_to(setting.step_to(value))}
        on.release={slide.finish()}
        on.cancel={slide.cancel()}
      />
      <small>{setting.high_end}</small>
    </div>
  </Group>
}

view NeedleChoice() {
  <Group title="Fit a new needle">
    <div class="choices" id="needles">
      for kind in NeedleKind.all {
        <Choice
          about={looking.about_needle(kind)}
          row="#needles"
          aria-pressed={bench.machine.needle?.kind == kind}
          on.click={bench.adjust(:fit_needle(kind))}
        >
          {kind.label}
        </Choice>
      }
      <button
        class="small link"
        on.click={if not presses.is_repeat(event) { bench.adjust(:turn_needle) }}
      >
        "Turn needle round"
      </button>
    </div>
  </Group>
}

view ScrapChoice() {
  <Group title="Next scrap">
    <div class="choices" id="scraps">
      for fabric in Fabric.all {
        <Choice
          about={looking.about_fabric(fabric)}
          row="#scraps"
          aria-pressed={bench.machine.fabric == fabric}
          on.click={bench.adjust(:take_scrap(fabric))}
        >
          <span class="swatch cloth-{fabric.name}"></span>
          {fabric.label}
        </Choice>
      }
    </div>
  </Group>
}

// A tap shows its words above the whole row, where they cover nothing that she may want next.
view Choice(about: Str, row: Str, children: view(), ...button) {
  var was_tapped = false

  <button
    class="small"
    data-tip={about}
    on.pointerup={@was_tapped = event.touch and presses.is_aimed}
    ...
  >
    children()
  </button>
  if @was_tapped {
    <PressedWords words={about} anchor={row} side={:top} on.close={@was_tapped = false}/>
  }
}
