import icons { Icon }
import ../bench
import ../words/hints

pub view HintCard(on.close) {
  <div class="hint" id="hint" tabindex="-1">
    <p role="status">
      if bench.help is :mending(repair) {
        step = repair.step(bench.machine) else panic("the card outlasted its repair")
        "{hints.instruction(step)}"
      } else {
        match bench.hint {
          none => "Nothing is wrong for {bench.machine.fabric.name}. Sew a test seam, and see."
          some(hint) if bench.help == :instruction => "{hints.instruction(hint.step)}"
          some(hint) => "{hints.nudge(hint.topic, bench.machine.fabric, bench.hinted_fabric)}"
        }
      }
    </p>
    if bench.hint is not none and bench.help == :nudge {
      <button class="small link" on.click={bench.ask_for(:instruction)}>
        "Tell me what to do"
      </button>
    }
    <button class="ghost icon small" aria-label="Close the hint" on.click={on.close()}>
      <Icon name={icons.x}/>
    </button>
  </div>
}
