import icons { Icon }
import ../bench
import ../rules/card { Advice }
import ../words/hints

pub view HintCard(advice: Advice, on.close) {
  <div class="hint" id="hint" tabindex="-1">
    <p role="status">{hints.wording(advice, bench.machine.fabric, bench.hinted_fabric)}</p>
    if advice is :nudge_toward(_) {
      <button class="small link" on.click={bench.ask_for_hint()}>"Tell me what to do"</button>
    }
    <button class="ghost icon small" aria-label="Close the hint" on.click={on.close()}>
      <Icon name={icons.x}/>
    </button>
  </div>
}
