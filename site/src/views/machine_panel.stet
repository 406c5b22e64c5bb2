// The half of the page where the machine is threaded, adjusted and run.
import icons { Icon }
import ../bench
import ./controls { Controls }
import ./hint_card { HintCard }
import ./machine_picture { MachinePicture }

pub view MachinePanel() {
  <section class="panel" aria-label="The machine">
    <MachinePicture/>
    <div class="run-bar">
      <p class="notice" class.refused={bench.notice.is_refusal} role="status">
        {bench.notice.text}
      </p>
      <button id="hint-button" on.click={bench.ask_for_hint()}>
        <Icon name={icons.lightbulb}/>"Hint"
      </button>
      <button class="primary" on.click={sew_and_watch()}>
        <Icon name={icons.play}/>"Sew a test seam"
      </button>
    </div>
    if bench.advice is some(advice) { <HintCard advice={advice} on.close={close_hint()}/> }
    <Controls/>
  </section>
}

fn close_hint() {
  bench.close_card()
  Window.focus("hint-button")
}

// On a narrow screen, the seam is below the controls and out of sight.
fn sew_and_watch() {
  bench.sew()
  if bench.is_sewing and Window.matches_media("(max-width: 900px)") { Window.scroll_to("seam") }
}
