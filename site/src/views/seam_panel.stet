// The half of the page where a test seam is read.
import icons { Icon }
import extra/zoomable { Zoomable }
import ../bench
import ../pictures/mat { Mat }
import ../rules/sewing { Position, stitch_count }
import ../slide
import ../words/seams
import ./debrief { Debrief }
import ./slow_motion { SlowMotion }

var inspected: Position = 5

pub view SeamPanel() {
  <section class="panel" id="seam" aria-label="The test seam">
    <Zoomable label="The test seam, to zoom in on" class="magnifier">
      <Mat
        machine={bench.trial?.seam.machine else slide.preview}
        stitches={bench.stitches}
        pulled={bench.trial?.seam.pull_shown()?.outcome}
        findings={bench.findings}
        inspected={edit @inspected}
      />
    </Zoomable>
    <Inspector/>
    <Debrief/>
  </section>
}

fn inspect_along(stitches: Int) { @inspected = (@inspected + stitches).floor_mod(stitch_count) }

view Inspector() {
  var is_replaying = false

  <div class="inspector">
    <button class="ghost icon small" aria-label="Previous stitch" on.click={inspect_along(-1)}>
      <Icon name={icons.chevron_left}/>
    </button>
    <button class="ghost icon small" aria-label="Next stitch" on.click={inspect_along(1)}>
      <Icon name={icons.chevron_right}/>
    </button>
    <p class="reading" aria-live="polite">
      <b>"Stitch {@inspected + 1}. "</b>
      {
        bench.stitches.get(@inspected).map(stitch => seams.reading(stitch))
          else "It hasn’t been sewn yet."
      }
    </p>
    <button class="small" disabled={bench.trial is none} on.click={@is_replaying = true}>
      <Icon name={icons.turtle}/>"Slow motion"
    </button>
  </div>
  if @is_replaying and bench.trial is some(trial) {
    <SlowMotion
      machine={trial.seam.machine}
      position={@inspected}
      on.close={@is_replaying = false}
    />
  }
}
