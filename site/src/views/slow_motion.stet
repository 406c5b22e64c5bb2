// Replays the making of one stitch, which shows why a loop underneath is the upper thread's doing.
import icons { Icon }
import widgets/dialog
import ../pictures/materials { Strand }
import ../pictures/mechanism { Mechanism }
import ../pictures/poses { last_beat }
import ../rules/machine { Machine }
import ../rules/seam { Seam }
import ../rules/sewing { Position }
import ../words/seams

// This is slow enough for the narration to be read.
const beat_ms = 1600.0
const end_time = F64(last_beat)

pub view SlowMotion(machine: Machine, position: Position, on.close) {
  var time = 0.0
  var is_playing = true
  live stitches = Seam { machine }.stitches()

  task play {
    run while @is_playing

    if @time >= end_time { @time = 0.0 }
    var last_frame = await Window.next_frame()
    while @time < end_time {
      now = await Window.next_frame()

      // A hidden tab gets no frames, so a long gap counts as a short one.
      @time = min(end_time, @time + min(now - last_frame, 100.0) / beat_ms)
      last_frame = now
    }

    @is_playing = false
  }

  <dialog.Dialog class="slow-motion" aria-label="Slow motion" on.close={on.close()}>
    <div class="stack">
      <div class="row">
        <h2>"Stitch {position + 1}, in slow motion"</h2>
        <button class="ghost icon end" aria-label="Close" on.click={on.close()}>
          <Icon name={icons.x}/>
        </button>
      </div>
      <Mechanism
        fabric={machine.fabric}
        earlier={@stitches[..position]}
        stitch={@stitches[position]}
        time={@time}
      />
      <p class="narration" role="status">
        {seams.narration(@stitches[position], @time.floor().to_int_clamped())}
      </p>
      <div class="transport">
        <button autofocus on.click={@is_playing = not @is_playing}>
          if @is_playing { "Pause" } else { "Play" }
        </button>
        <input
          type="range"
          aria-label="Turn the handwheel"
          min="0"
          max={last_beat}
          step="0.05"
          value={@time}
          on.input={
            @is_playing = false
            @time = value
          }
        />
      </div>
      <TugOfWar machine={machine}/>
    </div>
  </dialog.Dialog>
}

view TugOfWar(machine: Machine) {
  <div class="pulls">
    <Force label="Upper thread pulls up" strand={:upper} strength={sewing.upper_pull(machine)}/>
    <Force
      label="Bobbin thread and cloth hold back"
      strand={:lower}
      strength={sewing.lower_pull(machine)}
    />
  </div>
}

view Force(label: Str, strand: Strand, strength: Int) {
  <span>{label}</span>
  <b class="thread-{strand.name}"><i style.width="{strength * 7}%"></i>"{strength}"</b>
}
