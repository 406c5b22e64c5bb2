import ./pictures/mat { Mat }
import ./pictures/materials { Weaves }
import ./rules/machine { Machine }
import ./rules/seam { Seam }

const sample = Seam { machine: Machine.ready(:cotton, :universal, 4).rethreaded(:lowered) }

view Page() {
  <main class="flow narrow">
    <Weaves/>
    <h1>"Test Seams"</h1>
    <Mat fabric={sample.machine.fabric} stitches={sample.stitches()}/>
  </main>
}
