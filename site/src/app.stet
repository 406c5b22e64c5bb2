import widgets/tooltips
import ./bench
import ./pictures/mat { Mat }
import ./pictures/materials { Weaves }
import ./views/machine_panel { MachinePanel }

view Page() {
  <main>
    <Weaves/>
    <tooltips.Tooltips/>
    <header class="masthead"><h1>"Test Seams"</h1></header>
    <div class="workbench">
      <MachinePanel/>
      <section class="panel" aria-label="The test seam">
        <Mat fabric={bench.seam.machine.fabric} stitches={bench.stitches}/>
      </section>
    </div>
  </main>
}
