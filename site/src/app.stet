import widgets/tooltips
import ./pictures/materials { Weaves }
import ./views/machine_panel { MachinePanel }
import ./views/notebook { Notebook }
import ./views/seam_panel { SeamPanel }

view Page() {
  <main>
    <Weaves/>
    <tooltips.Tooltips/>
    <header class="masthead"><h1>"Test Seams"</h1></header>
    <div class="workbench">
      <MachinePanel/>
      <SeamPanel/>
    </div>
    <Notebook/>
  </main>
}
