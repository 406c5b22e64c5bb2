import widgets/tabs
import widgets/tooltips
import ./pictures/materials { Weaves }
import ./views/jobs { Brief, JobTabs }
import ./views/machine_panel { MachinePanel }
import ./views/notebook { Notebook }
import ./views/presses
import ./views/seam_panel { SeamPanel }

view Page() {
  <main id="top" on.mount={presses.watch()}>
    <Weaves/>
    <tooltips.Tooltips/>
    <header class="masthead">
      <h1>"Test Seams"</h1>
      <p>"Thread the machine, sew a scrap, and read both sides to find out what’s wrong."</p>
    </header>
    <JobTabs/>
    <tabs.Panel id="jobs" class="job">
      <Brief/>
      <div class="workbench">
        <MachinePanel/>
        <SeamPanel/>
      </div>
      <Notebook/>
    </tabs.Panel>
  </main>
}
