// The machines that are brought to the bench to be put right.
import ./fabric { Fabric }
import ./machine { Machine }

pub type Job = nest | spool | curtain | t_shirt | jeans | jam | coat | attic

pub table machine_for(job: Job) -> Machine {
  :nest    => well_set(:cotton).rethreaded(:lowered)
  :spool   => Machine.bare(:tweed)
  :curtain => Machine.ready(:voile, :fine, 6)
  :t_shirt => Machine.ready(:jersey, :universal, 3)
  :jeans   => Machine.ready(:denim, :fine, 2)
  :jam     => well_set(:cotton).after([:slip(:take_up), :blunt_needle])
  :coat    => well_set(:tweed).after([:thread_bobbin(:loose)])
  :attic   => Machine.ready(:cotton, :universal, 9).after([:turn_needle]).rethreaded(:lowered)
}

fn well_set(fabric: Fabric) -> Machine {
  Machine.ready(fabric, fabric.best_needle(), fabric.best_dial())
}

pub fn Job.next(self) -> Job? { Job.all.get(Int(self) + 1) }
