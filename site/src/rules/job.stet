// The machines that are brought to the bench to be put right.
import random
import ./fabric { Fabric }
import ./machine { Machine, Step }
import ./threading { Foot }

pub type Job = nest | spool | curtain | t_shirt | jeans | jam | coat | attic | mystery | free_play

// The seed decides what's wrong with a mystery machine. The others are always the same.
pub fn machine_for(job: Job, seed: u64 = 0) -> Machine {
  match job {
    :nest => well_set(:cotton).rethreaded(:lowered)
    :spool => Machine.bare(:tweed)
    :curtain => Machine.ready(:voile, :fine, 6)
    :t_shirt => Machine.ready(:jersey, :universal, 3)
    :jeans => Machine.ready(:denim, :fine, 2)
    :jam => well_set(:cotton).after([:slip(:take_up), :blunt_needle])
    :coat => well_set(:tweed).after([:thread_bobbin(:loose)])
    :attic => Machine.ready(:cotton, :universal, 9).after([:turn_needle]).rethreaded(:lowered)
    :mystery => mystery_machine(seed)
    :free_play => well_set(:cotton)
  }
}

// Each of these spoils the seam on any fabric, and leaves the machine able to sew.
const mishaps: List<List<Step>> = [
  [:slip(:take_up)], [:slip(:bar_guide)], [:thread_bobbin(:loose)], [:blunt_needle],
  [:turn_needle, :lead(:eye)], [:move_foot(:raised)], [:turn_dial(0)], [:turn_dial(8)],
]

fn mystery_machine(seed: u64) -> Machine {
  var chance = random.new(seed), shuffled = copy mishaps
  fabric = Fabric.all[chance.below(Fabric.all.size)]
  foot: Foot = if chance.below(5) == 0 { :lowered } else { :raised }
  chance.shuffle(edit shuffled)
  well_set(fabric).rethreaded(foot).after(shuffled[0]).after(shuffled[1])
}

fn well_set(fabric: Fabric) -> Machine {
  Machine.ready(fabric, fabric.best_needle(), fabric.best_dial())
}

pub fn Job.has_goal(self) -> Bool { self != :free_play }

// After the last story there are mysteries without end.
pub fn Job.next(self) -> Job { Job.all[min(Int(self) + 1, Int(Job.mystery))] }
