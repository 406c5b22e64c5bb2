// The machines that are brought to the bench to be put right.
import random
import ./fabric { Fabric }
import ./machine { Machine, Step }
import ./setting { lengths }
import ./threading { Foot }

pub type Job =
  | nest
  | spool
  | curtain
  | t_shirt
  | jeans
  | jam
  | coat
  | attic
  | cushion
  | mystery
  | free_play

// The seed decides what's wrong with a mystery machine. The others are always the same.
pub fn machine_for(job: Job, seed: u64 = 0) -> Machine {
  match job {
    :nest => well_set(:cotton).rethreaded(:lowered)
    :spool => Machine.bare(:tweed)
    :curtain => Machine.ready(:voile, :fine, 6)
    :t_shirt => Machine.ready(:jersey, :universal, 3)
    :jeans => Machine.ready(:denim, :fine, 2)
    :jam => well_set(:cotton).after([:slip(:take_up), :blunt_needle])
    :coat => well_set(:tweed).after([:thread_bobbin(:loose)])
    :attic => Machine.ready(:cotton, :universal, 9).after([:turn_needle]).rethreaded(:lowered)
    :cushion => well_set(:cotton).after([:set_length(8)])
    :mystery => mystery_machine(seed)
    :free_play => well_set(:cotton)
  }
}

// Each of these spoils the seam on any fabric, and leaves the machine able to sew.
const mishaps: List<List<Step>> = [
  [:slip(:take_up)], [:slip(:bar_guide)], [:thread_bobbin(:loose)], [:blunt_needle],
  [:turn_needle, :lead(:eye)], [:move_foot(:raised)], [:turn_dial(0)], [:turn_dial(8)],
]

// A mystery is saved as its seed, and seeds below a million were in use before a stitch had a
// length to get wrong. So those keep the machines that they had, and only the rest have a wrong
// length.
const first_seed_with_wrong_length = 1_000_000
pub const seed_count = 1_500_000

fn mystery_machine(seed: u64) -> Machine {
  var chance = random.new(seed), shuffled = copy mishaps
  fabric = Fabric.all[chance.below(Fabric.all.size)]
  foot: Foot = if chance.below(5) == 0 { :lowered } else { :raised }
  chance.shuffle(edit shuffled)
  machine = well_set(fabric).rethreaded(foot).after(shuffled[0]).after(shuffled[1])
  if seed < first_seed_with_wrong_length { return machine }

  wrong = lengths.filter(length => length < fabric.min_length or length > fabric.max_length)
  machine.after([:set_length(wrong[chance.below(wrong.size)])])
}

// Its stitch is left straight, as every job's is, even on jersey.
fn well_set(fabric: Fabric) -> Machine {
  Machine.ready(fabric, fabric.best_needle(), fabric.best_dial())
}

pub fn Job.has_goal(self) -> Bool { self != :free_play }

// After the last story there are mysteries without end.
pub fn Job.next(self) -> Job { Job.all[min(Int(self) + 1, Int(Job.mystery))] }
