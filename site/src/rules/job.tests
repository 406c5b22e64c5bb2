import ./fault { faults_of }
import ./seam { Seam }

test "each job has the faults that its story is about" {
  expect faults_of(machine_for(:nest)) == [:missed_discs]
  expect faults_of(machine_for(:spool)) == [:no_needle, :unthreaded, :tension_low]
  expect faults_of(machine_for(:curtain)) == [:tension_high]
  expect faults_of(machine_for(:t_shirt)) == [:needs_ballpoint, :needs_zigzag]
  expect faults_of(machine_for(:jeans)) == [:needle_too_fine, :tension_low]
  expect faults_of(machine_for(:jam)) == [:off_take_up, :needle_blunt]
  expect faults_of(machine_for(:coat)) == [:loose_bobbin]
  expect faults_of(machine_for(:attic)) == [:missed_discs, :needle_backward, :tension_high]
  expect faults_of(machine_for(:cushion)) == [:stitch_too_long]
}

test "every job comes straight, and at 2.5 unless it's Cushion or a new mystery" (seed: u64) {
  for chosen in Job.all {
    machine = machine_for(chosen, seed: seed % 1_000_000)
    expect machine.pattern == :straight and machine.length == if chosen == :cushion { 8 } else { 5 }
  }
}

test "some of the mysteries that are drawn have too long a stitch, some too short, and most neither" {
  drawn =
    List.filled_by(150, i => faults_of(machine_for(:mystery, seed: u64(i * seed_count / 150))))
  (long, short) =
    (drawn.count(it => it.has(:stitch_too_long)), drawn.count(it => it.has(:stitch_too_short)))
  expect long > 10 and short > 10 and long + short == 50
}

test "a mystery machine always sews, and never sews well" (seed: u64) {
  machine = machine_for(:mystery, seed: seed)
  expect machine.can_sew() and not Seam { machine }.is_sound()
}

test "no two mishaps undo each other, on any fabric" {
  good = well_set(each(Fabric.all))
  for i, first in mishaps {
    for j, second in mishaps {
      // A mystery never gets the same one twice, which would turn its needle back again.
      if i == j { continue }
      machine = good.after(first).after(second)
      expect machine.can_sew() and not Seam { machine }.is_sound()
    }
  }
}

expect faults_of(machine_for(:free_play)).is_empty()
