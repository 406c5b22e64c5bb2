import ./helpers { Setup }
import ./machine { Step }

test "two faults that leave the same flaw are told apart" {
  machine = Machine.ready(:voile, :universal, 4)
  puckers = Seam { machine }.findings().filter(finding => finding.flaw == :pucker)
  expect puckers == [
    Finding { flaw: :pucker, cause: :needle_too_thick, positions: [2, 6, 10] },
    Finding { flaw: :pucker, cause: :tension_high, positions: [1, 3, 5, 7, 9, 11, 13] },
  ]
}

test "each flaw of each stitch is in just one finding, and no others are" (setup: Setup) {
  seam = Seam { machine: setup.machine() }
  findings = seam.findings()
  for position, stitch in seam.stitches() {
    for flaw in Flaw.all {
      mentions = findings.count(finding => finding.flaw == flaw and finding.positions.has(position))
      expect mentions == if stitch.shows(flaw) { 1 } else { 0 }
    }
  }
}

test "a guess is right only if that part left its mark on the seam" {
  seam = Seam { machine: Machine.ready(:cotton, :universal, 9).rethreaded(:lowered) }
  expect seam.judge(:upper_threading) == :right
  expect seam.judge(:dial) == :too_early
  expect seam.judge(:bobbin) == :wrong
  expect Seam { machine: Machine.ready(:cotton, :universal, 9).after([:slip(:take_up)]) }.judge(
    :dial
  ) == :hidden
}

test "loops underneath are put down to the threading first, then the foot, and the dial last" {
  slack = Machine.ready(:denim, :jeans, 0)
  mishaps: List<Step> = [:slip(:take_up), :move_foot(:raised)]
  expect Seam { machine: slack.rethreaded(:lowered).after(mishaps) }.causes() == [:missed_discs]
  expect Seam { machine: slack.after(mishaps) }.causes() == [:off_take_up]
  expect Seam { machine: slack.after([:move_foot(:raised)]) }.causes() == [:foot_raised]
  expect Seam { machine: slack }.causes() == [:tension_low]
}

test "a backward needle doesn't take the blame for the skips that other faults make" {
  machine = Machine.ready(:denim, :fine, 6)
    .after([:blunt_needle, :turn_needle, :lead(:eye), :slip(:bar_guide)])
  expect Seam { machine }.findings() == [
    Finding { flaw: :skipped, cause: :off_bar_guide, positions: [1, 9] },
    Finding { flaw: :skipped, cause: :needle_backward, positions: [5, 11] },
    Finding { flaw: :skipped, cause: :needle_too_fine, positions: [2, 6, 7, 12] },
    Finding { flaw: :skipped, cause: :needle_blunt, positions: [3, 10] },
  ]
}
