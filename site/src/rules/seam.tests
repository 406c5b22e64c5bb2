import ./helpers { Setup }

test "two faults that leave the same flaw are told apart" {
  machine = Machine.ready(:voile, :universal, 4)
  puckers = Seam { machine }.findings().filter(finding => finding.flaw == :pucker)
  expect puckers == [
    Finding { flaw: :pucker, cause: :needle_too_thick, positions: [2, 6, 10] },
    Finding { flaw: :pucker, cause: :tension_high, positions: [1, 3, 5, 7, 9, 11, 13] },
  ]
}

test "each flaw of each stitch is in just one finding, and no others are" (setup: Setup) {
  seam = Seam { machine: setup.machine() }
  findings = seam.findings()
  for position, stitch in seam.stitches() {
    for flaw in Flaw.all {
      mentions = findings.count(finding => finding.flaw == flaw and finding.positions.has(position))
      expect mentions == if stitch.shows(flaw) { 1 } else { 0 }
    }
  }
}

test "a guess is right only if that part left its mark on the seam" {
  seam = Seam { machine: Machine.ready(:cotton, :universal, 9).rethreaded(:lowered) }
  expect seam.judge(:upper_threading) == :right
  expect seam.judge(:dial) == :hidden
  expect seam.judge(:bobbin) == :wrong
}
