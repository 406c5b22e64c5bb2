import ../rules/machine { Machine }

fn reading_at(depth: Int?) -> Text { reading(Stitch { depth }) }

test reading_at {
  -16  => "The bobbin thread stands in a loop above the cloth."
  -15  => "The threads lock at the top, where it shows."
  14   => "The threads lock at the top, where it shows."
  15   => "The threads lock 15% of the way down, out of sight."
  85   => "The threads lock 85% of the way down, out of sight."
  86   => "The threads lock at the underside, where it shows."
  115  => "The threads lock at the underside, where it shows."
  116  => "The upper thread hangs in a loop below the cloth."
  none => "The needle made a hole, but the threads never locked."
}

fn says_top(words: Str) -> Bool { words.contains("top") or words.contains("above") }

fn says_underside(words: Str) -> Bool { words.contains("under") or words.contains("below") }

test "however it's worded, a lock that shows is said to be on the side that it's nearer" {
  for depth in -150..=300 {
    stitch = Stitch { depth }
    for flaw in stitch.flaws() {
      for words in [reading(stitch), narration(stitch, 7), tally(flaw, 1), tally(flaw, 2)] {
        expect says_top(words) == (depth < 50) and says_underside(words) == (depth > 50)
      }
    }
  }
}

test "a pucker is read out just where there is one" (depth: Int?) {
  expect not reading_at(depth).contains("pucker")
  for pucker in 1..=3 {
    expect reading(Stitch { depth, pucker }) == "{reading_at(depth)} The cloth is puckered."
  }
}

test "the symptoms count each kind of flaw" {
  expect symptoms(Seam { machine: Machine.ready(:denim, :fine, 4) })
    == "10 knots underneath, 4 skipped stitches"

  // These locks are about 113% down, so the weave tips the four deepest over into loops.
  expect symptoms(Seam { machine: Machine.ready(:denim, :jeans, 3) })
    == "4 loops underneath, 10 knots underneath"
}

expect Flaw.all.map(flaw => tally(flaw, 1)) == [
  "1 loop underneath", "1 loop on top", "1 knot underneath", "1 knot on top", "1 skipped stitch",
  "1 pucker",
]

fn story_of(depth: Int?) -> List<Text> {
  List.filled_by(8, beat => narration(Stitch { depth }, beat))
}

test "slow motion narrates a stitch that locks" {
  expect story_of(50) == [
    "The needle carries the upper thread down through the cloth.",
    "As the needle starts to rise, the thread bulges into a small loop.",
    "The hook takes the loop right round the bobbin. That’s a lot of upper thread to have under the cloth.",
    "The hook takes the loop right round the bobbin. That’s a lot of upper thread to have under the cloth.",
    "The hook takes the loop right round the bobbin. That’s a lot of upper thread to have under the cloth.",
    "The loop slips off the hook. Now it has to be drawn back up from above.",
    "The loop slips off the hook. Now it has to be drawn back up from above.",
    "The threads lock 50% of the way down, out of sight.",
  ]
}

test "slow motion never has the hook take a loop that it missed" {
  story = story_of(none)
  expect story[1..3].all(words => words == "The hook comes round for a loop of thread, and misses.")
  expect story[3..].all(words => words == "The thread comes straight back out. {reading_at(none)}")
}
