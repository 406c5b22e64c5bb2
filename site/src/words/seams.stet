// What can be read from a seam, in words.
import ../rules/seam { Seam }
import ../rules/stitch { Flaw, Stitch }

pub fn tally(flaw: Flaw, count: Int) -> Text { count.with_noun(flaw.one, flaw.many) }

pub fn symptoms(seam: Seam) -> Text {
  shown = Flaw.all.filter(flaw => seam.count(flaw) > 0)
  if shown.is_empty() { return "No flaws" }
  shown.map(flaw => tally(flaw, seam.count(flaw))).join(", ")
}

pub fn reading(stitch: Stitch) -> Text {
  lock_reading(stitch) + if stitch.shows(:pucker) { " The cloth is puckered." } else { "" }
}

fn lock_reading(stitch: Stitch) -> Text {
  depth = stitch.depth else return "The needle made a hole, but the threads never locked."
  if stitch.shows(:loop_below) { return "The upper thread hangs in a loop below the cloth." }
  if stitch.shows(:loop_above) { return "The bobbin thread stands in a loop above the cloth." }
  if stitch.shows(:knot_below) { return "The threads lock at the underside, where it shows." }
  if stitch.shows(:knot_above) { return "The threads lock at the top, where it shows." }
  "The threads lock {depth}% of the way down, out of sight."
}

expect reading(Stitch { depth: 47, pucker: 1 })
  == "The threads lock 47% of the way down, out of sight. The cloth is puckered."

// Narrates the making of a stitch, at one of the beats of pictures/poses.
pub fn narration(stitch: Stitch, beat: Int) -> Text {
  match beat {
    0 => "The needle carries the upper thread down through the cloth."
    1 | 2 if stitch.shows(:skipped) => "The hook comes round for a loop of thread, and misses."
    _ if stitch.shows(:skipped) => "The thread comes straight back out. {lock_reading(stitch)}"
    1 => "As the needle starts to rise, the thread bulges into a small loop."
    2..=4 => "The hook takes the loop right round the bobbin. That’s a lot of upper thread to have under the cloth."
    5 | 6 => "The loop slips off the hook. Now it has to be drawn back up from above."
    else => lock_reading(stitch)
  }
}
