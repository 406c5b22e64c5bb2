// What can be read from a seam, in words.
import ../rules/seam { Seam }
import ../rules/stitch { Flaw, Stitch }

pub fn tally(flaw: Flaw, count: Int) -> Text { count.with_noun(flaw.one, flaw.many) }

pub fn symptoms(seam: Seam) -> Text {
  shown = Flaw.all.filter(flaw => seam.count(flaw) > 0)
  if shown.is_empty() { return "No flaws" }
  shown.map(flaw => tally(flaw, seam.count(flaw))).join(", ")
}

pub fn reading(stitch: Stitch) -> Text {
  lock_reading(stitch) + if stitch.shows(:pucker) { " The cloth is puckered." } else { "" }
}

fn lock_reading(stitch: Stitch) -> Text {
  depth = stitch.depth else return "The needle made a hole, but the threads never locked."
  if stitch.shows(:loop_below) { return "The upper thread hangs in a loop below the cloth." }
  if stitch.shows(:loop_above) { return "The bobbin thread stands in a loop above the cloth." }
  if stitch.shows(:knot_below) { return "The threads lock at the underside, where it shows." }
  if stitch.shows(:knot_above) { return "The threads lock at the top, where it shows." }
  "The threads lock {depth}% of the way down, out of sight."
}

expect reading(Stitch { depth: 47, pucker: 1 })
  == "The threads lock 47% of the way down, out of sight. The cloth is puckered."
