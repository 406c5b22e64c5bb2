// Reads the mat as a learner would, by where things are on the screen: under which caption, and
// over which stitch's number.
import test_tabs { BoundingBox, BrowserTab, css, open_tab }
import ../helpers/actions { click_each, pull, set_up, sew }
import ../helpers/opening { open_phone }
import ../rules/helpers as machines { Setup }
import ../rules/job { Job, machine_for }
import ../rules/needle { Needle }
import ../rules/seam { Seam }
import ../rules/stitch { Flaw }
import ../words/stories
import ./geometry { Point }
import ./helpers as drawings { DrawnSection, points_on }

with test_tabs

// The captions from top to bottom, and the stitches' numbers from left to right.
data Landmarks { captions: List<BoundingBox>, numbers: List<BoundingBox> }

const captions: List<Text> = ["top", "cross section", "underside"]

fn boxes(tab: BrowserTab, selector: Str) -> List<BoundingBox> {
  target = css(".mat {selector}")
  if tab.count(target) == 0 { [] } else { tab.bounding_boxes(target) }
}

fn middle(box: BoundingBox) -> Point { Point(box.x + box.width / 2.0, box.y + box.height / 2.0) }

fn landmarks(tab: BrowserTab) -> Landmarks {
  expect tab.texts(css(".mat .caption")).map(text => text.lower_ascii()) == captions
  expect tab.texts(css(".mat .column > text")) == List.filled_by(14, i => "{i + 1}")
  Landmarks { captions: boxes(tab, ".caption"), numbers: boxes(tab, ".column > text") }
}

fn Landmarks.caption_over(self, box: BoundingBox) -> Text {
  captions[@captions.count(caption => caption.y < middle(box).y) - 1]
}

// The start of the seam, before the first stitch, is 0.
fn Landmarks.number_at(self, x: F64) -> Int {
  (first, second) = (middle(@numbers[0]).x, middle(@numbers[1]).x)
  1 + ((x - first) / (second - first)).round().to_int_clamped()
}

fn Landmarks.places_of(self, found: [BoundingBox]) -> List<Text> {
  found.map(box => "{@caption_over(box)} {@number_at(middle(box).x)}")
}

fn Landmarks.stretches_of(self, found: [BoundingBox]) -> List<Text> {
  found.map(box => "{@caption_over(box)} {@number_at(box.x)} to {@number_at(box.x + box.width)}")
}

fn numbers_where(seam: Seam, wanted: fn(Stitch) -> Bool) -> List<Int> {
  stitches = seam.stitches()
  List.filled_by(14, i => i + 1).filter(number => wanted(stitches[number - 1]))
}

fn flawed(seam: Seam, flaw: Flaw, caption: Str) -> List<Text> {
  numbers_where(seam, stitch => stitch.shows(flaw)).map(number => "{caption} {number}")
}

fn expect_true_faces(tab: BrowserTab, mat: Landmarks, seam: Seam) {
  // A loop or a knot is made of the thread from the other side.
  expect mat.places_of(boxes(tab, ".loop .thread-upper")) == flawed(seam, :loop_below, "underside")
  expect mat.places_of(boxes(tab, ".knot .thread-upper")) == flawed(seam, :knot_below, "underside")
  expect mat.places_of(boxes(tab, ".loop .thread-lower")) == flawed(seam, :loop_above, "top")
  expect mat.places_of(boxes(tab, ".knot .thread-lower")) == flawed(seam, :knot_above, "top")
  for (selector, flaw) in [(".fold", Flaw.pucker), (".skipped", Flaw.skipped)] {
    expect mat.places_of(boxes(tab, selector))
      == flawed(seam, flaw, "top") + flawed(seam, flaw, "underside")
  }

  // Each is big enough to see, and a loop can be told from a knot.
  pitch = middle(mat.numbers[1]).x - middle(mat.numbers[0]).x
  expect boxes(tab, ".knot").all(box => 0.2 < box.height / pitch < 0.3)
  expect boxes(tab, ".loop").all(box => 0.3 < max(box.width, box.height) / pitch < 1.5)
  expect boxes(tab, ".fold").all(box => box.height > pitch)

  // Each face's own thread runs from each lock to the next.
  ends = [0] + numbers_where(seam, stitch => stitch.depth is not none)
  for (strand, caption) in [("upper", "top"), ("lower", "underside")] {
    expect mat.stretches_of(boxes(tab, ".spans .thread-{strand}"))
      == List.filled_by(ends.size - 1, i => "{caption} {ends[i]} to {ends[i + 1]}")
  }
}

fn section_path(tab: BrowserTab, part: Str) -> Text {
  tab.attribute(css(".mat .section > {part} > :first-child"), "d") else panic("it has no path")
}

fn expect_true_section(tab: BrowserTab, mat: Landmarks, seam: Seam) {
  expect mat.places_of(boxes(tab, ".lock .thread-upper"))
    == numbers_where(seam, stitch => stitch.depth is not none)
      .map(number => "cross section {number}")
  drawn = DrawnSection {
    top_layer: section_path(tab, ".cloth:nth-child(1)"),
    bottom_layer: section_path(tab, ".cloth:nth-child(2)"),
    upper: section_path(tab, ".thread-upper"),
    lower: section_path(tab, ".thread-lower"),
  }

  drawn.expect_to_show(seam.stitches())
}

// Which way each piece of a face's own thread slopes, going by its two ends.
fn slopes(tab: BrowserTab, face: Str) -> List<Text> {
  List.filled_by(tab.count(css(".face-{face} .spans > *")), i => {
    path = tab.attribute(css(".face-{face} .spans > :nth-child({i + 1}) > :first-child"), "d")
    points = points_on(path else panic("it has no path"))
    drop = points[points.size - 1].y - points[0].y
    if drop > 8.0 { "down" } else if drop < -8.0 { "up" } else { "level" }
  })
}

// A zigzag starts in the middle, and has its odd stitches on one side and its even on the other.
fn expect_true_pattern(tab: BrowserTab, seam: Seam) {
  sides = [0] + numbers_where(seam, stitch => stitch.depth is not none).map(n => 1 - 2 * (n % 2))
  expected: List<Text> = List.filled_by(sides.size - 1, i => {
    drop = if seam.machine.pattern == :zigzag { sides[i + 1] - sides[i] } else { 0 }
    if drop > 0 { "down" } else if drop < 0 { "up" } else { "level" }
  })

  expect slopes(tab, "top") == expected and slopes(tab, "underside") == expected
}

// Each hole is over its own number on both faces, and the rule reads as many lengths as it's along.
fn expect_true_length(tab: BrowserTab, mat: Landmarks, seam: Seam) {
  figures = tab.texts(css(".mat .rule .figure"))
  expect figures == List.filled_by(figures.size, i => "{5 * i}")
  ticks = boxes(tab, ".rule .whole").map(box => middle(box).x)
  for i, figure in boxes(tab, ".rule .figure") {
    expect middle(figure).x.is_near(ticks[5 * i], 0.5)
  }

  millimeter = (ticks[10] - ticks[0]) / 10.0
  for face in ["top", "underside"] {
    holes = boxes(tab, ".face-{face} .hole").map(box => middle(box).x)
    expect holes.size == 14
    for position, x in holes {
      expect x.is_near(middle(mat.numbers[position]).x, 0.5)
      expect ((x - ticks[0]) / millimeter).is_near(F64(position * seam.machine.length) / 2.0, 0.05)
    }
  }
}

fn expect_true_mat(tab: BrowserTab, seam: Seam) {
  mat = landmarks(tab)
  expect boxes(tab, ".cloth-{seam.machine.fabric.name}").map(box => mat.caption_over(box))
    == ["top", "cross section", "cross section", "underside"]
  expect_true_faces(tab, mat, seam)
  expect_true_section(tab, mat, seam)
  expect_true_pattern(tab, seam)
  expect_true_length(tab, mat, seam)
}

test "the seam that comes with each job is drawn as it was sewn" {
  set_time_limit(120s)
  tab = open_tab("/")
  for job in [Job.nest, :curtain, :t_shirt, :jeans, :jam, :coat, :attic, :cushion, :free_play] {
    tab.click(stories.title(job))
    expect_true_mat(tab, Seam { machine: machine_for(job) })
  }
}

// No job has knots underneath, or a pucker on a stitch that skips or loops.
const mixtures: List<Setup> = [
  Setup { fabric: :denim, needle: Needle { kind: :jeans, is_blunt: true }, dial: 3 },
  Setup { fabric: :jersey, needle: Needle { kind: :jeans }, dial: 6, slipped: :bar_guide },
  Setup { fabric: :voile, needle: Needle { kind: :ballpoint }, dial: 2, bobbin: :loose },
  Setup { fabric: :cotton, needle: Needle { kind: :jeans }, dial: 9, foot_for_threading: :lowered },
  Setup {
    fabric: :tweed,
    needle: Needle { kind: :fine, is_backward: true },
    dial: 5,
    foot: :raised,
  },
]

test "a mixture of flaws is drawn as it was sewn" {
  (tab, setup) = (open_tab("/"), each(mixtures))
  set_up(tab, setup)
  sew(tab)
  expect_true_mat(tab, Seam { machine: setup.machine() })
}

test "zigzag and the length are drawn as they were sewn, and the views line up on a phone too" {
  set_time_limit(120s)
  (tab, screen) = (open_phone(), each((390, 800), (1280, 800)))
  tab.resize(screen.0, screen.1)
  for setup in [
    Setup { fabric: :jersey, needle: Needle { kind: :ballpoint }, dial: 3, pattern: :zigzag },
    Setup { ..mixtures[0], pattern: :zigzag, length: 2 },
    Setup { ..mixtures[2], pattern: :zigzag, length: 7 },
    Setup { ..mixtures[3], length: 8 },
  ] {
    set_up(tab, setup)
    sew(tab)

    // The mat goes by the machine that sewed the seam.
    tab.click(if setup.pattern == :zigzag { "Straight" } else { "Zigzag" })
    tab.type("Stitch length", "2")
    expect_true_mat(tab, Seam { machine: setup.machine() })
    expect tab.texts(css(".mat .setting"))
      == ["{setup.pattern.label}, {F64(setup.length) / 2.0} mm"]
    tab.click("Start over")
  }
}

// Where a thread that should be in one piece is drawn in two.
fn breaks_in(tab: BrowserTab, threads: Str) -> Int {
  tab.count(css(".mat {threads} > .thread-core[d*=' M ']"))
}

// All that's drawn of a pull: where the layers part, where the cloth is torn, what's drawn out and
// what has snapped.
fn damage_shown(tab: BrowserTab) -> List<Text> {
  mat = landmarks(tab)
  var shown = tab.texts(css(".mat .pulled"))
  for (name, selector) in [("parted", ".parting"), ("torn", ":not(.section) > .tear")] {
    shown.append(mat.stretches_of(boxes(tab, selector)).map(stretch => "{name} {stretch}"))
  }

  if tab.count(css(".section .tear")) > 0 { shown.push("torn cross section") }
  for strand in ["upper", "lower"] {
    shown.append(
      boxes(tab, ".drawn-out .thread-{strand}")
        .map(box => "{strand} out of {mat.caption_over(box)}")
    )
    for part in ["face-top", "section", "face-underside"] {
      if breaks_in(tab, ".{part} .thread-{strand}") > 0 { shown.push("{strand} snapped in {part}") }
    }
  }

  shown
}

fn parted_in_each_view(stretches: [Text]) -> List<Text> {
  captions.flat_map(caption => stretches.map(stretch => "parted {caption} {stretch}"))
}

const good_cotton = Setup { fabric: :cotton, needle: Needle { kind: :universal }, dial: 4 }

const pulls: List<(Setup, List<Text>)> = [
  (good_cotton, ["It holds"]),
  (
    Setup { ..good_cotton, foot: :raised },
    ["The thread pulls out"]
      + parted_in_each_view(["7 to 15"])
      + ["upper out of top", "upper out of cross section"],
  ),
  (
    Setup { ..good_cotton, bobbin: :loose, pattern: :zigzag },
    ["The thread pulls out"]
      + parted_in_each_view(["7 to 15"])
      + ["lower out of cross section", "lower out of underside"],
  ),
  (
    Setup { ..good_cotton, fabric: :jersey },
    ["It gapes"] + parted_in_each_view(["2 to 4", "6 to 9", "12 to 14"]),
  ),
  (
    Setup { ..good_cotton, fabric: :jersey, needle: Needle { kind: :ballpoint } },
    [
      "The thread snaps",
      "upper snapped in face-top",
      "upper snapped in section",
      "lower snapped in section",
      "lower snapped in face-underside",
    ],
  ),
  (
    Setup { ..good_cotton, fabric: :voile, length: 6 },
    ["It grins open"] + parted_in_each_view(List.filled_by(13, i => "{i + 1} to {i + 2}")),
  ),
  (
    Setup { ..good_cotton, length: 3 },
    ["The cloth tears", "torn top 3 to 12", "torn underside 3 to 12", "torn cross section"],
  ),
]

test "the mat shows what a pull did, only after it, and every stitch is still as it was sewn" {
  set_time_limit(120s)
  (tab, (setup, expected)) = (open_phone(), each(pulls))
  set_up(tab, setup)
  sew(tab)
  expect damage_shown(tab) == []
  tab.click("Pull the seam")
  expect damage_shown(tab) == expected
  expect_true_mat(tab, Seam { machine: setup.machine() })
}

test "a seam that snapped is still drawn straight and snapped once a zigzag has held" {
  set_time_limit(120s)
  tab = open_tab("/")
  click_each(tab, ["T-shirt", "Ballpoint 80", "Needle’s eye"])
  sew(tab)
  expect pull(tab) == "The thread snaps"
  snapped = damage_shown(tab)
  tab.click("Zigzag")
  sew(tab)
  expect damage_shown(tab) == [] and pull(tab) == "It holds"
  tab.click("Seam 2")
  expect damage_shown(tab) == snapped and snapped.has("upper snapped in face-top")
  expect slopes(tab, "top") == List<Text>.filled(14, "level")
}

test "a thread lies straight between good stitches, and bows out over a skipped one" {
  tab = open_tab("/")
  tab.click("T-shirt")
  bowed = boxes(tab, ".spans .thread-upper").filter(box => box.height > 5.0)
  expect landmarks(tab).stretches_of(bowed) == ["top 2 to 4", "top 6 to 9", "top 12 to 14"]
}

test "easing the tension makes the folds smaller" {
  tab = open_tab("/")
  tab.click("Curtain")
  tight = boxes(tab, ".fold-lit")[0]
  tab.type("Upper tension", "4")
  sew(tab)
  expect boxes(tab, ".fold-lit")[0].width < tight.width
}

test "the legend puts each thread's name beside that thread" {
  tab = open_tab("/")
  for (strand, name) in [("upper", "upper thread"), ("lower", "bobbin thread")] {
    sample = tab.bounding_box(css(".mat > .thread-{strand}"))
    gap = tab.bounding_box(css(".mat > text", text: name)).x - (sample.x + sample.width)
    expect 0.0 < gap < sample.width
  }
}
