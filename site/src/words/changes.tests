import ../rules/fabric { Fabric }
import ../rules/helpers { Setup }
import ../rules/needle { Needle, NeedleKind }
import ../rules/session { Session }
import ../rules/threading { Guide, OpenGuide }

// What the notebook says of these steps, when they're tried on a machine that was in order.
fn noted(steps: [Step]) -> Text {
  var work = Session(Machine.ready(:cotton, :universal, 4))
  for step in steps { _ = work.adjust(step) }
  expect work.sew()
  summary(work.as_found, work.trials[1])
}

fn rethreading_from(first: Guide) -> List<Step> {
  [Step.pull_out_of(first)] + Guide.all[Int(first)..].map(guide => Step.lead(guide))
}

test "the notebook says how far back the thread was taken, and where the foot was" {
  expect noted(rethreading_from(:top_guide)) == "Threaded with the foot down"
  expect noted([Step.move_foot(:raised)] + rethreading_from(:discs))
    == "Foot raised · Threaded with the foot up"
  expect noted(rethreading_from(:take_up)) == "Rethreaded from the take-up lever"
}

test "the notebook lists the other changes in the order that they were made" {
  expect noted([
    :fit_needle(:fine), :fit_needle(:jeans), :turn_needle, :lead(:eye), :take_scrap(:denim),
  ]) == "New Jeans 100 · Turned the needle · Threaded the eye · Changed to denim"
  expect noted([:slip(:take_up), :blunt_needle, :thread_bobbin(:loose)])
    == "Thread out of the take-up lever · Blunted the needle · Bobbin thread loose"
  expect noted([:set_length(2), :choose_pattern(:zigzag), :set_length(6)])
    == "Changed to zigzag · Length 2.5 → 3"
}

test "a step that was refused isn't noted, and nor is a setting that was put back" {
  expect noted([
    :lead(:discs), :turn_dial(9), :turn_dial(4), :take_scrap(:voile), :take_scrap(:cotton),
  ]) == "Nothing"
  expect noted([
    :choose_pattern(:zigzag), :set_length(8), :choose_pattern(:straight), :set_length(5),
  ]) == "Nothing"
}

test "a needle that was turned and turned back isn't noted as turned once" {
  expect noted([:turn_needle, :turn_needle, :lead(:eye)])
    == "Turned the needle · Turned the needle · Threaded the eye"
}

test "a blunt needle that was replaced isn't noted as a new needle that was blunted" {
  expect noted([:fit_needle(:fine), :blunt_needle, :fit_needle(:fine), :lead(:eye)])
    == "Blunted the needle · New Fine 70 · Threaded the eye"
}

test "rethreading that stops short of the take-up lever isn't noted like rethreading that mends it" {
  expect noted(rethreading_from(:bar_guide)) == "Rethreaded from the needle guide"
}

// Changes a setup as a reader would take the note to mean, going by its words alone.
fn read_note(words: Str, edit setup: Setup) {
  match words {
    "Threaded with the foot up" => setup.foot_for_threading = :raised
    "Threaded with the foot down" => setup.foot_for_threading = :lowered
    "Foot raised" => setup.foot = :raised
    "Foot lowered" => setup.foot = :lowered
    "Turned the needle" => setup.needle.is_backward = not setup.needle.is_backward
    "Blunted the needle" => setup.needle.is_blunt = true
    "Bobbin thread loose" => setup.bobbin = :loose
    "Rethreaded the bobbin" => setup.bobbin = :under_spring
    "Changed to straight" => setup.pattern = :straight
    "Changed to zigzag" => setup.pattern = :zigzag
    else => {}
  }

  if setup.slipped is some(open) and says_rethreaded(words, open.guide) { setup.slipped = none }
  for open in OpenGuide.all {
    if words == "Thread out of {open.guide.noun}" { setup.slipped = open }
  }

  for kind in NeedleKind.all {
    if words == "New {kind.label}" { setup.needle = Needle { kind } }
  }

  for cloth in Fabric.all {
    if words == "Changed to {cloth.name}" { setup.fabric = cloth }
  }

  for dial in 0..=9 {
    if words == "Dial {setup.dial} → {dial}" { setup.dial = dial }
  }

  for halves in 2..=8 {
    if words == "Length {F64(setup.length) / 2.0} → {F64(halves) / 2.0}" { setup.length = halves }
  }
}

fn says_rethreaded(words: Str, guide: Guide) -> Bool {
  words.starts_with("Threaded with the foot")
    or Guide.all[..Int(guide) + 1].any(first => words == "Rethreaded from {first.noun}")
}

test "doing just what the notebook says was changed gives the machine that sewed the seam" (
  setup: Setup,
  steps: List<Step>,
) {
  var work = Session(setup.machine())
  for step in steps + Guide.all.map(guide => Step.lead(guide)) { _ = work.adjust(step) }
  expect work.sew()

  var as_read = copy setup
  for words in summary(work.as_found, work.trials[1]).split_text(" · ") {
    read_note(words, edit as_read)
  }

  expect as_read.machine() == work.machine
}
