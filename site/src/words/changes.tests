import ../rules/session { Session }
import ../rules/threading { Guide }

// What the notebook says of these steps, when they're tried on a machine that was in order.
fn noted(steps: [Step]) -> Text {
  var work = Session(Machine.ready(:cotton, :universal, 4))
  for step in steps { _ = work.adjust(step) }
  expect work.sew()
  summary(work.as_found, work.trials[1])
}

fn rethreading_from(first: Guide) -> List<Step> {
  [Step.pull_out_of(first)] + Guide.all[Int(first)..].map(guide => Step.lead(guide))
}

test "the notebook says how far back the thread was taken, and where the foot was" {
  expect noted(rethreading_from(:top_guide)) == "Threaded with the foot down"
  expect noted([Step.move_foot(:raised)] + rethreading_from(:discs))
    == "Foot raised · Threaded with the foot up"
  expect noted(rethreading_from(:take_up)) == "Rethreaded below the discs"
}

test "the notebook lists the other changes in the order that they were made" {
  expect noted([
    :fit_needle(:fine), :fit_needle(:jeans), :turn_needle, :lead(:eye), :take_scrap(:denim),
  ]) == "New Jeans 100 · Turned the needle · Threaded the eye · Changed to denim"
  expect noted([:slip(:take_up), :blunt_needle, :thread_bobbin(:loose)])
    == "Thread out of the take-up lever · Blunted the needle · Bobbin thread loose"
}

test "a step that was refused isn't noted, and nor is a setting that was put back" {
  expect noted([
    :lead(:discs), :turn_dial(9), :turn_dial(4), :take_scrap(:voile), :take_scrap(:cotton),
  ]) == "Nothing"
}

test "a needle that was turned and turned back isn't noted as turned once" {
  expect noted([:turn_needle, :turn_needle, :lead(:eye)])
    == "Turned the needle · Turned the needle · Threaded the eye"
}

test "a blunt needle that was replaced isn't noted as a new needle that was blunted" {
  expect noted([:fit_needle(:fine), :blunt_needle, :fit_needle(:fine), :lead(:eye)])
    == "Blunted the needle · New Fine 70 · Threaded the eye"
}

test "rethreading that stops short of the take-up lever isn't noted like rethreading that mends it" {
  expect noted(rethreading_from(:bar_guide)) != noted(rethreading_from(:take_up))
}
