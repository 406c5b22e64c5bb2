import ./fault { faults_of }
import ./threading { Guide }

type Move = adjust(Step) | rethread | sew | pull | answer(Answer)

test "any work reads back as it was" (chosen: Job, seed: u64, moves: List<Move>) {
  var work = Work(chosen, seed)
  for move in moves {
    match move {
      :adjust(step) => _ = work.adjust(step)
      :rethread => for guide in Guide.all { _ = work.adjust(:lead(guide)) }
      :sew => _ = work.sew()
      :pull => if not work.session.trials.is_empty() { _ = work.pull(work.session.trials.size / 2) }
      :answer(answer) => if not work.session.trials.is_empty() {
        work.give_answer(work.session.trials.size - 1, answer)
      }
    }
  }

  expect Work.from_saved_text(chosen, work.saved_text()) == work
}

fn nest_after(seam_steps: Str, untested_steps: Str) -> Work? {
  seams = `[{"steps":[],"answer":{"blamed":"bobbin"}},{"steps":[SEWN],"answer":"pending"}]`
  text = `{"seed":0,"history":{"seams":SEAMS,"untested_steps":[UNTESTED]}}`
  Work.from_saved_text(
    :nest,
    text.replace("SEAMS", seams).replace("SEWN", seam_steps).replace("UNTESTED", untested_steps),
  )
}

test "saved steps are taken by the rules, so closed discs stay empty" {
  work = nest_after(`{"turn_dial":9}`, `{"pull_out_of":"discs"},{"lead":"discs"}`)
    else panic("it wasn't read")
  expect work.session.trials.map(trial => (trial.seam.machine.dial, trial.answer))
    == [(4, :blamed(:bobbin)), (9, :pending)]
  expect faults_of(work.session.machine) == [:missed_discs, :unthreaded, :tension_high]
}

test "work that the rules couldn't have produced isn't read" {
  expect nest_after(`{"turn_dial":10}`, "") is none
  expect nest_after(each(`{"set_length":1}`, `{"set_length":9}`, `{"set_length":2.5}`), "") is none
  expect nest_after(`{"take_scrap":"silk"}`, "") is none
  expect nest_after(`{"pull_out_of":"eye"}`, "") is none
  expect nest_after(`{"lead":"discs"}`, "") is none
  expect nest_after("", `{"pull_out_of":"discs"},{"lead":"take_up"}`) is none
  expect Work.from_saved_text(:nest, each("", "null", `{}`, `{"seed":0,"history":{"seams":[`))
    is none
}

// Only the seed is saved, so a change to how mysteries are drawn would swap those that people have.
test "a seed goes on giving the same mystery" {
  machines =
    [u64(1), 20, 999_999, 1_000_000, 1_499_999].map(seed => Work(:mystery, seed).session.machine)
  expect machines.map(it => (it.fabric, faults_of(it))) == [
    (:tweed, [:needle_blunt, :tension_low]),
    (:tweed, [:missed_discs, :tension_high]),
    (:jersey, [:missed_discs, :off_take_up, :needle_blunt, :needs_zigzag]),
    (:denim, [:missed_discs, :off_take_up, :foot_raised, :stitch_too_short]),
    (:cotton, [:loose_bobbin, :needle_blunt, :stitch_too_short]),
  ]
  expect machines.map(it => it.length) == [5, 5, 5, 2, 2]
}
