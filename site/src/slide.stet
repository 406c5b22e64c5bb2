// The slide that's under way on the tension's or the length's slider.
//
// The machine takes a slide as one step, when she lets go. A setting that she only passes might
// suit the fabric, and taking that would close the hint card.
import ./bench
import ./rules/machine { Step }

// What the machine would take if she let go now.
var step: Step? = none

// The machine as the slide would leave it. A view reads this only to show where a slider's thumb
// is: in its title, on the picture's dial, and on a mat that has no seam. Whatever judges, words or
// changes the machine reads `bench.machine`, which waits for her to let go.
pub live preview = if @step is some(step) { bench.machine.after([step]) } else { bench.machine }

pub fn move_to(reached: Step) { @step = reached }

// A slide that ends where it began is no step at all, so it doesn't end Undo.
pub fn finish() {
  reached = @step.take() else return
  if bench.machine.after([reached]) != bench.machine { bench.adjust(reached) }
}

pub fn cancel() { @step = none }
