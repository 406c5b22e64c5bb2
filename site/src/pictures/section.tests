import ../rules/helpers { Setup }
import ../rules/machine { Machine }
import ../rules/needle { NeedleKind }
import ../rules/seam { Seam }
import ./helpers as drawings { DrawnSection }

fn expect_true_section(machine: Machine) {
  (fabric, stitches) = (machine.fabric, Seam { machine }.stitches())
  half = drawn_thickness(fabric) / 2.0
  drawn = DrawnSection {
    top_layer: layer(stitches, -half, 0.0),
    bottom_layer: layer(stitches, 0.0, half),
    upper: thread_path(:upper, fabric, stitches),
    lower: thread_path(:lower, fabric, stitches),
  }

  drawn.expect_to_show(stitches)
}

test "the threads are drawn meeting at the lock, in each fabric at each tension" {
  fabric = each(Fabric.all)
  expect_true_section(Machine.ready(fabric, fabric.best_needle(), each(0..10)))
}

test "the cross section is true to voile that a long stitch puckers, whatever else does" {
  expect_true_section(
    Machine.ready(:voile, each(NeedleKind.fine, NeedleKind.jeans), each(0..10))
      .after([:set_length(8)])
  )
}

test "the cross section is true to any seam" (setup: Setup) { expect_true_section(setup.machine()) }

expect Fabric.all.sorted_by(fabric => drawn_thickness(fabric).to_int_clamped())
  == [:voile, :cotton, :jersey, :denim, :tweed]
