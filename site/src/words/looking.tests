import ../rules/helpers { machine_with }

test "the discs are described as they are" {
  expect discs(machine_with(:foot_raised)) == "The discs are apart, with the thread between them."
  expect discs(machine_with(:missed_discs))
    == "The discs are closed, with the thread lying outside them."
  expect discs(Machine.bare(:cotton).after([:lead(:top_guide)]))
    == "The discs are closed, and empty."
}

test "the needle is described as it is" {
  expect needle(machine_with(:no_needle)) == "There’s no needle."
  expect needle(machine_with(:needle_blunt))
    == "A blunt Universal 80, with its flat side to the back."
  expect needle(machine_with(:needle_backward))
    == "A new Universal 80, with its flat side to the front."
}

test "the bobbin looks innocent when it is" {
  expect bobbin(machine_with(:missed_discs)) == "The bobbin thread runs under its spring."
  expect bobbin(machine_with(:loose_bobbin)) == "The bobbin thread is running free of its spring."
}

test "the thread's description leaves out a guide that it has jumped out of" {
  expect upper_thread(machine_with(:no_needle)) == "The thread is on its spool."
  expect upper_thread(machine_with(:off_take_up))
    == "The thread passes the top guide, the tension discs, the check spring, the needle guide, the needle’s eye."
}

test "a needle's label gives its size, and its tip names the cloth that it suits" {
  expect NeedleKind.all.all(kind => kind.label.ends_with(" {kind.size}"))
  expect about_needle(Fabric.voile.best_needle()).ends_with("for light cloth")
  expect about_needle(Fabric.jersey.best_needle()).ends_with("for knits")
  expect about_needle(Fabric.cotton.best_needle()).ends_with("for woven cloth")
  expect about_needle(Fabric.denim.best_needle()).ends_with("for heavy cloth")
  expect Fabric.all.filter(cloth => about_fabric(cloth).contains("knit")) == [:jersey]
  expect Fabric.all.filter(cloth => about_fabric(cloth).contains("Heavy")) == [:denim]
}
