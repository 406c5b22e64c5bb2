test "the eye can't be threaded until there's a needle" {
  var machine = Machine.bare(:cotton).rethreaded(:raised)
  expect machine.apply(:lead(:eye)) == :no_needle
  expect machine.apply(:turn_needle) == :no_needle
  expect machine.apply(:blunt_needle) == :no_needle
  expect not machine.can_sew()
  expect machine.after([:fit_needle(:fine), :lead(:eye)]).can_sew()
}

test "changing or turning the needle unthreads its eye, and nothing else" {
  machine =
    Machine.ready(:cotton, :universal, 4).after([each(Step.fit_needle(:fine), Step.turn_needle)])
  expect machine.threading.next_guide() == :eye and machine.threading.is_in_discs
}

test "a new needle is sharp, and goes in the right way round" {
  worn = Machine.ready(:cotton, :universal, 4).after([:blunt_needle, :turn_needle])
  expect worn.needle == Needle { kind: :universal, is_blunt: true, is_backward: true }
  expect worn.after([:fit_needle(:universal)]).needle == Needle { kind: :universal }
}

test "raising the foot afterward doesn't let the thread into the discs" {
  machine = Machine.ready(:cotton, :universal, 4).rethreaded(:lowered)
  expect not machine.after([:move_foot(:raised), :lead(:discs)]).threading.is_in_discs
}
