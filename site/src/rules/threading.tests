fn threaded(foot: Foot) -> Threading {
  var threading = Threading()
  for guide in Guide.all { _ = threading.lead(guide, foot) }
  threading
}

expect Guide.all.size == guide_count

// The claims are about the order of this list, whatever that is.
expect Guide.all == [:top_guide, :discs, :check_spring, :take_up, :bar_guide, :eye]

test "a guide is refused before its turn, and after it" {
  var threading = Threading()
  expect not threading.lead(:discs, :raised)
  expect threading.lead(:top_guide, :raised)
  expect not threading.lead(:top_guide, :raised)
  expect threading.next_guide() == :discs
}

test "the thread reaches the needle either way, but enters the discs only with the foot raised" {
  expect threaded(:raised).is_complete() and threaded(:raised).is_in_discs
  expect threaded(:lowered).is_complete() and not threaded(:lowered).is_in_discs
}

test "rethreading below the discs doesn't put the thread between them" {
  var threading = threaded(:lowered)
  threading.pull_out_of(:check_spring)
  for guide in Guide.all[2..] { expect threading.lead(guide, :raised) }
  expect not threading.is_in_discs
}

test "a thread that has slipped has to be pulled back before it can be put in again" {
  var threading = threaded(:raised)
  threading.slip(:take_up)
  expect not threading.is_held_by(:take_up) and not threading.lead(:take_up, :raised)
  threading.pull_out_of(:bar_guide)
  expect threading.slipped == :take_up
  threading.pull_out_of(:take_up)
  expect threading.lead(:take_up, :lowered) and threading.is_held_by(:take_up)
  expect threading.is_in_discs
}
