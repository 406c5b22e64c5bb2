import ./job { machine_for }

fn after(card: Card, machine: Machine, step: Step) -> Card {
  next = machine.after([step])
  card.after_step(next, hint_for(machine, machine.fabric), hint_for(next, machine.fabric))
}

fn mending(cause: Fault, machine: Machine) -> Card { :mending(Repair(cause, machine)) }

test "asking for a hint gives its nudge first, even in place of a cause's card" {
  for card in [Card.closed, mending(:tension_high, machine_for(:curtain))] {
    expect card.after_asking_for_hint() == :nudge
  }

  for card in [Card.nudge, :instruction] { expect card.after_asking_for_hint() == :instruction }
}

test "another fault that comes first closes a hint, and not a cause's card" {
  curtain = machine_for(:curtain)
  expect after(:instruction, curtain, :thread_bobbin(:loose)) == :closed
  expect after(mending(:tension_high, curtain), curtain, :thread_bobbin(:loose)) is :mending(_)
}

test "another scrap closes a cause's card, and not a hint that's still about the same fault" {
  nest = machine_for(:nest)
  expect after(mending(:missed_discs, nest), nest, :take_scrap(:denim)) == :closed
  expect after(:nudge, nest, :take_scrap(:denim)) == :nudge
}

test "a hint that nothing is wrong follows a raised foot, and closes for a wrong tension" {
  ready = machine_for(:free_play)
  expect after(:nudge, ready, :turn_dial(5)) == :nudge
  expect after(:nudge, ready, :move_foot(:raised)) == :nudge
  expect after(:nudge, ready, :turn_dial(9)) == :closed
}
