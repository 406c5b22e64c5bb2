fn report_of(step: Step) -> Text {
  report(step, Machine.ready(:cotton, :universal, 4).after([step]))
}

test report_of {
  :pull_out_of(:take_up)        => "You pulled the thread back out of the take-up lever. Next, thread the take-up lever."
  :slip(:bar_guide)             => "The thread has jumped out of the needle guide."
  :move_foot(:raised)           => "The foot is up, and the tension discs are apart."
  :move_foot(:lowered)          => "The foot is down, and the tension discs are closed."
  :turn_dial(7)                 => "The dial is at 7."
  :fit_needle(:jeans)           => "You fitted a new Jeans 100 needle. Next, thread the needle’s eye."
  :turn_needle                  => "You turned the needle round. Next, thread the needle’s eye."
  :blunt_needle                 => "The needle hit a pin, and lost its point."
  :thread_bobbin(:under_spring) => "You rethreaded the bobbin, under its spring."
  :thread_bobbin(:loose)        => "The bobbin thread has come out from under its spring."
  :take_scrap(:denim)           => "The next scrap is denim."
  :choose_pattern(:zigzag)      => "You chose the zigzag stitch."
  :set_length(7)                => "The stitch length is 3.5 mm."
}

expect what_is_next(Machine.bare(:cotton)) == "Next, thread the top guide."
expect what_is_next(Machine.bare(:cotton).rethreaded(:raised)) == "Next, fit a needle."
