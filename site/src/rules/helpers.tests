import ./fabric { Fabric }
import ./fault { Fault }
import ./machine { Bobbin, Dial, Machine }
import ./needle { Needle }
import ./setting { Length, Pattern }
import ./threading { Foot, OpenGuide }

// Each machine that can sew is described by one of these, so a test can have them generated.
pub data Setup {
  fabric: Fabric,
  needle: Needle,
  dial: Dial,
  foot_for_threading: Foot = :raised,
  slipped: OpenGuide? = none,
  bobbin: Bobbin = :under_spring,
  foot: Foot = :lowered,
  pattern: Pattern = :straight,
  length: Length = 5,
}

pub fn Setup.machine(self) -> Machine {
  var machine = Machine.ready(@fabric, @needle.kind, @dial)
  if @needle.is_blunt { _ = machine.apply(:blunt_needle) }
  if @needle.is_backward { _ = machine.apply(:turn_needle) }
  machine = machine.rethreaded(@foot_for_threading)
  if @slipped is some(open) { _ = machine.apply(:slip(open)) }
  machine.after([
    :thread_bobbin(@bobbin),
    :move_foot(@foot),
    :choose_pattern(@pattern),
    :set_length(@length),
  ])
}

// A machine that has come by this fault as it would in use. It has no other, except that one with
// no needle isn't threaded either.
pub fn machine_with(wanted: Fault) -> Machine {
  good = Machine.ready(:cotton, :universal, 4)
  match wanted {
    :missed_discs => good.rethreaded(:lowered)
    :off_take_up => good.after([:slip(:take_up)])
    :off_bar_guide => good.after([:slip(:bar_guide)])
    :no_needle => Machine.bare(:cotton).after([:turn_dial(4)])
    :unthreaded => good.after([:pull_out_of(:eye)])
    :loose_bobbin => good.after([:thread_bobbin(:loose)])
    :foot_raised => good.after([:move_foot(:raised)])
    :needle_backward => good.after([:turn_needle, :lead(:eye)])
    :needle_too_fine => Machine.ready(:denim, :universal, 6)
    :needle_too_thick => Machine.ready(:voile, :universal, 2)
    :needs_ballpoint => Machine.ready(:jersey, :universal, 3).after([:choose_pattern(:zigzag)])
    :needle_blunt => good.after([:blunt_needle])
    :needs_zigzag => Machine.ready(:jersey, :ballpoint, 3)
    :needs_straight => good.after([:choose_pattern(:zigzag)])
    :stitch_too_long => Machine.ready(:voile, :fine, 2).after([:set_length(6)])
    :stitch_too_short => Machine.ready(:denim, :jeans, 6).after([:set_length(4)])
    :tension_low => good.after([:turn_dial(2)])
    :tension_high => good.after([:turn_dial(6)])
  }
}
