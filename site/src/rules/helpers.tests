import ./fabric { Fabric }
import ./machine { Bobbin, Dial, Machine }
import ./needle { Needle }
import ./threading { Foot, OpenGuide }

// Each machine that can sew is described by one of these, so a test can have them generated.
pub data Setup {
  fabric: Fabric,
  needle: Needle,
  dial: Dial,
  foot_for_threading: Foot,
  slipped: OpenGuide?,
  bobbin: Bobbin,
  foot: Foot,
}

pub fn Setup.machine(self) -> Machine {
  var machine = Machine.ready(@fabric, @needle.kind, @dial)
  if @needle.is_blunt { _ = machine.apply(:blunt_needle) }
  if @needle.is_backward { _ = machine.apply(:turn_needle) }
  machine = machine.rethreaded(@foot_for_threading)
  if @slipped is some(open) { _ = machine.apply(:slip(open)) }
  machine.after([:thread_bobbin(@bobbin), :move_foot(@foot)])
}
