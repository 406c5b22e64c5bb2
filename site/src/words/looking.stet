// What someone would see by looking closely at the machine.
import ../rules/fabric { Fabric }
import ../rules/machine { Machine }
import ../rules/needle { NeedleKind }
import ../rules/threading { Guide }

pub fn discs(machine: Machine) -> Text {
  gap = if machine.foot == :raised { "apart" } else { "closed" }
  if machine.threading.is_in_discs { return "The discs are {gap}, with the thread between them." }
  if machine.threading.has_visited(:discs) {
    return "The discs are {gap}, with the thread lying outside them."
  }

  "The discs are {gap}, and empty."
}

pub fn needle(machine: Machine) -> Text {
  fitted = machine.needle else return "There’s no needle."
  point = if fitted.is_blunt { "blunt" } else { "new" }
  facing = if fitted.is_backward { "front" } else { "back" }
  "A {point} {fitted.kind.label}, with its flat side to the {facing}."
}

pub fn bobbin(machine: Machine) -> Text {
  match machine.bobbin {
    :under_spring => "The bobbin thread runs under its spring."
    :loose => "The bobbin thread is running free of its spring."
  }
}

pub fn upper_thread(machine: Machine) -> Text {
  held = Guide.all.filter(guide => machine.threading.is_held_by(guide))
  if held.is_empty() { return "The thread is on its spool." }
  "The thread passes {held.map(guide => guide.noun).join(", ")}."
}

pub table about_needle(kind: NeedleKind) -> Str {
  :fine      => "A slim, sharp needle for light cloth"
  :universal => "The everyday needle for woven cloth"
  :ballpoint => "A rounded point for knits"
  :jeans     => "A stout needle for heavy cloth"
}

pub table about_fabric(fabric: Fabric) -> Str {
  :voile  => "Sheer and limp"
  :jersey => "A soft knit that stretches"
  :cotton => "A plain weave of middling weight"
  :tweed  => "Thick and spongy"
  :denim  => "Heavy and tightly woven"
}
