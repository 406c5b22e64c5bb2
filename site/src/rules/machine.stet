// The sewing machine, and all that someone can do to it.
import ./fabric { Fabric }
import ./needle { Needle, NeedleKind }
import ./setting { Length, Pattern }
import ./threading { Foot, Guide, OpenGuide, Threading }

pub const max_dial = 9

pub type Dial = Int where 0 <= it <= max_dial

// The bobbin thread gets its tension from a small spring on the bobbin's case.
pub type Bobbin = under_spring | loose

// Other files can change a machine only by `apply`, so its claims cover every handler on the page.
pub type Machine {
  pub readonly threading: Threading = Threading(),
  pub readonly foot: Foot = :lowered,
  pub readonly dial: Dial = 0,
  pub readonly needle: Needle? = none,
  pub readonly bobbin: Bobbin = :under_spring,
  pub readonly pattern: Pattern = :straight,
  pub readonly length: Length = 5,
  pub readonly fabric: Fabric,
}
  claim if @threading.is_complete() { @needle is not none }

// A machine that has no needle and no upper thread.
pub fn Machine.bare(fabric: Fabric) -> Machine {
  claim result.threading.visited == 0

  Machine { fabric }
}

pub type Step =
  | lead(Guide)
  | pull_out_of(Guide)
  | slip(OpenGuide)
  | move_foot(Foot)
  | turn_dial(Dial)
  | fit_needle(NeedleKind)
  | turn_needle
  | blunt_needle
  | thread_bobbin(Bobbin)
  | take_scrap(Fabric)
  | choose_pattern(Pattern)
  | set_length(Length)

pub type Refusal = out_of_order | no_needle

// Takes the step, or else returns the reason why it can't be taken.
pub fn Machine.apply(edit self, step: Step) -> Refusal? {
  claim if result is not none { identical(self, old self) }

  // The thread gets to a guide only by being led there, once it has visited all the earlier ones.
  claim every guide: Guide {
    if @threading.has_visited(guide) and not old @threading.has_visited(guide) {
      step == :lead(guide) and old @threading.visited == Int(guide)
    }
  }

  // The next guide is never refused, unless it's the eye of a needle that isn't there.
  claim if step is :lead(guide) and old @threading.visited == Int(guide) {
    @threading.has_visited(guide) == (guide != :eye or @needle is not none)
  }

  // Nobody is told that she threaded a guide when she didn't.
  claim if step is :lead(guide) and result is none {
    @threading.is_held_by(guide) and not old @threading.has_visited(guide)
  }

  // The thread enters the discs just when it's led to them, in their turn, with the foot raised.
  claim (@threading.is_in_discs and not old @threading.is_in_discs)
    == (step == :lead(:discs) and result is none and old @foot == :raised)

  // It stays in them until it's pulled back out, so a thread that lies outside them was always
  // threaded with the foot down.
  claim if old @threading.is_in_discs { @threading.is_in_discs == @threading.has_visited(:discs) }

  // A thread that has jumped out of a guide doesn't get back in by any shorter way.
  claim every guide: Guide {
    if @threading.is_held_by(guide) and not old @threading.is_held_by(guide) {
      step == :lead(guide) and old @threading.visited == Int(guide)
    }
  }

  // And a guide lets go of the thread only for a reason.
  claim every guide: Guide {
    if old @threading.is_held_by(guide) and not @threading.is_held_by(guide) {
      match step {
        :pull_out_of(first) => Int(first) <= Int(guide)
        :slip(open) => open.guide == guide
        :fit_needle(_) | :turn_needle => guide == :eye
        else => false
      }
    }
  }

  // Each setting follows its own control, and no other.
  claim @foot == if step is :move_foot(moved) { moved } else { old @foot }
  claim @dial == if step is :turn_dial(turned) { turned } else { old @dial }
  claim @bobbin == if step is :thread_bobbin(threaded) { threaded } else { old @bobbin }
  claim @fabric == if step is :take_scrap(taken) { taken } else { old @fabric }
  claim @pattern == if step is :choose_pattern(chosen) { chosen } else { old @pattern }
  claim @length == if step is :set_length(set) { set } else { old @length }
  claim step is :fit_needle(_) | :turn_needle | :blunt_needle or @needle == old @needle

  // A new needle is sound, and of the kind that was asked for. Turning or blunting does nothing
  // else.
  claim if step is :fit_needle(kind) {
    @needle == Needle { kind, is_blunt: false, is_backward: false }
  } else {
    @needle?.kind == (old @needle)?.kind
      and (step == :blunt_needle or @needle?.is_blunt == (old @needle)?.is_blunt)
      and (step == :turn_needle or @needle?.is_backward == (old @needle)?.is_backward)
  }

  match step {
    :lead(guide) => return @lead(guide)
    :pull_out_of(guide) => @threading.pull_out_of(guide)
    :slip(open) => @threading.slip(open)
    :move_foot(foot) => @foot = foot
    :turn_dial(dial) => @dial = dial
    :fit_needle(kind) => @clamp_needle(Needle { kind })
    :turn_needle => {
      fitted = @needle else return :no_needle
      @clamp_needle(Needle { ..fitted, is_backward: not fitted.is_backward })
    }
    :blunt_needle => {
      fitted = @needle else return :no_needle
      @needle = Needle { ..fitted, is_blunt: true }
    }
    :thread_bobbin(bobbin) => @bobbin = bobbin
    :take_scrap(fabric) => @fabric = fabric
    :choose_pattern(pattern) => @pattern = pattern
    :set_length(length) => @length = length
  }

  none
}

fn Machine.lead(edit self, guide: Guide) -> Refusal? {
  if guide == :eye and @needle is none { return :no_needle }
  if @threading.lead(guide, @foot) { none } else { :out_of_order }
}

// A needle can't be changed or turned with the thread still in its eye.
fn Machine.clamp_needle(edit self, fitted: Needle) {
  @threading.pull_out_of(:eye)
  @needle = fitted
}

// The machine as these steps would leave it. One that's refused changes nothing.
pub fn Machine.after(self, steps: [Step]) -> Machine {
  var machine = self
  for step in steps { _ = machine.apply(step) }
  machine
}

// The machine once it has been threaded afresh with the foot as given, and is ready to sew.
pub fn Machine.rethreaded(self, foot: Foot) -> Machine {
  @after([:pull_out_of(:top_guide), :move_foot(foot)])
    .after(Guide.all.map(guide => Step.lead(guide)))
    .after([:move_foot(:lowered)])
}

// A machine that has been threaded properly.
pub fn Machine.ready(fabric: Fabric, kind: NeedleKind, dial: Dial) -> Machine {
  Machine.bare(fabric).after([:fit_needle(kind), :turn_dial(dial)]).rethreaded(:raised)
}

pub fn Machine.can_sew(self) -> Bool { @threading.is_complete() }
