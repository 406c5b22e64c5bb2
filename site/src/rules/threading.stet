// The upper thread's way from the spool to the needle.

// The guides are listed in the order in which the thread has to visit them.
pub table Guide | label: Str      | noun: Str {
  top_guide     | "Top guide"     | "the top guide"
  discs         | "Tension discs" | "the tension discs"
  check_spring  | "Check spring"  | "the check spring"
  take_up       | "Take-up lever" | "the take-up lever"
  bar_guide     | "Needle guide"  | "the needle guide"
  eye           | "Needle’s eye"  | "the needle’s eye"
}

pub const guide_count = 6

// These guides are open on one side, so a thread that has visited one can jump out of it later.
pub table OpenGuide | guide: Guide {
  take_up           | :take_up
  bar_guide         | :bar_guide
}

pub type Foot = raised | lowered

pub type Threading {
  // The thread has visited this many guides from the start of the list, and none of the others.
  pub readonly visited: Int = 0,
  // A thread can pass the tension discs and still lie on their rims, where they can't grip it.
  pub readonly is_in_discs: Bool = false,
  pub readonly slipped: OpenGuide? = none,
}
  claim 0 <= @visited <= guide_count
  claim if @is_in_discs { @visited > Int(Guide.discs) }
  claim if @slipped is some(open) { @visited > Int(open.guide) }

pub fn Threading.new() -> Threading { Threading {} }

pub fn Threading.has_visited(self, guide: Guide) -> Bool { Int(guide) < @visited }

pub fn Threading.is_complete(self) -> Bool {
  claim result == every guide: Guide { @has_visited(guide) }

  @visited == guide_count
}

pub fn Threading.next_guide(self) -> Guide? {
  // The guides that have been visited are just those that are listed before this one.
  claim every guide: Guide {
    @has_visited(guide) == if result is some(next) { Int(guide) < Int(next) } else { true }
  }

  Guide.all.get(@visited)
}

// Whether the thread runs through this guide now.
pub fn Threading.is_held_by(self, guide: Guide) -> Bool {
  @has_visited(guide) and @slipped?.guide != guide
}

// Leads the thread through a guide. Returns false if it isn't that guide's turn.
pub fn Threading.lead(edit self, guide: Guide, foot: Foot) -> Bool {
  if Int(guide) != @visited { return false }
  @visited += 1

  // Raising the foot parts the discs, and lowering it closes them.
  if guide == :discs { @is_in_discs = foot == :raised }
  true
}

// Pulls the thread back out of a guide, and so out of all the later ones too.
pub fn Threading.pull_out_of(edit self, guide: Guide) {
  claim every other: Guide {
    @has_visited(other) == (old @has_visited(other) and Int(other) < Int(guide))
  }

  @visited = min(@visited, Int(guide))
  if @visited <= Int(Guide.discs) { @is_in_discs = false }
  if @slipped is some(open) and @visited <= Int(open.guide) { @slipped = none }
}

// Once a thread is out of one guide, it's too slack to jump out of another.
pub fn Threading.can_slip(self, open: OpenGuide) -> Bool {
  @has_visited(open.guide) and @slipped is none
}

pub fn Threading.slip(edit self, open: OpenGuide) {
  if @can_slip(open) { @slipped = open }
}
