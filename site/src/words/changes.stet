// Sums up what was done between two seams. Work that made no difference is listed too, since it's
// worth seeing that it didn't.
import ../rules/machine { Machine, Step }
import ../rules/session { Trial }
import ../rules/setting { millimeters }
import ../rules/threading { Guide }

pub fn summary(before: Machine, trial: Trial) -> Text {
  var notes = List<Text>()
  for step in trial.steps {
    text = note(step, before, trial) else continue

    // Only the last time that something was done counts, except that each turn undoes the one
    // before.
    if step != :turn_needle { notes.retain(earlier => earlier != text) }
    notes.push(text)
  }

  if notes.is_empty() { "Nothing" } else { notes.join(" · ") }
}

// A setting that was changed and then put back isn't worth a note.
fn note(step: Step, before: Machine, trial: Trial) -> Text? {
  after = trial.seam.machine
  match step {
    :lead(:discs) =>
      "Threaded with the foot {if after.threading.is_in_discs { "up" } else { "down" }}"
    :lead(guide) if guide == :top_guide or guide != first_rethreaded(trial) => none
    :lead(:eye) => "Threaded the eye"
    :lead(guide) => "Rethreaded from {guide.noun}"
    :slip(open) if after.threading.slipped == open => "Thread out of {open.guide.noun}"
    :move_foot(_) if after.foot != before.foot => "Foot {after.foot.name}"
    :turn_dial(_) if after.dial != before.dial => "Dial {before.dial} → {after.dial}"
    :take_scrap(_) if after.fabric != before.fabric => "Changed to {after.fabric.name}"
    :choose_pattern(_) if after.pattern != before.pattern => "Changed to {after.pattern.name}"
    :set_length(_) if after.length != before.length =>
      "Length {millimeters(before.length)} → {millimeters(after.length)}"
    :fit_needle(kind) if after.needle?.kind == kind => "New {kind.label}"
    :turn_needle => "Turned the needle"
    :blunt_needle => "Blunted the needle"
    :thread_bobbin(_) => if after.bobbin == :loose {
      "Bobbin thread loose"
    } else {
      "Rethreaded the bobbin"
    }
    else => none
  }
}

fn first_rethreaded(trial: Trial) -> Guide? {
  Guide.all.first_where(guide => trial.steps.has(:lead(guide)))
}
