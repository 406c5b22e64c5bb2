// Asks what's to blame for a seam, and then connects each of its flaws to a cause.
import icons { Icon }
import ../bench
import ../pictures/mat { pin_letter }
import ../rules/fault { Fault, Part }
import ../rules/repair { can_ask_about }
import ../rules/seam { Finding, Seam }
import ../rules/session { Trial }
import ../words/causes
import ../words/seams
import ./jobs { Outcome }

pub view Debrief() {
  <div class="debrief" tabindex="-1" aria-live="polite">
    if bench.is_sewing {
      <h2>"Sewing…"</h2>
    } else if bench.trial is some(trial) {
      <Report trial={trial}/>
    } else {
      <h2>"No seam yet"</h2>
      <p>"Fit a needle, thread the machine and set the tension. Then sew a test seam."</p>
    }
  </div>
}

view Report(trial: Trial) {
  machine = trial.seam.machine

  <span class="eyebrow">
    "Debrief · seam {bench.shown + 1} · {machine.fabric.label} · dial at {machine.dial}"
  </span>
  <h2 class="symptoms">{seams.symptoms(trial.seam)}</h2>
  <PullTest seam={trial.seam}/>
  match trial.seam.standing() {
    :good => {
      <p>"Every lock is hidden inside the cloth, and the seam lies flat."</p>
      if bench.job.has_goal() { <Outcome trial={trial}/> }
    }
    :doubtful => <p>"It looks right, but will it hold?"</p>
    :faulty if bench.is_explained(trial) => <Causes trial={trial}/>
    :faulty => <Question/>
  }
  if machine != bench.machine {
    <p class="outdated">
      "The machine has changed since this seam. Sew another to see what it does now."
    </p>
  }
}

view PullTest(seam: Seam) {
  <div class="pull-test">
    if seam.pull_shown() is some(pull) {
      <span class="eyebrow">"When pulled"</span>
      <strong class="pull-result" class.held={pull.outcome == :holds}>{pull.outcome.label}</strong>
    } else {
      <button class="small" on.click={bench.pull_seam()}>
        <Icon name={icons.unfold_vertical}/>"Pull the seam"
      </button>
    }
  </div>
}

view Question() {
  <p>"Read both sides of the seam. What do you think is to blame?"</p>
  <div class="suspects">
    for part in Part.all {
      <button class="small" on.click={bench.give_answer(:blamed(part))}>{part.label}</button>
    }
    <button class="small link" on.click={bench.give_answer(:passed)}>"Just tell me"</button>
  </div>
}

view Causes(trial: Trial) {
  if trial.answer is :blamed(part) {
    <p class="reply" class.right={trial.seam.judge(part) == :right}>
      {causes.reply(trial.seam, part)}
    </p>
  }
  <ol class="findings">
    for cause in trial.seam.causes() {
      // A pull is explained once, along with its cause's first flaw if there is one.
      first = bench.findings.find_where(finding => finding.cause == cause)
      for i, finding in bench.findings key i {
        if finding.cause != cause { continue }
        <FlawCause finding={finding} letter={pin_letter(i)}>
          if i == first { <PullEvidence seam={trial.seam} cause={cause}/> }
          <MendButton seam={trial.seam} cause={cause}/>
        </FlawCause>
      }
      if first is none { <PullCause seam={trial.seam} cause={cause}/> }
    }
  </ol>
}

view FlawCause(finding: Finding, letter: Str, children: view()) {
  <li>
    <span class="pin">{letter}</span>
    <div>
      <h3>{finding.cause.label}</h3>
      <p class="evidence">
        "{seams.tally(finding.flaw, finding.positions.size)}, at {causes.stitch_numbers(finding.positions)}"
      </p>
      <p>{causes.explanation(finding)}</p>
      children()
    </div>
  </li>
}

// This has no letter, since there's no one stitch to pin it to.
view PullCause(seam: Seam, cause: Fault) {
  <li>
    <span class="pin"><Icon name={icons.unfold_vertical}/></span>
    <div>
      <h3>{cause.label}</h3>
      <PullEvidence seam={seam} cause={cause}/>
      <MendButton seam={seam} cause={cause}/>
    </div>
  </li>
}

view PullEvidence(seam: Seam, cause: Fault) {
  if seam.pull_shown() is some(pull) and pull.causes.has(cause) {
    <p class="evidence">"{pull.outcome.label} when it’s pulled"</p>
    <p>{causes.pull_explanation(cause)}</p>
  }
}

view MendButton(seam: Seam, cause: Fault) {
  if can_ask_about(cause, seam, bench.machine, bench.hinted_fabric) {
    <button class="small mend" on.click={ask_about(cause)}>
      <Icon name={icons.lightbulb}/>"How do I mend this?"
    </button>
  }
}

// The focus goes with her, since the controls that she'll need come next after the card.
fn ask_about(cause: Fault) {
  bench.ask_about(cause)
  Window.scroll_into_view("hint")
  Window.focus("hint")
}
