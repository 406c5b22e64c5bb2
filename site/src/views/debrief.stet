// Asks what's to blame for a seam, and then connects each of its flaws to a cause.
import ../bench
import ../pictures/mat { pin_letter }
import ../rules/fault { Part }
import ../rules/seam { Finding }
import ../words/causes
import ../words/seams

pub view Debrief() {
  <div class="debrief" tabindex="-1" aria-live="polite">
    if bench.is_sewing {
      <h2>"Sewing…"</h2>
    } else {
      <span class="eyebrow">
        "Debrief · {bench.seam.machine.fabric.label} · dial at {bench.seam.machine.dial}"
      </span>
      <h2 class="symptoms">{seams.symptoms(bench.seam)}</h2>
      if bench.seam.is_sound() {
        <p>"Every lock is hidden inside the cloth, and the seam lies flat."</p>
      } else if bench.answer == :pending {
        <Question/>
      } else {
        <Causes/>
      }
    }
  </div>
}

view Question() {
  <p>"Read both sides of the seam. What do you think is to blame?"</p>
  <div class="suspects">
    for part in Part.all {
      <button class="small" on.click={bench.give_answer(:blamed(part))}>{part.label}</button>
    }
    <button class="small link" on.click={bench.give_answer(:passed)}>"Just tell me"</button>
  </div>
}

view Causes() {
  if bench.answer is :blamed(part) {
    <p class="reply" class.right={bench.seam.judge(part) == :right}>
      {causes.reply(bench.seam, part)}
    </p>
  }
  <ol class="findings">
    for i, finding in bench.findings key i { <Cause finding={finding} letter={pin_letter(i)}/> }
  </ol>
}

view Cause(finding: Finding, letter: Str) {
  <li>
    <span class="pin">{letter}</span>
    <div>
      <h3>{finding.cause.label}</h3>
      <p class="evidence">
        "{seams.tally(finding.flaw, finding.positions.size)}, at {causes.stitch_numbers(finding.positions)}"
      </p>
      <p>{causes.explanation(finding)}</p>
    </div>
  </li>
}
