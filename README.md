# Sewing Machine Test Seams

Loops are piling up under the cloth, and a beginner blames the bobbin. This page teaches you to find
the real cause. You thread and adjust a simulated sewing machine, sew a scrap, and read the seam's
top, cross section and underside. A debrief then pins each loop, knot, pucker and skipped stitch to
its cause.

The page is written in Stet, and runs in the browser with no server. Stet's pages are experimental,
and this one has been tried only in Chromium.

## Start it, and finish your first job

You need Stet, and Node 22.15 or later. Run this in the project's folder, and open
http://127.0.0.1:8080.

    stet run --watch

The page opens on the job Bird’s nest, whose seam has "14 loops underneath".

1. The debrief asks what's to blame. Press "Just tell me", and it answers "Thread not in the tension
   discs". The machine was threaded with its foot down.
2. Under the picture of the machine, press "Foot up". That parts the discs.
3. In the row of guides, press "Tension discs". That pulls the thread back out of them.
4. Press "Tension discs" again to lead the thread in, though not so soon as to make a double click.
   Go on with "Check spring", "Take-up lever", "Needle guide" and "Needle’s eye".
5. Press "Foot down", and then "Sew a test seam". The debrief says "No flaws" and "Job done".
6. Press "Pull the seam". The answer is "It holds".

"Next job" brings the next machine. If you're stuck, press "Hint", or press "How do I mend this?"
under a cause in the debrief. Either opens the hint card.

## The rules

A rule that's **proved** holds for every state of the machine, and every seam that it can sew. One
that's **only tested** has been tried on examples or on generated inputs. The proofs are about
*steps*, such as lowering the foot or setting the dial. That a press takes the right step and no
other, and that the page shows the right answer, is always only tested. The files that are named
hold the proofs, and are in site/src/rules unless a folder is given.

### The brief's three rules

All three rules of [SPEC.md](SPEC.md) are proved.

1. **The thread enters the tension discs just when it's led to them with the foot raised, and
   otherwise the dial does nothing** to any stitch or pull. Raising the foot afterward doesn't put the
   thread in. Once it's in, it stays until it's pulled out (machine.stet, sewing.stet, pull.stet).
2. **Guides are visited in their listed order.** The next guide is always accepted, unless it's the eye
   of a missing needle. Any other is refused, which changes nothing. A thread that has jumped out of a
   guide has to be pulled back to it and led on in order (machine.stet). Which guide comes where in
   the list is only tested.
3. **Hints address a threading error before any change of tension,** which means turning the dial. A
   loose bobbin thread counts as a threading error. No hint speaks of the upper tension until both
   threads are right, and neither card has you turn the dial until the foot is down too (hint.stet,
   repair.stet, words/hints.stet).

### The machine

These rules are proved.
- A step changes no setting but its own: the foot, dial, needle, bobbin, fabric, stitch or length.
  Turning a blunt needle round doesn't cure it (machine.stet).
- A part has no fault just when it's set as the manual says. "Too low", "too fine" and "too long" point
  the right way (fault.stet).
- The stitch is straight or zigzag, and from 1 to 4 mm long, by halves. Jersey needs zigzag, and the
  other fabrics need straight. The lengths that suit are 1.5–2.5 for voile, 2–3 for jersey and cotton,
  and 2.5–3.5 for tweed and denim (fault.stet).

These are only tested.
- You can drag the thread through its guides, or press them. Pressing one that's threaded pulls the
  thread back out. Changing or turning the needle unthreads its eye.
- A thread can jump out of the take-up lever or the needle guide, but not out of both at once.
- The machine will sew with its foot up. The discs are then apart, so it makes loops underneath.
- Each of a part's faults goes by the right name.

### Seams and pulls

You can pull a seam to see if it holds. The first row that fits the machine that sewed it gives the
result.

| Sewn with | Result | Cause |
|-|-|-|
| Either thread not gripped | The thread pulls out | That of its loops |
| Skipped stitches | It gapes | Those of its skips |
| Straight on jersey | The thread snaps | Straight stitch on a knit |
| Zigzag on another fabric | It grins open | Zigzag on woven cloth |
| Too long a stitch | It grins open | Stitch too long |
| Too short a stitch | The cloth tears | Stitch too short |
| Loops underneath | The thread pulls out | Upper tension too low |
| Anything else | It holds | |

These rules are proved.
- A pull's result and causes are those of the table. Each cause really was wrong, and no seam holds
  whose stitch doesn't suit its cloth. A seam can be pulled only once (pull.stet, session.stet).
- A seam is flawless and would hold just when its machine had no fault (seam.stet).
- With both threads gripped, each notch tighter lifts each lock, until it reaches the top. Tightening
  never lowers a lock (sewing.stet).
- The stitch and its length alter no lock or skip. On voile, with both threads gripped, too long a
  stitch puckers stitches 1, 5, 9 and 13. Otherwise only a pull shows up a wrong stitch (sewing.stet).
- The same machine always sews the same seam. Adjusting, sewing, guessing and pulling never alter an
  earlier seam's stitches, or its record of the machine (seam.stet, session.stet).

It's only tested how deep each lock is, at what depth it's a knot or a loop, and which stitches skip,
or pucker from tension or a thick needle.

### Jobs

It's proved that a seam finishes a job just when it's on the job's own fabric, is flawless and would
hold, whether or not it's pulled (session.stet). These rules are only tested.
- Nine machines come in with a story, and each has the faults in its story. Mystery has faults chosen
  at random, and always at least one. In Free play, you make the trouble yourself.
- Every machine comes set to a straight stitch, so a mystery on jersey needs zigzag too. The length is
  2.5, except that Cushion and a third of new mysteries have a wrong one.
- A finished job gets a tick.

### The debrief and the notebook

These rules are proved.
- Every flaw gets a cause, and no finding is made up. The cause really was wrong with the machine, and
  can make that flaw. On that fabric, the flaw would stay whatever else was put right (seam.stet).
- The bobbin is never blamed for loops underneath, in their cause, their explanation or the verdict on
  a guess. If they have several causes, the debrief names the first of these: the discs, the take-up
  lever, the foot and the dial (seam.stet, words/causes.stet).
- The dial is never blamed while the thread is outside the discs. A guess at it then hears only that
  the dial does nothing (seam.stet, words/causes.stet).
- Any other guess is right just when the debrief names that part, for a flaw or for a pull that has
  been made. So a later pull can make it right. It's wrong just when the part has no fault (seam.stet).

These are only tested.
- A pull's result is kept back until the pull. A pull isn't a guess, so its cause waits for one as a
  flaw's does. Its explanation leaves the bobbin out of it.
- Until it's pulled, a flawless seam that would fail says "It looks right, but will it hold?", and
  never that nothing was wrong. The notebook has it as "Not worked out yet", even in Free play or a
  finished job. Once pulled, it's debriefed like any flawed seam.
- The findings come in the order in which to put them right, and the debrief and the notebook count
  their flaws. A backward needle isn't blamed for a skip that another fault would make anyway.
- The notebook shows what each change did. Doing just what an entry says was changed gives the machine
  that sewed its seam. It says "just as before" only if the stitch and its length are unchanged too.

### What the hint card says

"Hint" gives a nudge toward one fault, and pressing it again, or "Tell me what to do", gives the next
step. "How do I mend this?" gives the next step toward mending one cause, in the same words and with
no nudge. Both go by the machine as it stands, whichever seam is on the mat.

These rules are proved of both (hint.stet, repair.stet).
- The card never says to thread closed discs. Nor does it send you to the bobbin while the machine
  would loop underneath.
- Both give the same needle, stitch, length and tension for a fabric. The needle and the tension suit
  it, and the length is the middle one that suits.

These are proved of "Hint" (hint.stet).
- The hints lead to the job's own fabric until its notebook has a seam that finishes it. After that,
  and in Free play, they lead to the chosen scrap.
- A hint is about the first of these that's really wrong: the upper thread or a missing needle, the
  foot, the bobbin, the scrap, the needle, straight or zigzag, the length, and the dial.
- A missing needle's hint suits the fabric that the hints lead to, and no hint swaps a needle while
  another scrap is chosen.
- If you sew with the machine as it stands, the debrief names the fault that the hint is about. A wrong
  stitch that leaves no flaw needs a pull first.
- Taking the hints' steps always ends in a flawless seam that would hold, on the fabric that they lead
  to. In an unfinished job, that seam finishes it.

These are proved of "How do I mend this?" (repair.stet).
- Taking its steps always ends with that cause mended, and the machine able to sew. They add no other
  fault, and if they raise the foot, they lower it again.
- You can take the needle, the stitch and the dial in any order. The first step cures any of those
  causes, except that the dial may have to wait for the brief's third rule.

The rest of its rules are only tested.
- A cause has the button just while the machine still has that fault, and both the seam and the next
  scrap are of the fabric that the hints lead to.
- Asking brings the card on screen, and moves the keyboard's focus to it. It alters no machine, seam,
  guess or pull.
- While the dial or the bobbin has to wait, the card puts right what it's waiting for, in the hints'
  order. The card also follows you through any rethreading.
- It has you lower the foot at the end only if the thread came out of the discs on the way, or you were
  partway through threading when you asked.

### When the card closes

These rules are proved (card.stet, repair.stet).
- The tension or the length is mended only once it suits the fabric. So setting the one that either
  card is about never closes it unless it suits, however far you overshoot. A setting that suits does
  close a card from "Hint".
- A step closes a card from "How do I mend this?" just when it changes the scrap, or leaves the cause
  mended, the machine able to sew, and the foot down if the card was to lower it. Any cause but the tension
  or the length is mended once that fault is gone, even if a new needle is wrong in another way.

These are only tested.
- Any other step closes a card from "Hint" just when it changes the hint's subject. It may mend the
  fault, bring on one that comes earlier, choose a scrap that needs another hint, or spoil a machine
  that had nothing wrong. Too low and too high are one subject, as are too long and too short. If the
  new subject is unfinished threading or a raised foot, the card follows it instead, and closes once
  those are right, even if the first fault is still there.
- Either card closes when you press its close button, sew a seam, change job, start over, press "Undo"
  or reload. "How do I mend this?" replaces either card. "Hint" replaces a cause's card, and begins
  with its nudge.
- Either card stays when you pull, guess, look at another seam, choose the same scrap again, or press
  "Sew a test seam" on a machine that can't sew.

### The controls

These rules are all only tested. Taps, scrolling, two fingers and the row of jobs are tried on a phone
that Chromium emulates.
- A slide on the tension's or the length's slider is one step, which the machine takes when you let go
  of the slider or its key, or tab away. So the settings that you only pass close no card. Meanwhile
  the slider's title, the picture's dial and a mat with no seam follow the thumb. A slide that ends
  where it began is no step.
- Each press of an arrow key, or of the dial's "+" or "−", is a step of its own.
- A scroll or a pinch that starts on either slider doesn't change its setting, and nor does any touch
  that a second finger joins. Two fingers scroll and zoom from the thread's handle too.
- The second press of a double press never works a different control from the first. Two presses are
  a double press if the second starts within half a second of the first's end, and within 10 px of it,
  or 30 px for a finger if something else has come under that spot. Whatever the browser calls a double
  click is one too, and if the page has scrolled between two clicks, only that counts.
- A double click or tap on a guide, the foot's lever or "Turn needle round" counts as one press. There
  the browser says how quick it has to be.
- Pressing a lens on the machine tells you what it shows. A tap on a needle or a fabric also shows its
  words.
- A button that goes away when it's pressed leaves the keyboard's focus in its own panel.
- Every control shows whole from 320 to 1920 px wide, with the browser's font at 16, 20 and 24 px,
  though the row of jobs may have to be scrolled sideways. The thread's handle is one size whatever the
  font, and rests clear of the picture's numbers.

### The drawings

These rules are all only tested.
- A seam's top, cross section and underside line up stitch by stitch. Pressing a stitch tells you where
  its threads lock, and "Slow motion" shows it being made.
- The mat enlarges each seam until its 14 stitches fill the scrap, so it's the millimeter rule that
  grows and shrinks with the length. The cross section enlarges thin cloth more than thick.
- The mat shows what a pull did, and the thread that's drawn pulling out is the slack one. Each stitch
  stays as it was sewn, so that the debrief can still point at it.

The tests read each loop, knot, fold, skip, lock, zigzag, hole and pull back from the screen, on 25
seams that have every flaw, fabric and result of a pull between them. They measure the cross section
and the thread's route on generated machines, and the lenses and slow motion on examples. None looks
at pixels. The two threads' colors are read from the style sheet, and other colors and textures aren't
checked.

### Saved work and Undo

It's proved that a job's saved text reads back as exactly the work that was saved: each machine, seam,
pull, guess and step not yet sewn. Text is accepted only if its machines follow from the job's own, by
steps that the rules allow (session.stet, work.stet). These rules are only tested.
- A reload brings back the open job and its seam on the mat, and every job's tick and work. A seam that
  was under way counts as finished. The page starts at the top, so that the job's tab is in view.
- A mystery stays the same machine, in a later version of the page too. Only its seed is saved, so the
  tests write out five seeds' machines.
- Work that was saved before there was a stitch to choose loads straight, at 2.5, and unpulled. Its
  ticks stay, even where the seam that earned one wouldn't hold.
- If a job's saved work is unreadable or isn't accepted, that job alone starts afresh. With storage
  full, the page still works, and says that it couldn't save.
- Each browser tab reloads to its own job, and a new tab opens where the latest was.
- **With two browser tabs open, the last change to a job wins.** A tab doesn't see the other's changes
  until it opens that job again or reloads, and if it changes the job first, they're lost. Work in one
  job never wipes another's.
- After "Start over", "Another machine", or "Next job" from a mystery, "Undo" brings the wiped work
  back whole. It lasts until you adjust, sew, pull, guess, change job or reload. "Just tell me" counts
  as a guess, and a step that the machine refuses doesn't count. Wiping again keeps the first Undo.

No test covers a tab that's still open on the page from before there was a stitch to choose. It can't
read a job that has a stitch setting or the sixth guess in it, and starts that job afresh if it opens it.

### Where the proofs stop

- The manual and the forces are this page's own. They were chosen to teach, and haven't been checked
  against a real machine. The manual's charts of what suits each fabric (`Part.is_right_on`), of what
  can make each flaw (`can_make`), of pulls (`first_row_that_fits`) and of the hints' order
  (`first_stage_left`) are written apart from the code, and the proofs show that the two agree.
- The proofs about words only look for listed terms, such as "dial" and "bobbin", outside a few allowed
  phrases. The rest of the words are only tested, including that an instruction describes its step.
  Tests hold each hint, explanation and reading word for word, and finish each job by doing just what
  its hints say. A new wording needs a person to read it.
- No proof covers the page's state or a view, so none says that work is saved when it should be.
- The proofs are about calls that return. Only choosing a hint or the card's step, and explaining a
  flaw, are claimed never to panic. Elsewhere, any index or sum that the compiler can't prove safe is
  checked at run time.

## The code

    stet test           # runs the tests, some of which need Chromium
    stet test --scripts # also runs those in test/, which drive the built page in Chromium
    stet prove          # proves the claims
    stet release        # writes the site to site/dist

[AGENTS.md](AGENTS.md) says where the code and the tests are.

The page uses Stet's look, icons, tabs, menus, tooltips, floating panel, dialog, data table and
zoomable frame. It leaves out toasts, since its messages have to stay beside the machine while they're
acted on, and a toast for Undo could be dismissed early or cover the guesses. It needs no extra/undo
for one step with no redo, and no shortcuts, since the keyboard already reaches each button and
slider. Panes don't fit, since both pictures have a fixed shape.
