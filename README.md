# Sewing Machine Test Seams

Loops are piling up under the cloth, and it's probably not the bobbin. On this page you thread and
adjust a simulated sewing machine, and read both sides of each test seam to find out why the
stitches look wrong.

It's written in Stet, and runs in the browser with no server. Stet's pages are experimental, and
this one has been tried only in Chromium.

## Using it

1. **Pick a job.** Nine machines come in with a story. Mystery has faults chosen at random, and in
   Free play you make the trouble yourself.
2. **Read the seam.** Its top, cross section and underside line up stitch by stitch. Press a stitch
   to learn where its threads lock, or watch it being made in slow motion. Press a lens on the
   machine to be told what it shows.
3. **Pull the seam,** once, to see if it holds. The mat shows what that did.
4. **Say what's to blame.** The debrief then pins each loop, knot, pucker and skipped stitch to its
   cause, and explains a pull that failed. Press "How do I mend this?" on a cause to be told.
5. **Put it right.** Drag the thread through its guides, or press them in order. Pressing one that's
   threaded pulls the thread back out. Fit a needle, choose the stitch and its length, set the
   tension, and ask for a hint if you like. A tap on a needle or a fabric also shows its words.
6. **Sew again.** A flawless seam on the job's own fabric finishes the job if it would hold, pulled or
   not. The notebook shows what each change did, or didn't do. It says "just as before" only if the
   stitch and its length are unchanged too.

While the thread is outside the discs, a guess at the dial hears only that the dial does nothing.
Until a job's notebook has a seam that finishes it, the hints lead back to the job's own fabric. That
hint comes after the upper threading, a missing needle, the foot and the bobbin, and before the
needle's other faults, straight or zigzag, the length and the dial, which come in that order. A
missing needle's hint suits the fabric that the hints lead to. In Free play and finished jobs, hints
suit the chosen scrap.

### Asking how to mend a cause

A cause in the debrief has the button "How do I mend this?" just while the machine still has that
fault, and both the seam and the next scrap are of the fabric that the hints lead to. It brings the
hint card on screen with the next step toward mending that cause, in the hints' words and with no
nudge. So you can take the needle, the stitch and the dial in any order. Asking alters no machine,
seam, guess or pull.

The card goes by the machine as it stands, whichever seam is on the mat. It follows you through any
rethreading, and closes once the cause is mended and the machine can sew. It also closes when you sew,
change scrap or job, start over or reload. Another cause's button replaces it, and so does "Hint",
which then begins with its nudge.

Whichever button opened the card, the tension or the length is mended only once it suits the fabric,
so going too far the other way doesn't close it. Nor does sliding past, since the machine takes a
slider's setting only when you let go of it, or of the key.

The card keeps two of the hints' rules, so two causes may have to wait:

- **Threading comes before any change of tension.** Asked about the dial, the card first puts right
  the upper thread, the foot and the bobbin, in the hints' order.
- **Loops underneath are never the bobbin's fault.** Asked about the bobbin while nothing grips the
  upper thread, so that the machine would loop underneath, the card puts that right first.

### The stitch and the pull

The stitch is straight or zigzag, and from 1 to 4 mm long, by halves. Jersey needs zigzag, and the
others straight. Lengths that suit are 1.5–2.5 for voile, 2–3 for jersey and cotton, and 2.5–3.5 for
tweed and denim, and a hint gives the middle one. Every machine comes straight, at 2.5, except that
Cushion and some mysteries have a wrong length.

The stitch alters no lock or skip. On voile, with both threads gripped, too long a stitch puckers
stitches 1, 5, 9 and 13. Otherwise only a pull shows it up. The first row that fits gives the result:

| Sewn with | Result | Cause |
|-|-|-|
| Either thread not gripped | The thread pulls out | That of its loops |
| Skipped stitches | It gapes | Those of its skips |
| Straight on jersey | The thread snaps | Straight stitch on a knit |
| Zigzag on another fabric | It grins open | Zigzag on woven cloth |
| Too long a stitch | It grins open | Stitch too long |
| Too short a stitch | The cloth tears | Stitch too short |
| Loops underneath | The thread pulls out | Upper tension too low |
| Anything else | It holds | |

A guess is judged on all that the seam has shown, so a later pull can make it right. Until it's
pulled, a flawless seam that would fail says "It looks right, but will it hold?", and never that
nothing was wrong. Once pulled, it's debriefed like any flawed seam.

### Your work is kept

- A reload brings back the open job and its seam on the mat, and every job's tick, machine, notebook,
  guesses, pulls and changes not yet sewn. A mystery stays the same machine, and a seam that was under
  way counts as finished.
- Work that was saved before there was a stitch to choose loads straight, at 2.5, and unpulled. Its
  ticks stay, even where the seam that earned one wouldn't hold.
- If a job's saved work is unreadable, or the rules couldn't have produced it, that job alone starts
  afresh. With storage full, the page still works, and says that it couldn't save.
- **With two browser tabs open, the last change to a job wins.** A tab doesn't see the other's changes
  until it opens that job again or reloads, and if it changes the job first, they're lost. Work in
  one job never wipes another's.
- After "Start over", "Another machine", or "Next job" from a mystery, "Undo" brings the wiped work
  back whole. It lasts until you adjust, sew, pull, guess, change job or reload. Wiping again
  meanwhile keeps the first Undo.

## The rules, and what's proved

These rules are proved for every state of the machine, and every seam that it can sew. They're about
*steps*, such as lowering the foot or setting the dial. **That a press takes the right step and no
other, and that the page shows the right answer, is only tested.**

"A hint" is what "Hint" gives, and "the card" is what "How do I mend this?" opens. The files are in
site/src/rules, unless a folder is named.

### The machine

- **Guides are visited in their listed order.** A thread that has jumped out of one has to be led
  back in order too. The next guide is always accepted, unless it's the eye of a missing needle. Any
  other is refused, which changes nothing (machine.stet).
- **The thread enters the tension discs just when it's led to them with the foot raised.** Raising the
  foot afterward doesn't put it there. Once in, it stays until it's pulled out (machine.stet).
- **With the thread outside the discs, the dial does nothing** to any stitch or pull. With both threads
  gripped, each notch tighter lifts each lock, until it reaches the top. Tightening never lowers a
  lock (sewing.stet, pull.stet).
- **A step changes no setting but its own:** the foot, dial, needle, bobbin, fabric, stitch or length.
  Turning a blunt needle round doesn't cure it (machine.stet).
- **A part has no fault just when it's set as the manual says.** "Too low", "too fine" and "too long"
  point the right way (fault.stet).

### Seams and pulls

- **A seam is flawless and would hold just when its machine had no fault.** It finishes a job just when
  it's also on the job's fabric, pulled or not (seam.stet, session.stet).
- **The stitch and its length alter no lock or skip.** Their only flaw is the four puckers on voile
  (sewing.stet).
- **A pull's result and its causes are those of the table above,** for the machine that sewed the seam.
  Each cause really was wrong, and no seam holds whose stitch doesn't suit its cloth (pull.stet).
- **Adjusting, sewing, guessing and pulling never alter an earlier seam's stitches,** or its record of
  the machine. A seam can be pulled only once (session.stet).

### The debrief

- **Every flaw gets a cause, and no finding is made up.** The cause really was wrong with the machine,
  and can make that flaw. On that fabric, the flaw would stay whatever else was put right (seam.stet).
- **The bobbin is never blamed for loops underneath,** in their cause, their explanation or the verdict
  on a guess. If they have several causes, the debrief names the first of these: the discs, the take-up
  lever, the foot and the dial (seam.stet, words/causes.stet).
- **The dial is never blamed while the thread is outside the discs.** A guess at it then hears that the
  dial does nothing (seam.stet, words/causes.stet).
- **Any other guess is right just when the debrief names that part,** for a flaw or for a pull that has
  been made. It's wrong just when the part has no fault (seam.stet).

### Hints

- **Hints address a threading error before any change of tension.** The upper thread, or a missing
  needle, comes first. A loose bobbin thread is next, once the foot is down. Until both threads are
  right, no hint speaks of the upper tension (hint.stet, words/hints.stet).
- **An unfinished job's fabric comes next.** If another scrap is chosen, a hint asks for the job's as
  soon as both threads and the foot are right. No hint swaps the needle while the other scrap is
  chosen (hint.stet).
- **Straight or zigzag, the length and the dial come last,** in that order (hint.stet).
- **A hint is always about a real fault or a wrong scrap.** Any needle or tension that it asks for suits
  the fabric that the hints lead to, and any length is the middle one that suits (hint.stet).
- **Setting the tension or the length that a hint is about closes it just if the new setting suits**
  (hint.stet).
- **No hint says to thread closed discs,** or is about the bobbin while the machine would loop
  underneath (hint.stet).
- **The debrief names the fault that a hint is about,** if you sew with the machine as it stands. A
  wrong stitch that leaves no flaw needs a pull first (hint.stet).
- **Taking the hints' steps always ends in a flawless seam that would hold.** In an unfinished job,
  that seam finishes it. Elsewhere it's on the chosen scrap (hint.stet).

### The card

- **Taking the card's steps always ends with that cause mended, and the machine able to sew.** They add
  no other fault, and if they raise the foot, they lower it again. On the same scrap, they stop only
  when all that is done, so never while the tension or length that was asked about doesn't suit
  (repair.stet).
- **The card turns the dial only once both threads and the foot are right.** It never says to thread
  closed discs, or to rethread the bobbin while the machine would loop underneath (repair.stet).
- **Asked about the needle or the stitch, its first step cures that cause.** So does its first step for
  the dial, if both threads and the foot are right (repair.stet).
- **Its needle, stitch, length and tension are the ones that a hint gives** for that fabric
  (repair.stet).

### Saved work

- **A job's saved text reads back as exactly the work that was saved:** each machine, seam, pull,
  guess and step not yet sewn. Text is accepted only if its machines follow from the job's own, by
  steps that the rules allow (session.stet, work.stet).

### Where the proofs stop

- The manual is this page's own, and hasn't been checked against a real machine. Its charts of what
  suits each fabric (`Part.is_right_on`), of what can make each flaw (`can_make`) and of pulls
  (`first_row_that_fits`) are written apart from the code, and the proofs show that the two agree.
- The two proofs about words only look for listed terms, such as "dial" and "bobbin", outside a few
  allowed phrases. No proof says that an instruction's words describe its step. So tests hold each
  hint, explanation and reading word for word, and a new wording needs a person to read it.
- No proof covers bench.stet, saving.stet, progress.stet or a view. So none says that a finished job
  gets its tick, or that work is saved when it should be.
- The proofs are about calls that return. Only choosing a hint, or the card's step, is claimed never
  to panic. Elsewhere, any index or sum that the compiler can't prove safe is checked at run time.

### What's only tested

- Which guide comes where in the list, and that changing or turning the needle unthreads its eye.
- How deep each lock is, at what depth it's a knot or a loop, and which stitches skip, or pucker
  from tension or a thick needle.
- Which of a part's faults goes by which name, which cause is named for a skip that has two, and the
  order of the debrief's findings. The counts of flaws in its heading and in the notebook.
- That each job has the faults in its story, and that a mystery machine always has one.
- That the page keeps a pull's result back until the pull, and says "will it hold?" of the right seams.
  That a pull's explanation leaves the bobbin out of it.
- Which causes have "How do I mend this?", that asking alters nothing and brings the card on screen,
  and when the page closes or replaces it. That a slide is one step. The order of the card's steps for
  a thread or the foot.
- The rest of the words. A stitch's reading is tried at every depth, and each job is finished on the
  page by doing just what its hints say.
- The drawings. Each loop, knot, fold, skip and lock is read back from the screen, by its caption,
  stitch number and thread, on 25 seams that have every flaw, fabric and result of a pull between
  them. So are the zigzag, each hole's place on the rule, and what a pull did. The cross section's
  depths and the thread's route are measured on generated machines, and the lenses and slow motion on
  examples. No test looks at pixels: the two threads' colors are read from the style sheet, and other
  colors and textures aren't checked.
- The notebook. On generated machines and steps, doing just what an entry says was changed gives the
  machine that sewed its seam.
- When work is saved and loaded, two tabs, full storage, and Undo. That work from before there was a
  stitch to choose still loads, which is tried on text that the earlier page wrote.
- That a mystery's seed, which is all that's saved of the machine as it came, goes on giving the same
  machine in a later version of the page. Five seeds are written out.
- The controls, double presses, the keyboard's focus and dragging. Taps, scrolling and the row of tabs
  are tried on a phone that Chromium emulates, and so are two fingers.
- That every control shows whole from 320 to 1920 wide, with the browser's font at 16, 20 and 24 px.
  The row of jobs may have to be scrolled sideways to reach one.

## Where the brief was silent

- The forces and the fabric chart were chosen to teach, and weren't measured. The cross section
  enlarges thin cloth more than thick. The same machine always sews the same seam.
- You can't skip a guide, but a thread can jump out of the take-up lever or the needle guide later.
  It then has to be pulled back to that guide and led on in order.
- Changing or turning the needle unthreads its eye.
- The second press of a double press never works a different control from the first. Two presses
  are a double press if the second starts **within half a second** of the first's end, and within
  10 px of it, or 30 px for a finger if something else has come under that spot. Whatever the browser
  calls a double click is one too, and if the page has scrolled between two clicks, only that counts.
- A double click or tap on a guide, the foot's lever or "Turn needle round" counts as one press. There
  the browser says how quick it has to be.
- The thread's handle stays one size whatever the font, and rests clear of the picture's numbers.
- The machine will sew with its foot up. The discs are then apart, so it makes loops underneath.
- A loose bobbin thread counts as a threading error, and "a change of tension" means turning the dial.
  The hint for a raised foot comes before the bobbin's, since the foot's loops are the ones that show.
- "Just tell me" counts as a guess, so it ends Undo. A step that the machine refuses doesn't.
- Each browser tab reloads to its own job, and a new tab opens where the latest was. A reload starts
  at the top of the page, so that the job's tab is in view.
- A scroll or a pinch that starts on either slider doesn't change its setting, and nor does any touch
  that a second finger joins. Two fingers scroll and zoom from the thread's handle too. Slow motion's
  handwheel sets nothing on the machine, and is the browser's own slider.
- The mat enlarges each seam until its 14 stitches fill the scrap, so it's the millimeter rule that
  grows and shrinks with the length. A pulled seam keeps each stitch as it was sewn, so that the
  debrief can still point at it. The thread that's drawn pulling out is the slack one.
- A pull isn't a guess, so its cause waits for one as a flaw's does. A flawless seam that would fail
  stays "Not worked out yet" until it's pulled, even in Free play or a finished job.
- A third of new mysteries have a wrong length, on top of their other faults. One on jersey comes
  straight, as a saved one does, so it also needs zigzag.
- Any cause but the tension or the length is mended as soon as the machine no longer has that fault,
  even if the next needle is wrong in another way. The card has you lower the foot at the end only if
  the thread came out of the discs on the way, or you were partway through threading when you asked.
- Each press of an arrow key, or of the dial's "+" or "−", is a setting of its own. So the card closes
  at the first that suits.
- The card stays when you pull, guess, look at another seam, choose the same scrap again, or press
  "Sew a test seam" on a machine that can't sew. Asking moves the keyboard's focus to it.
- The earlier page can't read a job that has a stitch setting or the sixth guess in it. If it's still
  open in another tab and opens such a job, it starts that job afresh.

## The code

    stet run --watch    # serves the page, and needs Node 22.15 or later
    stet test           # runs the tests, some of which need Chromium
    stet test --scripts # also runs those in test/, which drive the built page in Chromium
    stet prove          # proves the claims
    stet release        # writes the site to site/dist

In site/src, rules/ has the machine and its stitches, with no vars or views. bench.stet holds
the state, and saving.stet and progress.stet keep it in the browser. words/ has what the page says,
pictures/ draws, and views/ has the panels and their controls.

The page uses Stet's look, icons, tabs, menus, tooltips, floating panel, dialog, data table and
zoomable frame. It leaves out toasts, since its messages belong beside the machine and have to stay
while they're acted on, and a toast for Undo could be dismissed early or cover the guesses; extra/undo,
since there's only one step and no redo; shortcuts, since each action is a button or a slider that the
keyboard already reaches; and panes, since both pictures have a fixed shape.
