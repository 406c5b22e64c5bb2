# Sewing Machine Test Seams

Loops are piling up under the cloth, and it's probably not the bobbin. On this page you thread and
adjust a simulated sewing machine, and read both sides of each test seam to find out why the
stitches look wrong.

It's written in Stet, and runs in the browser with no server. Stet's pages are experimental, and
this one has been tried only in Chromium.

## Using it

1. **Pick a job.** Eight machines come in with a story. Mystery has faults chosen at random, and in
   Free play you make the trouble yourself.
2. **Read the seam.** Its top, cross section and underside line up stitch by stitch. Press a stitch
   to learn where its threads lock, or watch it being made in slow motion.
3. **Say what's to blame.** The debrief then pins each loop, knot, pucker and skipped stitch to its
   cause.
4. **Put it right.** Drag the thread through its guides, or press them in order. Pressing one that's
   threaded pulls the thread back out. Fit a needle, set the tension, and ask for a hint if you like.
5. **Sew again.** A flawless seam on the job's own fabric finishes the job. The notebook shows what
   each change did, or didn't do.

The browser remembers which jobs are done. The machines and their seams last until a reload.

## The rules, and what's proved

These are proved for every state of the machine. The files are in site/src/rules. What counts as a
fault is defined in fault.stet, which the claims take on trust.

- **Guides are visited in their listed order.** The thread gets to a guide only when it has visited
  all the earlier ones. The next guide is never refused, unless it's the eye of a missing needle, and
  a refused step changes nothing (machine.stet).
- **The thread enters the tension discs just when it's led to them with the foot raised.** Nothing
  else puts it there, not even raising the foot afterward (machine.stet).
- **Otherwise the dial does nothing:** every stitch is the same at any setting (sewing.stet).
- **Hints address a threading error before any change of tension.** While either thread is wrong, the
  hint is about a thread or a missing needle. A hint is always about a real fault, never says to
  thread closed discs, and suggests only a tension that suits the fabric (hint.stet).
- **The debrief gives a cause for every flaw,** and that cause really was wrong with the machine that
  sewed the seam. It never blames the bobbin for loops underneath, or the dial while the thread is
  outside the discs (seam.stet).
- **A seam is flawless just when the machine has no fault,** and tightening the dial never moves a
  lock downward (sewing.stet).

These are only tested:

- How deep each lock is, which stitches skip or pucker, and which of several real faults is named
  for a flaw.
- That following the hints always ends in a flawless seam.
- That each job has the faults in its story, and that a mystery machine always has one.
- All that the page draws and says, the judging of guesses, dragging, the notebook and saving.

## Where the brief was silent

- The forces and the fabric chart were chosen to teach, and weren't measured. The cross section
  enlarges thin cloth more than thick. The same machine always sews the same seam.
- You can't skip a guide, but a thread can jump out of the take-up lever or the needle guide later.
  It then has to be pulled back to that guide and led on in order.
- Changing or turning the needle unthreads its eye.
- The machine will sew with its foot up. The discs are then apart, so it makes loops underneath.

## The code

    stet run --watch    # serves the page, and needs Node 22.15 or later
    stet test           # runs the tests, some of which need Chromium
    stet prove          # proves the claims
    stet release        # writes the site to site/dist

In site/src, rules/ has the machine and its stitches, with no vars or views. bench.stet and
progress.stet hold the state, words/ has what the page says, pictures/ draws, and views/ has the
panels and their controls.

The page uses Stet's look, icons, tabs, menus, tooltips, dialog, data table and zoomable frame. It
leaves out toasts, since its messages belong beside the machine and have to stay while they're acted
on; shortcuts, since each action is a button or a slider that the keyboard already reaches; and
panes, since both pictures have a fixed shape.
