# Reviews

## 2027-01-08, at e8c5c87

I found one bug. I ran the built page in Chromium, with a mouse and with emulated touch.

### Bug: a double click or tap that closes the hint card also changes another setting

In each case, start in a fresh browser, and have the card and the control both on screen. The two
presses land on the same spot, about 120 ms apart.

1. **A guide, with a mouse, at 1024 by 768.** In Clunk, press "Just tell me", and ask how to mend
   "Thread out of the take-up lever". Press 4, 4 and 5 as the card says, and then double-click the
   middle of "Needle’s eye" in the row of guides.
   - Right: the eye is threaded and the tension stays at 4, so the next seam has just the blunt
     needle's 2 skips. README.md says that a double click on a guide counts as one press.
   - Seen: **the tension goes to 8.** The next seam has "12 knots on top, 2 skipped stitches,
     7 puckers". It's the same at 960 and 1000 wide, but not at 1100, 1280, 1366 or 1440.
2. **The foot, on a phone (390 by 800).** In Bird’s nest, tap "Just tell me", ask how to mend its
   cause, and do as the card says. At "Lower the presser foot.", double-tap the middle of "Foot down".
   - Right: the foot is down, and the next seam finishes the job. She has done only what the card
     said, and README.md says that this adds no other fault.
   - Seen: **the tension goes from 4 to 7.** The next seam has "14 knots on top, 7 puckers".
3. **A slider, on the same phone.** In Curtain, tap "Just tell me", and ask about the tension. At
   "Set the upper tension to 2.", double-tap the slider at 2.
   - Right: the tension is 2, and nothing else changes.
   - Seen: **a Universal 80 replaces the Fine 70,** and "Sew a test seam" says "It can’t sew yet."
     Once the eye is rethreaded, the seam has 3 puckers. It's the same with the card from "Hint", and
     with taps 80 to 300 ms apart. In Cushion at 360 by 740, a double tap on the length changes the
     scrap to jersey.

With no card open, the same presses in those three jobs change nothing else. The stray change is
saved, and the notebook lists it as hers.

### For the owner to decide

README.md names each of these. I tried them, and each loses work.

- **Should a second tab be able to wipe a job's seams without warning?** Open Coat in two tabs. In
  one, rethread the bobbin and sew twice. In the other, press "Just tell me". Reload the first: both
  new seams are gone, though the tick stays.
- **Should a look at another job end Undo?** In Coat, sew, and press "Start over", "Jeans" and "Coat".
  The wiped work can't be brought back.
- **Should she be told when saved work can't be read?** With Coat's saved text cut short, a reload
  starts the job afresh, says nothing, and writes over that text.

### Tried, and found right

- The proved rules, on the page. For 1,500 random machines, the pull's result and "Nothing was wrong"
  matched a separate model. The dial did nothing outside the discs, and loops underneath were never
  put down to the bobbin. From 60 of them, the hints led to a good seam, with the dial last.
- 11,000 random actions in all the jobs, with 12 reloads that each kept the work. Among them she asked
  277 times, about 15 different causes. Asking changed nothing that's saved, and obeying the card
  always cured the cause and left the machine threaded.
- The card coming on screen, at widths from 320 to 1366. Dragging the thread with the foot up and down.
- A reload during a seam, wiping twice and then Undo, and full or blocked storage.
- A notebook of 1,000 seams, where a press takes under 0.1 s.

I didn't try a real phone, another browser, or a tab of the earlier page.
