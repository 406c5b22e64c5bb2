# Reviews

## 2027-01-08, at e8c5c87

I found one bug. I ran the built page in Chromium, with a mouse and with emulated touch.

### Bug: a double click or tap that closes the hint card also changes another setting

In each case, start in a fresh browser, and have the card and the control both on screen. The two
presses land on the same spot, about 120 ms apart.

1. **A guide, with a mouse, at 1024 by 768.** In Clunk, press "Just tell me", and ask how to mend
   "Thread out of the take-up lever". Press 4, 4 and 5 as the card says, and then double-click the
   middle of "Needle’s eye" in the row of guides.
   - Right: the eye is threaded and the tension stays at 4, so the next seam has just the blunt
     needle's 2 skips. README.md says that a double click on a guide counts as one press.
   - Seen: **the tension goes to 8.** The next seam has "12 knots on top, 2 skipped stitches,
     7 puckers". It's the same at 960 and 1000 wide, but not at 1100, 1280, 1366 or 1440.
2. **The foot, on a phone (390 by 800).** In Bird’s nest, tap "Just tell me", ask how to mend its
   cause, and do as the card says. At "Lower the presser foot.", double-tap the middle of "Foot down".
   - Right: the foot is down, and the next seam finishes the job. She has done only what the card
     said, and README.md says that this adds no other fault.
   - Seen: **the tension goes from 4 to 7.** The next seam has "14 knots on top, 7 puckers".
3. **A slider, on the same phone.** In Curtain, tap "Just tell me", and ask about the tension. At
   "Set the upper tension to 2.", double-tap the slider at 2.
   - Right: the tension is 2, and nothing else changes.
   - Seen: **a Universal 80 replaces the Fine 70,** and "Sew a test seam" says "It can’t sew yet."
     Once the eye is rethreaded, the seam has 3 puckers. It's the same with the card from "Hint", and
     with taps 80 to 300 ms apart. In Cushion at 360 by 740, a double tap on the length changes the
     scrap to jersey.

With no card open, the same presses in those three jobs change nothing else. The stray change is
saved, and the notebook lists it as hers.

### For the owner to decide

README.md names each of these. I tried them, and each loses work.

- **Should a second tab be able to wipe a job's seams without warning?** Open Coat in two tabs. In
  one, rethread the bobbin and sew twice. In the other, press "Just tell me". Reload the first: both
  new seams are gone, though the tick stays.
- **Should a look at another job end Undo?** In Coat, sew, and press "Start over", "Jeans" and "Coat".
  The wiped work can't be brought back.
- **Should she be told when saved work can't be read?** With Coat's saved text cut short, a reload
  starts the job afresh, says nothing, and writes over that text.

### Tried, and found right

- The proved rules, on the page. For 1,500 random machines, the pull's result and "Nothing was wrong"
  matched a separate model. The dial did nothing outside the discs, and loops underneath were never
  put down to the bobbin. From 60 of them, the hints led to a good seam, with the dial last.
- 11,000 random actions in all the jobs, with 12 reloads that each kept the work. Among them she asked
  277 times, about 15 different causes. Asking changed nothing that's saved, and obeying the card
  always cured the cause and left the machine threaded.
- The card coming on screen, at widths from 320 to 1366. Dragging the thread with the foot up and down.
- A reload during a seam, wiping twice and then Undo, and full or blocked storage.
- A notebook of 1,000 seams, where a press takes under 0.1 s.

I didn't try a real phone, another browser, or a tab of the earlier page.

## 2027-01-08, a second review, at 22ef212

I looked where the review above didn't, and found two more bugs, of which the second is small. I ran
the release build in Chromium, with a mouse, the keyboard and emulated touch. The bug above is still
there: its first case still turns the tension to 8.

### Bug: a pinch or a two-finger scroll that starts on a slider changes its setting

On a phone (390 by 800, with touch), in a fresh browser, open Coat and tap "Rethread bobbin". Put one
finger on the tension's slider, near its "Tight" end, and another 40 px below it and 50 px to the left.
Move both 150 px straight down, lift them, and sew.

- Right: the page scrolls, the tension stays at 5, and the seam finishes the job. README.md says "A
  scroll that starts on either slider doesn't change its setting." The same gesture on "Rethread
  bobbin" does scroll, and changes nothing.
- Seen: the page doesn't move, and **the tension goes from 5 to 9.** The seam has "14 knots on top,
  7 puckers". The change is saved, and the notebook lists "Dial 5 → 9" as hers.

A pinch to zoom in does the same, with the second finger 70 px below the first, and the two spread
straight up and down. On the length's slider, either gesture takes the length from 2.5 to 4, so the
seam has no flaws but doesn't finish the job. All of this is the same at 360 by 740 and 820 by 1180.

### Bug: with the browser's font set large, guide 6 is cut off the row of guides

Set the browser's default font size to 24 px, which is Chromium's "Very large". In a window 1280 wide,
open T-shirt and fit the Ballpoint 80. The page says "Next, thread the needle’s eye."

- Right: all six guides are in the row, as they are with that font at 1024 or 1680 wide.
- Seen: **the row ends partway through guide 5,** and doesn't scroll. "Needle’s eye" is wholly out of
  sight, and at 1366 wide only a tenth of it shows. She can still thread it on the picture.

### For the owner to decide

README.md names both of these, and I tried them. The three questions above are still open.

- **Should a tab of the earlier page be able to wipe a job just by opening it?** Leave a tab of the
  page from b436659 open. In a tab of today's page, finish T-shirt at seam 3, with a zigzag. Press
  "T-shirt" in the old tab, and reload the new one: only seam 1 is left. If the job has a pull but no
  stitch setting, it survives the look, but any change in the old tab makes the seam "Not pulled".
- **Should the card close when she overshoots?** In Jeans, press "Just tell me", and ask about the
  tension. At "Set the upper tension to 6.", click the slider at 8. The card closes as it does for 6,
  and the next seam has 10 knots on top.

### Tried, and found right

- Double presses with no card open, on "Next job", "Seam 1" and the rest, "Start over", "Another
  machine", three of the guesses, the pull, "Hint", "Slow motion" and "Sew a test seam", at six sizes
  of screen. None saved anything that one press didn't.
- One-finger scrolls from each slider: slanted up to 44 degrees, curved, after a long rest, and during
  a fling.
- The order of Tab, and holding Enter or Space on ten buttons that go away, open something or sew.
- Slow motion, on all 14 stitches of eight jobs, right through the handwheel. It always ended with the
  words of that stitch's reading.
- Picking a stitch on the magnified mat, dark mode, the notebook from 600 to 1920 wide, and leaving
  the page in the middle of a seam and coming back.

### Also noticed

- The test at site/src/views/controls.tests:26 failed once, in a full `stet release`: the mouse's
  tooltip wasn't there after its wait of 1 s. It then passed three times alone. I didn't find the
  cause, and it could turn the gate red.
- Small phones miss some taps on the picture's numbers. At 360 wide, a tap on 6 a quarter of a second
  after 5 does nothing. At 320, so does a tap on 3 when it's next. Neither changes anything else.

I didn't try a real phone, a stylus, a screen reader or another browser.
