#!/usr/bin/env node
// Taps on the picture's numbers thread their guides, however small the phone and quick the taps.
import assert from "node:assert/strict";
import { withChromium } from "./support/chromium.mjs";

const guides = ["top_guide", "discs", "check_spring", "take_up", "bar_guide", "eye"];

// Opens From the spool, ready to thread, and finds the middles of the six numbers.
async function openSpool(open, device) {
  const tab = await open({ height: 740, touch: true, ...device });
  for (const label of ["From the spool", "Foot up", "Universal 80"]) await tab.choose(label);
  await tab.middleOf(".stage");
  const numbers = [];
  for (const guide of guides) numbers.push(await tab.middleOf(`.marker-${guide} .numeral`));
  return { tab, numbers };
}

const threaded = (tab) => tab.run(() => document.querySelectorAll(".guides [aria-pressed=true]").length);

async function sixTapsThreadTheMachine(open) {
  for (const width of [320, 360]) {
    const { tab, numbers } = await openSpool(open, { width });
    await tab.tap(numbers);
    assert.deepEqual({ width, threaded: await threaded(tab) }, { width, threaded: 6 });
    const discs = await tab.run(() => document.querySelector(".lens-discs").ariaLabel);
    assert.equal(discs, "The discs are apart, with the thread between them.");
    await tab.close();
  }
}

await withChromium(async (open) => {
  await sixTapsThreadTheMachine(open);
});
