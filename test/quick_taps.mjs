#!/usr/bin/env node
// Taps on the picture's numbers thread their guides, however small the phone and quick the taps.
import assert from "node:assert/strict";
import { withChromium } from "./support/chromium.mjs";

const guides = ["top_guide", "discs", "check_spring", "take_up", "bar_guide", "eye"];

// Opens From the spool, ready to thread, and finds the middles of the six numbers.
async function openSpool(open, device) {
  const tab = await open({ height: 740, touch: true, ...device });
  for (const label of ["From the spool", "Foot up", "Universal 80"]) await tab.choose(label);
  await tab.middleOf(".stage");
  const numbers = [];
  for (const guide of guides) numbers.push(await tab.middleOf(`.marker-${guide} .numeral`));
  return { tab, numbers };
}

const threaded = (tab) => tab.run(() => document.querySelectorAll(".guides [aria-pressed=true]").length);

async function sixTapsThreadTheMachine(open) {
  for (const width of [320, 360]) {
    const { tab, numbers } = await openSpool(open, { width });
    await tab.tap(numbers);
    assert.deepEqual({ width, threaded: await threaded(tab) }, { width, threaded: 6 });
    const discs = await tab.run(() => document.querySelector(".lens-discs").ariaLabel);
    assert.equal(discs, "The discs are apart, with the thread between them.");
    await tab.close();
  }
}

// Runs in the page, and names each number or sign on the picture whose middle something else covers.
function covered() {
  return [...document.querySelectorAll(".stage .numeral")].flatMap((numeral) => {
    const box = numeral.getBoundingClientRect();
    const onTop = document.elementFromPoint(box.x + box.width / 2, box.y + box.height / 2);
    return numeral.closest(".target").contains(onTop) ? [] : [numeral.parentElement.textContent];
  });
}

// A double tap threads each guide once, and then quick taps take the thread out and in again.
async function everyTapOnANumberCounts(open) {
  const wrong = [];
  for (const [width, font, radius] of [[320, 16, 12], [320, 24, 1], [360, 20, 12], [430, 24, 12]]) {
    const { tab, numbers } = await openSpool(open, { width, font });
    async function expectThreaded(count) {
      const [found, hidden] = [await threaded(tab), await tab.run(covered)];
      if (found == count && hidden.length == 0) return;
      wrong.push(`${width} wide, font ${font}: ${found} threaded for ${count}, covered [${hidden}]`);
    }

    for (const [index, number] of numbers.entries()) {
      await expectThreaded(index);
      await tab.tap([number, number], { gap: 120, radius });
    }
    await expectThreaded(6);
    await tab.tap([numbers[5], numbers[4], numbers[3]], { gap: 150, radius });
    await expectThreaded(3);
    await tab.tap([numbers[2], numbers[1], numbers[0]], { gap: 150, radius });
    await expectThreaded(0);
    await tab.tap(numbers, { gap: 150, radius });
    await expectThreaded(6);
    await tab.close();
  }
  assert.deepEqual(wrong, []);
}

await withChromium(async (open) => {
  await everyTapOnANumberCounts(open);
  await sixTapsThreadTheMachine(open);
});
