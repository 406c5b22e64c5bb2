#!/usr/bin/env node
// The controls show whole, whatever the browser's default font size.
import assert from "node:assert/strict";
import { withChromium } from "./support/chromium.mjs";

// Runs in the page, and names each match that's cut off at the side.
function cutOff(selector) {
  const page = document.documentElement;
  const names = page.scrollWidth > page.clientWidth ? ["the page scrolls sideways"] : [];
  for (const control of document.querySelectorAll(selector)) {
    const box = control.getBoundingClientRect();
    const frame = control.closest(".panel").getBoundingClientRect();
    if (box.left < frame.left || box.right > frame.right) names.push(control.ariaLabel);
  }
  return names;
}

async function theGuidesShowInTShirt(open) {
  const eye = ".guides [aria-label='Needle’s eye']";
  for (const font of [20, 24]) {
    for (const width of [320, 390, 1280, 1366, 1440]) {
      const tab = await open({ width, font });
      for (const label of ["T-shirt", "Ballpoint 80"]) await tab.choose(label);
      assert.deepEqual({ font, width, cut: await tab.run(cutOff, ".guides button") }, { font, width, cut: [] });
      const isThreaded = () => tab.run((eye) => document.querySelector(eye).ariaPressed, eye);
      assert.equal(await isThreaded(), "false");
      await tab.click(await tab.middleOf(eye));
      assert.equal(await isThreaded(), "true");
      await tab.close();
    }
  }
}

await withChromium(async (open) => {
  await theGuidesShowInTShirt(open);
});
