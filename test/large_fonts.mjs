#!/usr/bin/env node
// The controls show whole, whatever the browser's default font size.
import assert from "node:assert/strict";
import { withChromium } from "./support/chromium.mjs";

// Runs in the page, and names each match that's cut off at the side, or whose words spill out of it.
function cutOff(selector) {
  const page = document.documentElement;
  const spills = (element) => element.scrollWidth > element.clientWidth + 1;

  // Only the window can cut off a dialog or a menu.
  const around = (element) => (element.matches(":modal, :popover-open") ? page : element.parentElement);

  function isWhole(control) {
    const box = control.getBoundingClientRect();
    for (let frame = around(control); frame; frame = around(frame)) {
      const { overflowX } = getComputedStyle(frame);
      const edges = frame.getBoundingClientRect();

      // The row of jobs and the notebook scroll sideways, so there it only has to fit.
      if (overflowX == "auto" && frame.closest("#jobs, .notebook")) return box.width <= edges.width;
      const clips = overflowX != "visible" || frame == page;
      if (clips && (box.left < edges.left - 0.5 || box.right > edges.right + 0.5)) return false;
    }
    return true;
  }

  const controls = [...document.querySelectorAll(selector)].filter((it) => it.checkVisibility());
  if (controls.length < 6) throw Error("the controls are missing");
  const cut = controls.filter((it) => spills(it) || !isWhole(it));
  return cut.map((it) => it.ariaLabel ?? it.textContent).concat(spills(page) ? ["the page"] : []);
}

async function theGuidesShowInTShirt(open) {
  const eye = ".guides [aria-label='Needle’s eye']";
  for (const font of [20, 24]) {
    for (const width of [320, 390, 1280, 1366, 1440]) {
      const tab = await open({ width, font });
      for (const label of ["T-shirt", "Ballpoint 80"]) await tab.choose(label);
      assert.deepEqual({ font, width, cut: await tab.run(cutOff, ".guides button") }, { font, width, cut: [] });
      const isThreaded = () => tab.run((eye) => document.querySelector(eye).ariaPressed, eye);
      assert.equal(await isThreaded(), "false");
      await tab.click(await tab.middleOf(eye));
      assert.equal(await isThreaded(), "true");
      await tab.close();
    }
  }
}

// Between them, these presses bring up every kind of control.
const screens = [
  ["Free play", "Start over", "Make trouble"],
  ["Mystery", "Hint", "Slow motion"],
  ["Jeans", "Just tell me"],
  ["Coat", "Rethread bobbin", "Sew a test seam", "Seam 2"],
];

async function everyControlShowsWhole(open) {
  const firstWidths = {};
  for (const font of [16, 20, 24]) {
    for (const presses of screens) {
      const tab = await open({ width: 320, font, touch: presses != screens[0] });
      for (const label of presses) await tab.choose(label);
      for (let width = 320; width <= 1920; width += width < 480 ? 10 : 40) {
        await tab.resize(width);
        for (const name of await tab.run(cutOff, "button, input, [role=menuitem]")) {
          firstWidths[`${name}, with a font of ${font}`] ??= width;
        }
      }
      await tab.close();
    }
  }
  assert.deepEqual(firstWidths, {});
}

await withChromium(async (open) => {
  await everyControlShowsWhole(open);
  await theGuidesShowInTShirt(open);
});
