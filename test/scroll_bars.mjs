#!/usr/bin/env node
// Looks at each screen of the built page with a desktop's scroll bars, which take up room. Every
// column fits in these windows, so no part of the page may scroll sideways.
import assert from "node:assert/strict";
import { drivePage } from "./chromium.mjs";
import { savedShift } from "./saves.mjs";

// Some usual windows, and then a spread from the smallest upward.
const windows = [[800, 600], [768, 1024], [1280, 800], [1920, 1000], [360, 640], [560, 320], [760, 320]];
for (const width of [320, 440, 559, 560, 759, 760, 1000]) windows.push(...[440, 519, 520, 700].map((height) => [width, height]));

const shift = savedShift({ number: 9999, scores: Array(12).fill(100) });

// This runs in the page. `bar` is how wide a part's up-and-down scroll bar is.
function partsThatScroll() {
  return [...document.querySelectorAll("*")]
    .filter((part) => /auto|scroll/.test(getComputedStyle(part).overflowX))
    .map((part) => ({
      name: part.classList[0] ?? part.localName,
      spill: part.scrollWidth - part.clientWidth,
      bar: part.offsetWidth - part.clientWidth - 2 * part.clientLeft,
    }));
}

await drivePage([], async (tab) => {
  const spills = [];

  // Returns the parts that scroll up and down, in any of the windows.
  async function look(screen, selector) {
    await tab.waitFor(selector);
    const scrolling = new Set();
    for (const [width, height] of windows) {
      await tab.resize(width, height);
      for (const { name, spill, bar } of await tab.run(partsThatScroll)) {
        if (spill > 0) spills.push(`${screen}'s ${name}, by ${spill} px at ${width} by ${height}`);
        if (bar > 1) scrolling.add(name);
      }
    }

    return scrolling;
  }

  await tab.loadWithShift(shift);
  await look("the storm", ".updraft");
  await tab.resize(320, 440);
  await tab.holdSpace();
  assert.ok((await look("the verdict", ".verdict")).has("marks"));
  await tab.click("Order book", "Clock off");
  assert.ok((await look("the ledger", ".ledger")).has("entries"));
  await tab.waitFor('.ledger .primary:not([aria-disabled="true"])');
  await tab.click("Same shift again", "Order book");
  await look("the order book", ".best-shifts table");
  await tab.click("Resume at job 1", "How to play");
  await look("the help", ".help");
  assert.equal(spills.length, 0, `${spills.length} parts scroll sideways: ${spills.slice(0, 5).join("; ")}`);
});
