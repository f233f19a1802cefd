#!/usr/bin/env node
// Resumes a shift that's longer than a player could make it, in the built page. It clocks off and
// goes back to work, flies a repair until the storm dies, and times the frames, some of which save
// the whole ledger.
import assert from "node:assert/strict";
import { runInPage } from "./chromium.mjs";
import { savedShift } from "./saves.mjs";

// Each stone has as many rings as the one in hovering.mjs.
const rings = Array.from({ length: 313 }, (_, i) => ({ ice: i % 2 ? "cloudy" : "clear", thickness: 90 }));

// These jobs earn 16 seconds each, so six are left.
const shift = savedShift({ scores: Array(29).fill(100), rings, secondsFlown: 60 + 29 * 16 - 6 });

// This runs in the page.
async function player({ all, text, saved, click, frame, press, release, timed }, { rate }) {
  await click("Order book", "Resume at job 30", "Order book", "Clock off");
  const goingBack = await timed(() => click("Back to work"));
  await press(" ", 0);
  await release(" ", 0);
  const took = [];
  let isHeld, secondsFlown;
  for (let count = 1; count < 10 * rate && !text(".ledger"); count++) {
    const now = (count * 1000) / rate;
    took.push(await timed(() => frame(now)));
    if (text(".advice").includes("lost")) secondsFlown ??= count / rate;
    if (text(".advice").includes("Climb now") && !isHeld) {
      await press(" ", now);
      isHeld = true;
    }
  }

  const showing = took.pop();
  return { took, showing, goingBack, secondsFlown, best: saved("records").best, stones: all(".ledger .slice").length };
}

for (const rate of [10, 60]) {
  const { took, showing, goingBack, secondsFlown, best, stones } = await runInPage(player, { plan: { rate }, shift });
  took.sort((a, b) => a - b);
  const [usual, slowest] = [took[took.length >> 1], took.at(-1)].map(Math.round);
  console.log(`At ${rate} a second, a frame took ${usual} ms, the slowest ${slowest} and the ledger's ${Math.round(showing)}`);
  console.log(`Going back to work took ${Math.round(goingBack)} ms`);

  // These jobs order 202 rings, and the repairs among them 64.
  assert.equal(secondsFlown, 6);
  assert.equal(stones, 29);
  assert.deepEqual(best.map((record) => record.crowns), [26_600]);

  // The limit leaves room for a slow, busy machine.
  assert.ok(slowest < 3000 && showing < 10_000 && goingBack < 10_000);
}
