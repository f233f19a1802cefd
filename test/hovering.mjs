#!/usr/bin/env node
// Hovers at the frost line all through the largest order, and times the verdict in the built page.
import assert from "node:assert/strict";
import { runInPage } from "./chromium.mjs";

// How many ticks Space is down and up for, by turns. A pilot that's quicker than any person flew
// this, so it makes twice the rings that a player could.
const ticks = [
  146, 238, 22, 60, 12, 20, 10, 18, 8, 10, 10, 18, 10, 14, 10, 10, 12, 12, 16, 24, 20, 28, 24, 24,
  26, 22, 32, 20, 38, 20, 42, 18, 36, 14, 18, 14, 24, 14, 22, 14, 22, 12, 14, 16, 24, 20, 28, 26,
  24, 30, 22, 38, 18, 32, 14, 22, 14, 28, 12, 22, 10, 16, 8, 12, 10, 20, 8, 14, 8, 14, 8, 16, 8, 18,
  8, 16, 6, 8, 6, 8, 8, 12, 8, 8, 10, 12, 12, 18, 16, 26, 18, 26, 20, 26, 26, 24, 30, 20, 32, 18,
  34, 16, 28, 14, 24, 12, 20, 12, 22, 10, 16, 10, 16, 10, 16, 12, 14, 14, 20, 18, 30, 20, 28, 22,
  24, 28, 22, 32, 18, 30, 16, 26, 14, 26, 12, 22, 12, 28, 8, 10, 10, 26, 8, 14, 6, 4, 2, 4, 4, 4, 4,
  2, 6, 16, 8, 8, 10, 14, 12, 18, 14, 20, 14, 16, 16, 20, 20, 30, 26, 22, 28, 20, 36, 16, 26, 14,
  28, 10, 14, 10, 22, 8, 14, 6, 8, 6, 12, 2, 2, 6, 16, 6, 20, 2, 2, 4, 2, 4, 8, 6, 8, 8, 12, 10, 20,
  10, 14, 10, 12, 10, 12, 10, 10, 12, 16, 14, 20, 16, 22, 18, 24, 22, 28, 28, 24, 32, 20, 40, 16,
  28, 14, 24, 10, 12, 14, 20, 20, 34, 24, 26, 28, 22, 34, 18, 40, 12, 20, 10, 32, 2, 2, 4, 6, 4,
];

// This runs in the page, at ten frames a second.
async function player({ all, text, saved, click, framesWithPresses, timed }, { times }) {
  const frame = framesWithPresses(" ", times);
  await click("Order book", "The Coronation Orb");
  let judging, showing;
  for (let now = 0; now < 30_000 && !showing; now += 100) {
    const took = await timed(() => frame(now));
    if (text(".too-heavy")) judging ??= took;
    if (text(".verdict")) showing = took;
  }

  const made = all("tbody td:nth-child(2)").map((cell) => cell.textContent);
  return { judging, showing, made, saved: saved("vault").best.orb.rings.length };
}

let time = 200;
const times = [time, ...ticks.map((count) => (time += (count * 1000) / 240))];
const { judging, showing, made, saved } = await runInPage(player, { plan: { times } });
console.log(`${saved} rings were judged in ${Math.round(judging)} ms, and shown in ${Math.round(showing)} ms`);

const ringsIn = (cell) => (cell === "missing" ? 0 : Number(cell.match(/in (\d+) pieces/)?.[1] ?? 1));
assert.equal(saved, 313);
assert.equal(made.reduce((sum, cell) => sum + ringsIn(cell), 0), 313);

// Each of these is a whole frame, and the limit leaves room for a slow, busy machine.
assert.ok(judging + showing < 3000);
