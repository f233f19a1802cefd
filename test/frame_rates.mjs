#!/usr/bin/env node
// Plays the built page in Chromium, to see that the same presses make the same stone at any frame
// rate. A page test can't show that, since its browser draws a frame with every press.
import assert from "node:assert/strict";
import { runInPage } from "./chromium.mjs";

const rates = [10, 30, 60, 144];

// This runs in the page. The `control` goes down and up by turns, at these `times` in milliseconds.
// It returns the stone that was saved.
async function player({ waitFor, framesWithPresses, saved }, { rate, control, times }) {
  const frame = framesWithPresses(control, times);
  await waitFor(".updraft");

  // After the last press, ten frames a second are quicker.
  for (let now = 0; now < 20_000 && !saved("vault"); now += now > times.at(-1) ? 100 : 1000 / rate) await frame(now);
  return saved("vault").best.eye;
}

async function expectOneStone(plan) {
  const stones = await Promise.all(rates.map((rate) => runInPage(player, { plan: { ...plan, rate } })));
  console.log(`At ${rates} frames a second, ${JSON.stringify(plan)} scores ${stones.map((stone) => stone.score)}`);
  for (const stone of stones) assert.deepEqual(stone, stones[0]);
}

// Twelve short presses hover in the wet air, and then a hold finishes the stone.
const hovering = Array.from({ length: 12 }, (_, i) => [210 + i * 200, 295 + i * 200]);
await expectOneStone({ control: " ", times: [...hovering.flat(), 2610] });

// Each control gets its own drawn presses, some of them shorter than any frame.
let seed = 1;
const below = (limit) => (seed = (seed * 48_271) % 2_147_483_647) % limit;
for (const control of [" ", "ArrowUp", "Enter", "pointer"]) {
  let time = 200;
  const times = Array.from({ length: 31 }, () => (time += 1 + below(below(3) ? 200 : 6)));
  await expectOneStone({ control, times });
}
