#!/usr/bin/env node
// Plays the built page in Chromium, to see that the same presses make the same stone at any frame
// rate. A page test can't show that, since its browser draws a frame with every press.
import assert from "node:assert/strict";
import { runInPage } from "./chromium.mjs";

const rates = [10, 30, 60, 144];

// This runs in the page, and supplies its frames. The `control` goes down and up by turns, at these
// `times` in milliseconds. It returns the stone that was saved.
async function player({ rate, control, times }) {
  const settle = () => new Promise((resolve) => setTimeout(resolve));
  const vault = () => Object.values(localStorage).find((text) => text.includes("rings"));
  const waiting = [];
  window.requestAnimationFrame = (callback) => waiting.push(callback);

  function send(isDown, time) {
    const event =
      control === "pointer"
        ? new PointerEvent(isDown ? "pointerdown" : "pointerup", { pointerId: 1, bubbles: true })
        : new KeyboardEvent(isDown ? "keydown" : "keyup", { key: control, bubbles: true });
    Object.defineProperty(event, "timeStamp", { value: time });
    document.querySelector(".updraft").dispatchEvent(event);
  }

  while (!document.querySelector(".updraft")) await settle();
  for (let now = 0, sent = 0; now < 20_000 && !vault(); now += sent < times.length ? 1000 / rate : 100) {
    for (; times[sent] < now; sent++) send(sent % 2 === 0, times[sent]);
    for (const callback of waiting.splice(0)) callback(now);
    await settle();
  }

  return JSON.parse(vault()).best.eye;
}

async function expectOneStone(plan) {
  const stones = await Promise.all(rates.map((rate) => runInPage(player, { ...plan, rate })));
  console.log(`At ${rates} frames a second, ${JSON.stringify(plan)} scores ${stones.map((stone) => stone.score)}`);
  for (const stone of stones) assert.deepEqual(stone, stones[0]);
}

// Twelve taps hover in the wet air, and then a hold finishes the stone.
const taps = Array.from({ length: 12 }, (_, tap) => [210 + tap * 200, 295 + tap * 200]);
await expectOneStone({ control: " ", times: [...taps.flat(), 2610] });

// Each control gets its own drawn presses, some of them shorter than any frame.
let seed = 1;
const below = (limit) => (seed = (seed * 48_271) % 2_147_483_647) % limit;
for (const control of [" ", "ArrowUp", "Enter", "pointer"]) {
  let time = 200;
  const times = Array.from({ length: 31 }, () => (time += 1 + below(below(3) ? 200 : 6)));
  await expectOneStone({ control, times });
}
