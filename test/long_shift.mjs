#!/usr/bin/env node
// Resumes a shift that's longer than a player could make it, in the built page. It clocks off and
// goes back to work, flies a repair until the storm dies, and times the frames, some of which save
// the whole ledger.
import assert from "node:assert/strict";
import { runInPage } from "./chromium.mjs";

// Each stone has as many rings as the one in hovering.mjs.
const rings = Array.from({ length: 313 }, (_, i) => ({ ice: i % 2 ? "cloudy" : "clear", thickness: 90 }));
const ledger = Array.from({ length: 29 }, (_, i) => ({ job: i + 1, score: 100, rings }));
const shift = { id: "long", number: 77, ledger, ticks_flown: (60 + 29 * 16 - 6) * 240 };

// This runs in the page, and supplies its frames.
async function player({ shift, rate }) {
  const settle = () => new Promise((resolve) => setTimeout(resolve));
  const realTime = async () => Number(await (await fetch("/now")).text());
  const all = (selector) => [...document.querySelectorAll(selector)];
  const waiting = [];
  window.requestAnimationFrame = (callback) => waiting.push(callback);
  localStorage.setItem("shift", JSON.stringify({ shift }));

  async function click(text) {
    const button = () => all("button").find(({ textContent }) => textContent.includes(text));
    while (!button()) await settle();
    button().click();
    await settle();
  }

  function send(kind, time) {
    const event = new KeyboardEvent(kind, { key: " ", bubbles: true });
    Object.defineProperty(event, "timeStamp", { value: time });
    document.querySelector("main").dispatchEvent(event);
  }

  await click("Order book");
  await click("Resume at job 30");
  for (const label of ["Order book", "Clock off"]) await click(label);
  const clockedOff = await realTime();
  await click("Back to work");
  const goingBack = (await realTime()) - clockedOff;
  send("keydown", 0);
  send("keyup", 0);
  const took = [];
  let isHeld, secondsFlown;
  for (let frame = 1; frame < 10 * rate && !all(".ledger").length; frame++) {
    const [start, now] = [await realTime(), (frame * 1000) / rate];
    for (const callback of waiting.splice(0)) callback(now);
    await settle();
    took.push((await realTime()) - start);

    const advice = all(".advice")[0].textContent;
    if (advice.includes("lost")) secondsFlown ??= frame / rate;
    if (advice.includes("Climb now") && !isHeld) {
      send("keydown", now);
      isHeld = true;
    }
  }

  const { best } = JSON.parse(localStorage.getItem("records"));
  const showing = took.pop();
  return { took, showing, goingBack, secondsFlown, best, stones: all(".ledger .slice").length };
}

for (const rate of [10, 60]) {
  const { took, showing, goingBack, secondsFlown, best, stones } = await runInPage(player, { shift, rate });
  took.sort((a, b) => a - b);
  const [usual, slowest] = [took[took.length >> 1], took.at(-1)].map(Math.round);
  console.log(`At ${rate} a second, a frame took ${usual} ms, the slowest ${slowest} and the ledger's ${Math.round(showing)}`);
  console.log(`Going back to work took ${Math.round(goingBack)} ms`);

  // These jobs order 202 rings, and the repairs among them 64.
  assert.equal(secondsFlown, 6);
  assert.equal(stones, 29);
  assert.deepEqual(best.map((record) => record.crowns), [26_600]);

  // The limit leaves room for a slow, busy machine.
  assert.ok(slowest < 3000 && showing < 10_000 && goingBack < 10_000);
}
