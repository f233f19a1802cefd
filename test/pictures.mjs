#!/usr/bin/env node
// Plays through every phase of a round in the built page, to see that its pictures depend on nothing
// but the game as it is now.
// - The stage is wiped before each frame. If the frame then covers every pixel, it has no hole, and
//   nothing can show from an earlier one.
// - On each screen, every canvas that the page has made is lost and restored, one at a time, since a
//   browser may restore them in any order. The next frame has to look as it did before.
import assert from "node:assert/strict";
import { runInPage } from "./chromium.mjs";
import { savedShift } from "./saves.mjs";

// This runs in the page, at ten frames a second.
async function player({ all, text, waitFor, click, frame, press, release }) {
  const [holes, spoiled, pens] = [[], [], new Set()];
  const { getContext } = HTMLCanvasElement.prototype;
  HTMLCanvasElement.prototype.getContext = function (kind) {
    const pen = getContext.call(this, kind, { willReadFrequently: true });
    pens.add(pen);
    return pen;
  };

  let now = 0;

  async function checkNextFrame() {
    const canvas = document.querySelector(".stage");
    const pen = canvas.getContext("2d");

    // The verdict's picture stands still, and is painted only once.
    if (!text(".verdict")) pen.putImageData(new ImageData(canvas.width, canvas.height), 0, 0);
    now += 100;
    await frame(now);
    const pixels = new Uint32Array(pen.getImageData(0, 0, canvas.width, canvas.height).data.buffer);
    const count = pixels.reduce((sum, pixel) => sum + (pixel >>> 24 < 255), 0);
    if (count) holes.push(`${count} pixels at ${now} ms, under "${text(".advice, .too-heavy, .verdict h2")}"`);
  }

  async function restoreEachCanvas(screen) {
    const shown = () => all("canvas");
    const pixelsOf = (canvas) => canvas.getContext("2d").getImageData(0, 0, canvas.width, canvas.height).data;
    await frame(now);
    const before = shown().map(pixelsOf);
    for (const pen of [...pens]) {
      pen.reset();
      pen.canvas.dispatchEvent(new Event("contextrestored"));
      await frame(now);

      // This compares two arrays of bytes, far faster than a loop would.
      if (shown().some((canvas, i) => indexedDB.cmp(pixelsOf(canvas), before[i]))) {
        spoiled.push(`${pen.canvas.className || "an unseen canvas"} under "${screen}"`);
      }
    }
  }

  async function playUntil(words) {
    do await checkNextFrame();
    while (!text("main").includes(words) && now < 40_000);
    await restoreEachCanvas(words);
  }

  await waitFor(".updraft");
  await playUntil("Hold to rise");
  await press(" ", now);
  await release(" ", now);
  await playUntil("It melted");
  await press(" ", now);
  await playUntil("Too high");
  await press("p", now);
  await playUntil("Paused");
  await press(" ", now);
  await playUntil("Too heavy");
  await playUntil("Try again");
  await checkNextFrame();
  await click("Order book");
  await playUntil("Not yet made");
  await click("Resume at job 3");
  await playUntil("Spoiled");
  await press(" ", now);
  await playUntil("the stone is lost");
  await playUntil("The ledger of shift");
  await checkNextFrame();
  return { holes, spoiled, ending: text(".ending") };
}

// The third job is a repair, and the storm dies under it after two seconds.
const shift = savedShift({ scores: [0, 0], secondsFlown: 58 });
const devices = [
  ["--window-size=1000,780"],
  ["--window-size=500,780", "--force-device-scale-factor=1.25"],
  ["--window-size=667,500"],
  ["--window-size=500,600", "--force-prefers-reduced-motion"],
];

for (const device of devices) {
  const { holes, spoiled, ending } = await runInPage(player, { shift, device });
  assert.equal(ending, "The storm has died.");
  assert.equal(spoiled.length, 0, `With ${device}, a picture stayed spoiled after restoring ${spoiled.slice(0, 5).join("; ")}`);
  assert.equal(holes.length, 0, `With ${device}, ${holes.length} frames have holes: ${holes.slice(0, 5).join("; ")}`);
}
