#!/usr/bin/env node
// Plays through every phase of a round in the built page, and wipes the canvas before each frame.
// If the frame then covers every pixel, it has no hole, and nothing can show from an earlier one.
import assert from "node:assert/strict";
import { runInPage } from "./chromium.mjs";

// This runs in the page, and supplies ten frames a second.
async function player({ shift }) {
  const settle = () => new Promise((resolve) => setTimeout(resolve));
  const text = (selector) => document.querySelector(selector)?.textContent ?? "";
  const waiting = [];
  window.requestAnimationFrame = (callback) => waiting.push(callback);
  localStorage.setItem("shift", JSON.stringify({ shift }));
  const holes = [];
  let now = 0;

  async function click(label) {
    const button = () => [...document.querySelectorAll("button")].find(({ textContent }) => textContent.includes(label));
    while (!button()) await settle();
    button().click();
    await settle();
  }

  async function send(kind, key) {
    const event = new KeyboardEvent(kind, { key, bubbles: true });
    Object.defineProperty(event, "timeStamp", { value: now });
    document.querySelector("main").dispatchEvent(event);
    await settle();
  }

  async function frame() {
    const canvas = document.querySelector(".stage");
    const pen = canvas.getContext("2d", { willReadFrequently: true });

    // The verdict's picture stands still, and is painted only once.
    if (!text(".verdict")) pen.putImageData(new ImageData(canvas.width, canvas.height), 0, 0);
    now += 100;
    for (const callback of waiting.splice(0)) callback(now);
    await settle();
    const pixels = new Uint32Array(pen.getImageData(0, 0, canvas.width, canvas.height).data.buffer);
    const count = pixels.reduce((sum, pixel) => sum + (pixel >>> 24 < 255), 0);
    if (count) holes.push(`${count} pixels at ${now} ms, under "${text(".advice, .too-heavy, .verdict h2")}"`);
  }

  async function playUntil(words) {
    do await frame();
    while (!text("main").includes(words) && now < 40_000);
  }

  while (!text(".updraft")) await settle();
  await playUntil("Hold to rise");
  for (const kind of ["keydown", "keyup"]) await send(kind, " ");
  await playUntil("It melted");
  await send("keydown", " ");
  await playUntil("Too high");
  await send("keydown", "p");
  await playUntil("Paused");
  await send("keydown", " ");
  await playUntil("Try again");
  await frame();
  for (const label of ["Order book", "Resume at job 3"]) await click(label);
  await playUntil("Spoiled");
  await send("keydown", " ");
  await playUntil("The ledger of shift");
  await frame();
  return { holes, ending: text(".ending") };
}

// The third job is a repair, and the storm dies under it after two seconds.
const ledger = [1, 2].map((job) => ({ job, score: 0, rings: [] }));
const shift = { id: "dying", number: 77, ledger, ticks_flown: 58 * 240 };
const devices = [
  ["--window-size=1000,780"],
  ["--window-size=500,780", "--force-device-scale-factor=1.25"],
  ["--window-size=667,500"],
  ["--window-size=500,600", "--force-prefers-reduced-motion"],
];

for (const device of devices) {
  const { holes, ending } = await runInPage(player, { shift }, device);
  assert.equal(ending, "The storm has died.");
  assert.equal(holes.length, 0, `With ${device}, ${holes.length} frames have holes: ${holes.slice(0, 5).join("; ")}`);
}
