#!/usr/bin/env node
// Restarts Chromium's graphics under each screen of the built page, and expects the window to come
// back as it was, with no press. Motion is reduced, so that the picture stands still.
import { drivePage } from "./chromium.mjs";
import { savedShift } from "./saves.mjs";

const flags = [
  "--enable-gpu",
  "--use-angle=swiftshader",
  "--enable-unsafe-swiftshader",
  "--ignore-gpu-blocklist",
  "--enable-gpu-rasterization",
  "--disable-gpu-process-crash-limit",
  "--force-prefers-reduced-motion",
];

// The GPU doesn't round colors or smooth edges quite the same each time that it paints them. That
// has been seen to change a pixel by 7 of 255, where a missing picture changes it by over 100.
const leeway = 16;

const rings = [{ ice: "clear", thickness: 3500 }, { ice: "cloudy", thickness: 8500 }];
const shift = savedShift({ scores: [80], rings, secondsFlown: 22 });

// This runs in the page. It gives the most that any color differs between two screenshots, of 255.
async function difference(screenshots) {
  const [first, second] = await Promise.all(screenshots.map(async (base64) => {
    const image = await createImageBitmap(new Blob([Uint8Array.from(atob(base64), (byte) => byte.charCodeAt(0))]));
    const pen = new OffscreenCanvas(image.width, image.height).getContext("2d", { willReadFrequently: true });
    pen.drawImage(image, 0, 0);
    return pen.getImageData(0, 0, image.width, image.height).data;
  }));
  return first.reduce((most, value, i) => Math.max(most, Math.abs(value - second[i])), 0);
}

await drivePage(flags, async (tab) => {
  const picture = async () => (await tab.send("Page.captureScreenshot")).data;

  async function expectToComeBack(screen) {
    let before;
    await tab.until(async () => before === (before = await picture()), `${screen} never stood still`);
    await tab.run(() => {
      window.wasRestored = false;
      addEventListener("contextrestored", () => (wasRestored = true), { capture: true, once: true });
    });
    await tab.send("Browser.crashGpuProcess");
    await tab.until(() => tab.run(() => wasRestored), `The browser restored no canvas under ${screen}`);
    await tab.until(async () => (await tab.run(difference, [before, await picture()])) <= leeway, `${screen} stayed spoiled`);
  }

  await tab.resize(360, 640, 2);
  await tab.waitFor(".updraft");
  await expectToComeBack("The waiting Glass Eye");

  // A small window is quicker to paint.
  await tab.resize(200, 200);
  await tab.holdSpace();
  await tab.waitFor(".verdict");
  await tab.resize(360, 640, 2);
  await expectToComeBack("The verdict");

  await tab.loadWithShift(shift);
  await tab.click("Order book");
  await expectToComeBack("The order book");
  await tab.click("Resume at job 2");
  await expectToComeBack("The waiting job, with its crowns and storm,");
  await tab.click("Order book", "Clock off");
  await tab.waitFor('.ledger .primary:not([aria-disabled="true"])');
  await expectToComeBack("The ledger");
});
