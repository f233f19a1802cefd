#!/usr/bin/env node
// Restarts Chromium's graphics under each screen of the built page, and expects the window to come
// back just as it was, with no press. Motion is reduced, so that the picture stands still.
import { drivePage } from "./chromium.mjs";

const flags = [
  "--enable-gpu",
  "--use-angle=swiftshader",
  "--enable-unsafe-swiftshader",
  "--ignore-gpu-blocklist",
  "--enable-gpu-rasterization",
  "--disable-gpu-process-crash-limit",
  "--force-prefers-reduced-motion",
];

const rings = [{ ice: "clear", thickness: 3500 }, { ice: "cloudy", thickness: 8500 }];
const shift = { id: "waiting", number: 77, ledger: [{ job: 1, score: 80, rings }], ticks_flown: 22 * 240 };

await drivePage(flags, async (tab) => {
  const picture = async () => (await tab.send("Page.captureScreenshot")).data;

  async function expectToComeBack(screen) {
    let before;
    await tab.until(async () => before === (before = await picture()), `${screen} never stood still`);
    await tab.run(() => {
      window.wasRestored = false;
      addEventListener("contextrestored", () => (wasRestored = true), { capture: true, once: true });
    });
    await tab.send("Browser.crashGpuProcess");
    await tab.until(() => tab.run(() => wasRestored), `The browser restored no canvas under ${screen}`);
    await tab.until(async () => (await picture()) === before, `${screen} stayed spoiled`);
  }

  await tab.resize(360, 640, 2);
  await tab.waitFor(".updraft");
  await expectToComeBack("The waiting Glass Eye");

  // A small window is quicker to paint.
  await tab.resize(200, 200);
  await tab.send("Input.dispatchKeyEvent", { type: "keyDown", key: " " });
  await tab.waitFor(".verdict");
  await tab.resize(360, 640, 2);
  await expectToComeBack("The verdict");

  await tab.run((shift) => localStorage.setItem("shift", JSON.stringify({ shift })), shift);
  await tab.load();
  await tab.click("Order book");
  await expectToComeBack("The order book");
  await tab.click("Resume at job 2");
  await expectToComeBack("The waiting job, with its crowns and storm,");
  for (const label of ["Order book", "Clock off"]) await tab.click(label);
  await tab.waitFor('.ledger .primary:not([aria-disabled="true"])');
  await expectToComeBack("The ledger");
});
