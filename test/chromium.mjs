// Opens the built page in Chromium, for the scripts beside this file.
import assert from "node:assert/strict";
import { execFile, spawn } from "node:child_process";
import { once } from "node:events";
import { mkdtemp, readFile, rm } from "node:fs/promises";
import { createServer } from "node:http";
import { tmpdir } from "node:os";
import { extname, join } from "node:path";
import { setTimeout as sleep } from "node:timers/promises";
import { promisify } from "node:util";
import { pageTools } from "./page_tools.mjs";

const types = { ".html": "text/html", ".js": "text/javascript", ".css": "text/css" };
const chromium = process.env.CHROME_PATH ?? "chromium";

// How many milliseconds a step may take, which leaves room for a slow, busy machine.
const patience = 120_000;

async function contents(path, script) {
  if (path === "/player.js") return `window.tools = (${pageTools})();\n${script}`;
  if (path === "/now") return `${performance.now()}`;
  const file = await readFile(join(process.env.SITE, path));
  if (path !== "/index.html") return file;
  return `${file}`.replace("<head>", '<head><script src="/player.js"></script>');
}

// Serves the page with its tools and `script` before its own code, and gives `visit` its address and
// Chromium's flags.
async function withSite(script, visit) {
  const server = createServer(({ url }, response) =>
    contents(url, script).then(
      (body) => response.writeHead(200, { "content-type": types[extname(url)] ?? "" }).end(body),
      () => response.writeHead(404).end(),
    ),
  );
  await once(server.listen(0, "127.0.0.1"), "listening");
  const profile = await mkdtemp(join(tmpdir(), "foundry-"));
  try {
    const address = `http://127.0.0.1:${server.address().port}/index.html`;
    return await visit(address, ["--headless", "--no-sandbox", `--user-data-dir=${profile}`]);
  } finally {
    server.close();
    await rm(profile, { recursive: true, force: true, maxRetries: 10 });
  }
}

// This runs in the page.
function storeShift(shift) {
  if (shift) localStorage.setItem("shift", shift);
}

// Runs `player(tools, plan)` in the page, before the page's own code, and returns its result. The
// player supplies every frame. `shift` is from `savedShift`, and `device` is more flags for Chromium.
export async function runInPage(player, { plan = {}, shift, device = ["--window-size=320,300"] }) {
  const script = `
    (${storeShift})(${JSON.stringify(shift)});
    tools.takeOverFrames();
    (${player})(tools, ${JSON.stringify(plan)}).then((result) => (document.title = JSON.stringify(result)));`;
  const { stdout } = await withSite(script, (address, usualFlags) => {
    const flags = [...usualFlags, ...device, "--virtual-time-budget=60000", "--dump-dom", address];
    return promisify(execFile)(chromium, flags, { timeout: patience });
  });
  const result = stdout.match(/<title>(\{.*?)<\/title>/);
  assert.ok(result, `The player didn't finish ${JSON.stringify(plan)} with ${device}`);
  return JSON.parse(result[1]);
}

// `send` gives a DevTools command and waits for its answer, and `next` waits for an event.
function connect(browser) {
  const [commands, messages] = browser.stdio.slice(3);
  const next = async (name) => (await once(messages, name, { signal: AbortSignal.timeout(patience) }))[0];
  let count = 0, unread = "";
  messages.setEncoding("utf8").on("data", (chunk) => {
    const texts = (unread + chunk).split("\0");
    unread = texts.pop();
    for (const message of texts.map((text) => JSON.parse(text))) messages.emit(message.method ?? `${message.id}`, message);
  });

  async function send(method, params, sessionId) {
    commands.write(`${JSON.stringify({ id: ++count, method, params, sessionId })}\0`);
    const { result, error } = await next(`${count}`);
    assert.ifError(error);
    return result;
  }

  return { send, next };
}

async function openTab(devTools, url) {
  const { targetId } = await devTools.send("Target.createTarget", { url: "about:blank" });
  const { sessionId } = await devTools.send("Target.attachToTarget", { targetId, flatten: true });
  const send = (method, params) => devTools.send(method, params, method.startsWith("Browser.") ? undefined : sessionId);
  const load = () => Promise.all([devTools.next("Page.loadEventFired"), send("Page.navigate", { url })]);

  async function run(code, argument) {
    const expression = `(${code})(${JSON.stringify(argument)})`;
    const { result, exceptionDetails } = await send("Runtime.evaluate", { expression, awaitPromise: true, returnByValue: true });
    assert.ifError(exceptionDetails?.exception.description);
    return result.value;
  }

  async function until(condition, failure) {
    const deadline = performance.now() + patience;
    while (!(await condition())) {
      assert.ok(performance.now() < deadline, failure);
      await sleep(100);
    }
  }

  async function click(...labels) {
    for (const label of labels) await until(() => run((it) => tools.clickIfThere(it), label), `There's no "${label}"`);
  }

  await send("Page.enable");
  await load();
  return {
    send,
    loadWithShift: (shift) => run(storeShift, shift).then(load),
    run,
    until,
    click,
    holdSpace: () => send("Input.dispatchKeyEvent", { type: "keyDown", key: " " }),
    waitFor: (selector) => until(() => run((it) => !!document.querySelector(it), selector), `There's no ${selector}`),
    resize: (width, height, deviceScaleFactor = 1) =>
      send("Emulation.setDeviceMetricsOverride", { width, height, deviceScaleFactor, mobile: false }),
  };
}

// Gives `steps` a tab that has the page open in real time, and is worked through DevTools.
export function drivePage(flags, steps) {
  return withSite("", async (url, usualFlags) => {
    const stdio = ["ignore", "ignore", "ignore", "pipe", "pipe"];
    const browser = spawn(chromium, [...usualFlags, ...flags, "--remote-debugging-pipe"], { stdio });
    const exit = once(browser, "exit");
    try {
      await steps(await openTab(connect(browser), url));
    } finally {
      browser.kill();
      await exit;
    }
  });
}
