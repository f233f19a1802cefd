// Opens the built page in Chromium, for the scripts beside this file.
import assert from "node:assert/strict";
import { execFile } from "node:child_process";
import { once } from "node:events";
import { mkdtemp, readFile, rm } from "node:fs/promises";
import { createServer } from "node:http";
import { tmpdir } from "node:os";
import { extname, join } from "node:path";
import { promisify } from "node:util";

const types = { ".html": "text/html", ".js": "text/javascript", ".css": "text/css" };

async function contents(path, script) {
  if (path === "/player.js") return script;

  // The page's own clock is a virtual one.
  if (path === "/now") return `${performance.now()}`;
  const file = await readFile(join(process.env.SITE, path));
  if (path !== "/index.html") return file;
  return `${file}`.replace("<head>", '<head><script src="/player.js"></script>');
}

// Runs `player(plan)` in the page, before the page's own code, and returns its result.
export async function runInPage(player, plan, device = ["--window-size=320,300"]) {
  const script = `(${player})(${JSON.stringify(plan)}).then((result) => (document.title = JSON.stringify(result)))`;
  const server = createServer(({ url }, response) =>
    contents(url, script).then(
      (body) => response.writeHead(200, { "content-type": types[extname(url)] ?? "" }).end(body),
      () => response.writeHead(404).end(),
    ),
  );
  await once(server.listen(0, "127.0.0.1"), "listening");
  const profile = await mkdtemp(join(tmpdir(), "foundry-"));
  const flags = [
    "--headless",
    "--no-sandbox",
    `--user-data-dir=${profile}`,
    ...device,
    "--virtual-time-budget=60000",
    "--dump-dom",
    `http://127.0.0.1:${server.address().port}/index.html`,
  ];
  const chromium = process.env.CHROME_PATH ?? "chromium";
  const { stdout } = await promisify(execFile)(chromium, flags, { timeout: 120_000 });
  server.close();
  await rm(profile, { recursive: true, force: true, maxRetries: 10 });
  const result = stdout.match(/<title>(\{.*?)<\/title>/);
  assert.ok(result, `The player didn't finish ${JSON.stringify(plan)}`);
  return JSON.parse(result[1]);
}
