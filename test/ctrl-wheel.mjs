#!/usr/bin/env node
// Zooms the built page with Ctrl and the wheel. A page test's wheel never has Ctrl held, so this
// drives Chromium itself, through a pipe.
import assert from "node:assert/strict";
import { spawn, spawnSync } from "node:child_process";
import { once } from "node:events";
import { mkdtemp, readFile, rm, writeFile } from "node:fs/promises";
import { createServer } from "node:http";
import { tmpdir } from "node:os";
import { extname, join } from "node:path";

const { CHROME, CHROME_PATH, SITE, SKIP_FILE } = process.env;
const timeLimit = 120_000;
const ctrl = 2;

function serveSite() {
  const types = { ".html": "text/html", ".js": "text/javascript", ".css": "text/css" };
  return createServer(async (request, response) => {
    const path = new URL(request.url, "http://127.0.0.1").pathname.replace(/\/$/, "/index.html");
    const body = await readFile(join(SITE, path)).catch(() => null);
    response.writeHead(body ? 200 : 404, { "content-type": types[extname(path)] ?? "text/plain" });
    response.end(body);
  }).listen(0, "127.0.0.1");
}

// Opens a tab, and returns a function that sends it one command of the DevTools protocol.
async function openTab(browser, url) {
  const waiting = new Map();
  let unread = "";
  browser.stdio[4].setEncoding("utf8").on("data", (text) => {
    const messages = (unread + text).split("\0");
    unread = messages.pop();
    for (const message of messages.map((it) => JSON.parse(it))) {
      waiting.get(message.id ?? message.method)?.(message);
    }
  });

  const gone = once(browser, "exit").then(() => ({ error: { message: "Chromium has ended" } }));
  async function send(method, params, sessionId) {
    const id = waiting.size + 1;
    const reply = new Promise((resolve) => waiting.set(id, resolve));
    browser.stdio[3].write(JSON.stringify({ id, method, params, sessionId }) + "\0");
    const { result, error } = await Promise.race([reply, gone]);
    if (error) throw new Error(`${method}: ${error.message}`);
    return result;
  }

  const { targetId } = await send("Target.createTarget", { url: "about:blank" });
  const { sessionId } = await send("Target.attachToTarget", { targetId, flatten: true });
  const loaded = new Promise((resolve) => waiting.set("Page.loadEventFired", resolve));
  await send("Page.enable", {}, sessionId);
  await send("Page.navigate", { url }, sessionId);
  await Promise.race([loaded, gone]);
  return (method, params) => send(method, params, sessionId);
}

// Runs in the page. It waits for the sample's FLASH strip, and for any change to be drawn.
async function look() {
  const find = (selector) => document.querySelector(`[aria-label=FLASH] ${selector}`);
  while (!find(".bar")) await new Promise(requestAnimationFrame);
  for (let frame = 0; frame < 20; frame++) await new Promise(requestAnimationFrame);
  const [first, last] = find(".in-view").textContent.split("–").map(Number);
  const { x, y, width } = find(".bar").getBoundingClientRect();
  return { first, size: last + 1 - first, box: { x, y, width }, wasPrevented: window.wasPrevented };
}

async function checkZooming(send) {
  async function evaluate(expression) {
    const options = { expression, awaitPromise: true, returnByValue: true };
    const { result, exceptionDetails } = await send("Runtime.evaluate", options);
    assert.equal(exceptionDetails, undefined);
    return result.value;
  }

  const whole = await evaluate(`(${look})()`);
  await evaluate(`addEventListener("wheel", (it) => { window.wasPrevented = it.defaultPrevented })`);

  const share = 0.25;
  const underPointer = (view) => view.first + view.size * share;
  async function turnWheel(deltaY, modifiers) {
    const [x, y] = [whole.box.x + whole.box.width * share, whole.box.y + 10];
    const event = { type: "mouseWheel", x, y, deltaX: 0, deltaY, modifiers };
    await send("Input.dispatchMouseEvent", event);
    return evaluate(`(${look})()`);
  }

  const near = await turnWheel(-100, ctrl);
  const nearer = await turnWheel(-100, ctrl);
  assert.ok(nearer.size < near.size && near.size < whole.size, "each turn zooms in");
  const drift = Math.abs(underPointer(nearer) - underPointer(whole));
  assert.ok(drift <= whole.size / whole.box.width, "what's under the pointer stays, to a pixel");
  assert.equal(nearer.wasPrevented, true, "the browser doesn't zoom the whole page too");

  await turnWheel(100, ctrl);
  await turnWheel(100, ctrl);
  const back = await turnWheel(100, ctrl);
  assert.deepEqual([back.first, back.size], [whole.first, whole.size], "it stops at the region");

  const plain = await turnWheel(-100, 0);
  assert.deepEqual([plain.size, plain.wasPrevented], [whole.size, false], "only Ctrl zooms");
}

const chromium = [CHROME, CHROME_PATH, "chromium", "chromium-browser", "google-chrome"]
  .find((command) => command && spawnSync(command, ["--version"]).status === 0);
if (!chromium) {
  await writeFile(SKIP_FILE, "Chromium wasn't found.");
  process.exit(0);
}

const profile = await mkdtemp(join(tmpdir(), "ctrl-wheel-"));
const flags = [
  "--headless", "--remote-debugging-pipe", "--disable-background-networking",
  "--window-size=1280,900", `--user-data-dir=${profile}`,
];

// Chromium keeps its sandbox, unless whoever runs the tests has turned that off for Stet's too.
if (process.env.STET_NO_BROWSER_SANDBOX === "1") flags.push("--no-sandbox");
const browser = spawn(chromium, flags, {
  stdio: ["ignore", "ignore", "ignore", "pipe", "pipe"],
  timeout: timeLimit,
});
const ended = once(browser, "exit");
const server = serveSite();
try {
  await once(server, "listening");
  await checkZooming(await openTab(browser, `http://127.0.0.1:${server.address().port}/`));
} finally {
  browser.kill();
  await ended;
  server.close();
  await rm(profile, { recursive: true, force: true, maxRetries: 10 });
}
