#!/usr/bin/env node
// A page test can't reset the browser's graphics, so this drives Chromium through DevTools.
import assert from "node:assert/strict";
import { spawn } from "node:child_process";
import { once } from "node:events";
import fs from "node:fs";
import http from "node:http";
import os from "node:os";
import path from "node:path";
import { setTimeout as sleep } from "node:timers/promises";

const { SITE, SKIP_FILE, CHROME, CHROME_PATH, PATH } = process.env;

const names = ["chromium", "chromium-browser", "google-chrome"];
const onPath = PATH.split(path.delimiter).flatMap(dir => names.map(name => path.join(dir, name)));
const chromium = [CHROME_PATH, CHROME, ...onPath].find(file => file && fs.existsSync(file));
if (!chromium) {
  fs.writeFileSync(SKIP_FILE, "Chromium wasn't found.");
  process.exit(0);
}

const types = { ".html": "text/html", ".js": "text/javascript", ".css": "text/css", ".wasm": "application/wasm" };
const server = http.createServer((request, response) => {
  const file = path.join(SITE, request.url === "/" ? "index.html" : request.url);
  if (!fs.existsSync(file)) return response.writeHead(404).end();
  response.writeHead(200, { "content-type": types[path.extname(file)] ?? "" }).end(fs.readFileSync(file));
}).listen(0, "127.0.0.1");

// These have it draw canvases on a GPU, though one that's in software.
const gpuFlags = [
  "--enable-gpu", "--use-gl=angle", "--use-angle=swiftshader", "--enable-unsafe-swiftshader",
  "--enable-gpu-rasterization", "--ignore-gpu-blocklist",
];
const profile = fs.mkdtempSync(path.join(os.tmpdir(), "mud-"));
const browser = spawn(
  chromium,
  ["--headless", "--no-sandbox", "--remote-debugging-pipe", `--user-data-dir=${profile}`, ...gpuFlags],
  { stdio: ["ignore", "ignore", "ignore", "pipe", "pipe"], timeout: 240_000 },
);
const exited = once(browser, "exit");

// DevTools' messages are JSON, each ended by a zero byte.
const waiting = [];
let unread = "";
browser.stdio[4].setEncoding("utf8").on("data", text => {
  const messages = (unread + text).split("\0");
  unread = messages.pop();
  for (const message of messages.map(it => JSON.parse(it))) waiting[message.id]?.(message);
});

async function send(method, params = {}, sessionId) {
  const reply = new Promise(resolve => waiting.push(resolve));
  browser.stdio[3].write(JSON.stringify({ id: waiting.length - 1, method, params, sessionId }) + "\0");
  const { result, error } = await Promise.race([reply, exited.then(() => ({ error: "Chromium has gone" }))]);
  assert.equal(error, undefined, method);
  return result;
}

const { targetId } = await send("Target.createTarget", { url: "about:blank" });
const { sessionId } = await send("Target.attachToTarget", { targetId, flatten: true });
const tab = (method, params) => send(method, params, sessionId);

// Runs a function in the page.
async function inPage(code, ...args) {
  const expression = `(${code})(...${JSON.stringify(args)})`;
  const { result, exceptionDetails } = await tab("Runtime.evaluate", { expression, awaitPromise: true, returnByValue: true });
  assert.equal(exceptionDetails, undefined);
  return result.value;
}

async function until(what, condition) {
  for (let tries = 0; !(await inPage(condition)); tries++) {
    assert(tries < 600, `waited in vain for ${what}`);
    await sleep(100);
  }
}

// Frames are counted in place of time, since a software GPU is slow. A second has 60.
const waitFrames = (count = 3) => inPage(async count => {
  for (let frame = 0; frame < count; frame++) await new Promise(requestAnimationFrame);
}, count);

async function press(key) {
  for (const type of ["keyDown", "keyUp"]) await tab("Input.dispatchKeyEvent", { type, key });
  await waitFrames();
}

// Places are in the scene's units, where the wall is at 110 and the ledge at 490.
async function mouse(types, x, y) {
  const box = await inPage(() => document.querySelector("canvas").getBoundingClientRect().toJSON());
  const at = { x: box.x + (x * box.width) / 900, y: box.y + (y * box.width) / 900 };
  for (const type of types) {
    const button = type === "mouseMoved" ? "none" : "left";
    await tab("Input.dispatchMouseEvent", { type, ...at, button, clickCount: 1 });
  }

  await waitFrames();
}

const point = (x, y) => mouse(["mouseMoved"], x, y);
const click = (x, y) => mouse(["mouseMoved", "mousePressed", "mouseReleased"], x, y);

// The canvas's pixels, at half the scene's size.
async function picture() {
  await waitFrames();
  return Buffer.from(await inPage(() => {
    const pen = new OffscreenCanvas(450, 300).getContext("2d", { willReadFrequently: true });
    pen.drawImage(document.querySelector("canvas"), 0, 0, 450, 300);
    return btoa(Array.from(pen.getImageData(0, 0, 450, 300).data, byte => String.fromCharCode(byte)).join(""));
  }), "base64");
}

// How many pixels plainly differ. A browser may shade edges differently after a reset.
function changes(first, second) {
  const changed = new Set();
  for (const [at, level] of first.entries()) if (Math.abs(level - second[at]) > 48) changed.add(at >> 2);
  return changed.size;
}

async function expectPicture(expected, when) {
  assert.equal(changes(await picture(), expected), 0, `the picture is wrong ${when}`);
}

const savedXs = () => inPage(() => JSON.parse(localStorage.castle).blobs.map(blob => blob.x));

// Opens a column of ten, 100 mm from the wall. Less motion is asked for, to keep the sea still.
async function openColumn() {
  const blobs = Array.from({ length: 10 }, (_, id) => ({ id, x: 210, y: 485 - 10 * id, radius: 5, tilt: 0, flatness: 1 }));
  const save = JSON.stringify({ blobs, water: { blobs: blobs.map(() => ({ units: 0, is_set: true })) } });
  const prepare = save => {
    localStorage.castle = save;
    window.restorations = 0;
    addEventListener("contextrestored", () => restorations++, { capture: true });

    // This finds the canvases that aren't on the page too.
    window.pens = new Set();
    const { getContext } = HTMLCanvasElement.prototype;
    HTMLCanvasElement.prototype.getContext = function (...args) {
      const pen = getContext.apply(this, args);
      pens.add(pen);
      return pen;
    };
  };

  await tab("Page.enable");
  await tab("Page.addScriptToEvaluateOnNewDocument", { source: `(${prepare})(${JSON.stringify(save)})` });
  await tab("Emulation.setDeviceMetricsOverride", { width: 900, height: 560, deviceScaleFactor: 1, mobile: false });
  await tab("Emulation.setEmulatedMedia", { features: [{ name: "prefers-reduced-motion", value: "reduce" }] });
  await tab("Page.navigate", { url: `http://127.0.0.1:${server.address().port}/` });
  await until("the column", () => document.body?.innerText.includes("10.0 cm"));
  await point(400, 300);
}

async function testCrashOfGpu() {
  const unflipped = await picture();
  await press("f");
  const flipped = await picture();
  assert(changes(unflipped, flipped) > 400, "the flip should show");

  await inPage(() => { restorations = 0; });
  await send("Browser.crashGpuProcess");
  await until("the canvas to come back", () => restorations > 0);
  await expectPicture(flipped, "after the GPU's crash");
  for (const x of [300, 500, 400]) await point(x, 300);
  await expectPicture(flipped, "after the hand has moved");

  await press("c");
  await click(710, 395);
  assert.deepEqual(await savedXs(), Array(8).fill(710));
  for (const key of ["z", "z", "d"]) await press(key);
  await point(400, 300);
  assert.deepEqual(await savedXs(), Array(10).fill(210));

  // The hand rose over the column, and takes most of a second to sink back.
  await waitFrames(60);
  await expectPicture(unflipped, "after two Take backs");
}

// A browser may take any of the page's canvases, and gives each back blank in its own time.
async function testEachLoss() {
  const expected = await picture();
  const count = await inPage(() => pens.size);
  assert(count > 0, "the page's canvases should have been found");
  for (let lost = 1; lost < 2 ** count; lost++) {
    await inPage(lost => {
      for (const pen of [...pens].filter((_, i) => lost & (1 << i))) {
        pen.reset();
        for (const type of ["contextlost", "contextrestored"]) pen.canvas.dispatchEvent(new Event(type));
      }
    }, lost);

    for (const x of [300, 400]) await point(x, 300);
    await expectPicture(expected, `after losing canvases ${lost.toString(2)}`);
  }
}

try {
  await openColumn();
  await testEachLoss();
  await testCrashOfGpu();
} finally {
  browser.kill();
  await exited;
  server.close();

  // Chromium's helpers can outlive it for a moment, and write more files. rmSync would miss those.
  await fs.promises.rm(profile, { recursive: true, force: true, maxRetries: 10 });
}
