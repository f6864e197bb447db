#!/usr/bin/env node
// Checks the layout with the browser's text enlarged. A page test can't change that setting, so this
// opens the built site in Chromium.
import { spawn } from "node:child_process";
import fs from "node:fs";
import http from "node:http";
import os from "node:os";
import path from "node:path";

const namedWindows = [[780, 390], [390, 780], [832, 520], [1024, 768], [1248, 780]];

// Each is a width, a height and a size of text. The named windows get every size, and the rest are
// spread from a small phone's up, either way round.
const settings = namedWindows.flatMap(window => [16, 17, 18, 19, 20, 21, 22, 23, 24].map(size => [...window, size]));
for (let k = 0; k < 120; k++) {
  const sides = [480 + k * 337 % 1000, 280 + k * 173 % 520];
  settings.push([...(k % 2 === 0 ? sides : sides.reverse()), 17 + Math.floor(k / 2) % 8]);
}

const server = http.createServer((request, reply) => {
  const file = path.join(process.env.SITE, request.url === "/" ? "index.html" : request.url);
  if (!fs.existsSync(file)) return reply.writeHead(404).end();
  reply.writeHead(200, { "content-type": file.endsWith(".js") ? "text/javascript" : "text/html" });
  reply.end(fs.readFileSync(file));
});
await new Promise(done => server.listen(0, "127.0.0.1", done));

const profile = fs.mkdtempSync(path.join(os.tmpdir(), "large-text-"));
const chromium = spawn(process.env.CHROME_PATH ?? "chromium", [
  "--headless", "--remote-debugging-pipe", `--user-data-dir=${profile}`,
  "--enable-unsafe-webgpu", "--use-webgpu-adapter=swiftshader",
  ...(process.env.STET_NO_BROWSER_SANDBOX ? ["--no-sandbox"] : []),
], { stdio: ["ignore", "ignore", "ignore", "pipe", "pipe"] });
const closed = new Promise(done => chromium.on("close", done));

// Chromium's DevTools protocol is JSON, with a zero byte after each message.
const waiting = new Map();
let unread = "", sessionId;
chromium.stdio[4].setEncoding("utf8").on("data", data => {
  const messages = (unread + data).split("\0");
  unread = messages.pop();
  for (const message of messages.map(text => JSON.parse(text))) waiting.get(message.id)?.(message);
});

async function send(method, params = {}) {
  const id = waiting.size + 1;
  chromium.stdio[3].write(JSON.stringify({ id, method, params, sessionId }) + "\0");
  const { error, result } = await new Promise(done => waiting.set(id, done));
  if (error || result.exceptionDetails) throw new Error(JSON.stringify(error ?? result));
  return result;
}

// Calls a function in the page.
async function inPage(f, ...args) {
  const expression = `(${f})(...${JSON.stringify(args)})`;
  return (await send("Runtime.evaluate", { expression, returnByValue: true })).result.value;
}

async function waitFor(selector, count = 1) {
  const deadline = Date.now() + 120_000;
  while (await inPage(s => document.querySelectorAll(s).length, selector) !== count) {
    if (Date.now() > deadline) throw new Error(`the page never had ${count} of ${selector}`);
    await new Promise(done => setTimeout(done, 50));
  }
}

async function press(keys) {
  for (const key of keys) {
    for (const type of ["keyDown", "keyUp"]) await send("Input.dispatchKeyEvent", { type, key });
  }
}

async function setWindow(width, height, textSize) {
  await send("Page.setFontSizes", { fontSizes: { standard: textSize } });
  await send("Emulation.setDeviceMetricsOverride", { width, height, deviceScaleFactor: 1, mobile: false });
}

// This runs in the page, and lists the controls and words that are off the screen or on each other.
function misfits(controlCount) {
  const controls = [...document.querySelectorAll(".tools button, .rush, .bat-card button")];
  const words = [...document.querySelectorAll("hgroup, .figures dl, .spectrum, .hint, .bat-card")];
  const parts = [...controls, ...words.filter(part => part.checkVisibility())];
  const name = part => controls.includes(part) ? part.ariaLabel ?? part.textContent : part.className || part.localName;
  const faults = controls.length === controlCount ? [] : [`there are ${controls.length} controls`];
  parts.forEach((part, k) => {
    const box = part.getBoundingClientRect();
    const isInside = box.left >= 0 && box.top >= 0 && box.right <= innerWidth && box.bottom <= innerHeight;
    if (!isInside || box.width === 0) faults.push(`${name(part)} is off the screen`);
    if (part.scrollWidth > part.clientWidth + 1) faults.push(`${name(part)} doesn't hold its words`);
    for (const other of parts.slice(0, k).filter(other => !part.contains(other))) {
      const { left, right, top, bottom } = other.getBoundingClientRect();
      const overlaps = left < box.right && box.left < right && top < box.bottom && box.top < bottom;
      if (overlaps) faults.push(`${name(part)} is on ${name(other)}`);
    }
  });
  return faults;
}

const faults = [];

async function checkLayouts(pointer, hasCard) {
  for (const [place, key] of [..."bmlc"].entries()) {
    await press(key);
    await waitFor(`.tools > :first-child > :nth-child(${place + 1})[aria-pressed="true"]`);
    for (const [width, height, textSize] of settings) {
      await setWindow(width, height, textSize);
      const setting = `${width} by ${height}, ${pointer}, ${textSize}px, key ${key}, card ${hasCard}`;
      const found = await inPage(misfits, 8 + (key === "c" ? 2 : 0) + (hasCard ? 1 : 0));
      if (found.length > 0) faults.push(`${setting}: ${found.join(", ")}`);
    }
  }
}

try {
  const { targetId } = await send("Target.createTarget", { url: "about:blank" });
  ({ sessionId } = await send("Target.attachToTarget", { targetId, flatten: true }));
  await send("Page.enable");

  // Drawing is slow in software, and has no bearing on the layout.
  await send("Page.addScriptToEvaluateOnNewDocument", { source: "GPUQueue.prototype.submit = () => {}" });
  for (const pointer of ["mouse", "touch"]) {
    await send("Emulation.setTouchEmulationEnabled", { enabled: pointer === "touch" });
    await setWindow(832, 520, 16);
    await send("Page.navigate", { url: `http://127.0.0.1:${server.address().port}/` });
    await waitFor(".figures dd", 5);
    const isCoarse = await inPage(() => matchMedia("(pointer: coarse)").matches);
    if (isCoarse !== (pointer === "touch")) throw new Error(`Chromium didn't emulate a ${pointer}`);

    // Moths and a chorus make the most figures.
    await press("pmtct");
    await waitFor(".figures dd", 8);
    await checkLayouts(pointer, false);
    await press("lt");
    await waitFor(".bat-card");

    // A sent bat's card has the most words.
    await setWindow(832, 520, 16);
    await press("p");
    for (const type of ["mousePressed", "mouseReleased"]) {
      await send("Input.dispatchMouseEvent", { type, x: 416, y: 140, button: "left", clickCount: 1 });
    }
    await press("p");
    await waitFor(".bat-card strong");
    await checkLayouts(pointer, true);
  }
} finally {
  chromium.kill();
  await closed;
  server.close();
  fs.rmSync(profile, { recursive: true, force: true, maxRetries: 10 });
}

for (const fault of faults) console.log(fault);
process.exit(faults.length === 0 ? 0 : 1);
