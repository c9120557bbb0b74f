#!/usr/bin/env node
// Restarts Chromium's graphics process under the built page, which a page test can't do.
import assert from "node:assert/strict";
import { spawn } from "node:child_process";
import { once } from "node:events";
import { mkdtempSync, readFileSync, rmSync } from "node:fs";
import { createServer } from "node:http";
import { tmpdir } from "node:os";
import { extname, join } from "node:path";
import { setTimeout as sleep } from "node:timers/promises";

const types = { ".html": "text/html", ".js": "text/javascript", ".css": "text/css" };
const server = createServer((request, response) => {
  const path = request.url === "/" ? "/index.html" : request.url;
  try {
    const body = readFileSync(join(process.env.SITE, path));
    response.writeHead(200, { "content-type": types[extname(path)] ?? "image/svg+xml" }).end(body);
  } catch {
    response.writeHead(404).end();
  }
}).listen(0, "127.0.0.1");
await once(server, "listening");

// Only a canvas that's drawn by the graphics process is lost with it, so that has to be in use, and
// stay in use however often it's restarted.
const profile = mkdtempSync(join(tmpdir(), "rooftop-"));
const chromium = spawn(
  process.env.CHROME_PATH ?? process.env.CHROME ?? "chromium",
  [
    "--headless", "--no-sandbox", "--remote-debugging-pipe", `--user-data-dir=${profile}`,
    "--use-gl=angle", "--use-angle=swiftshader", "--enable-unsafe-swiftshader",
    "--ignore-gpu-blocklist", "--disable-gpu-process-crash-limit", "--window-size=900,700",
    "--force-prefers-reduced-motion", "--disable-background-networking",
  ],
  { stdio: ["ignore", "ignore", "ignore", "pipe", "pipe"] },
);

// Each message of the DevTools protocol ends with a zero byte.
const waiting = [];
let unread = "";
chromium.stdio[4].setEncoding("utf8").on("data", chunk => {
  const messages = (unread + chunk).split("\0");
  unread = messages.pop();
  for (const reply of messages.map(text => JSON.parse(text))) waiting[reply.id]?.(reply);
});

async function send(method, params = {}, sessionId = undefined) {
  const reply = await new Promise(resolve => {
    const id = waiting.push(resolve) - 1;
    chromium.stdio[3].write(JSON.stringify({ id, method, params, sessionId }) + "\0");
  });
  assert.equal(reply.error ?? reply.result.exceptionDetails, undefined);
  return reply.result;
}

let session;

// Runs a function in the page.
async function run(code, ...values) {
  const expression = `(${code})(...${JSON.stringify(values)})`;
  const params = { expression, returnByValue: true, awaitPromise: true };
  return (await send("Runtime.evaluate", params, session)).result.value;
}

async function until(code, ...values) {
  while (!(await run(code, ...values))) await sleep(100);
}

const untilShown = words => until(words => document.body.innerText.includes(words), words);

const press = label => run(label => {
  const buttons = [...document.querySelectorAll("button, input")];
  buttons.find(button => (button.ariaLabel ?? button.innerText) === label).click();
}, label);

async function shoot(settings, outcome) {
  await run(async settings => {
    for (const [i, dial] of document.querySelectorAll(".dial input").entries()) {
      await new Promise(requestAnimationFrame);
      dial.value = settings[i];
      dial.dispatchEvent(new Event("input", { bubbles: true }));
    }
  }, settings);
  await press("Shoot");
  await untilShown(outcome);
}

// Keeps each canvas's pixels in the page, under that name. They're read from a copy, since Chromium
// takes a canvas off the graphics process if it's read often.
const keepPictures = name => run(async name => {
  for (let i = 0; i < 3; i++) await new Promise(requestAnimationFrame);
  window[name] = [...document.querySelectorAll("canvas")].map(canvas => {
    const { width, height } = canvas;
    const copy = new OffscreenCanvas(width, height).getContext("2d", { willReadFrequently: true });
    copy.drawImage(canvas, 0, 0);
    return copy.getImageData(0, 0, width, height).data;
  });
}, name);

// Chromium doesn't always round the same drawing the same way, by up to about 10 in 255.
const rounding = 16;

// For each canvas, how many of its colors have changed.
const changes = () => run(rounding => before.map((was, canvas) => {
  const now = after[canvas];
  return was.reduce((count, level, i) => count + (Math.abs(now[i] - level) > rounding), 0);
}), rounding);

const standing = () => run(() => [document.body.innerText, { ...sessionStorage }]);

// Every canvas has to be lost and restored, and then have the picture that it had. `around` chooses
// the moment, and has to leave the page as it found it.
async function expectToOutlastReset(canvases, around = reset => reset()) {
  await keepPictures("before");
  const stood = await standing();
  assert.equal(await run(() => before.filter(pixels => pixels.includes(255)).length), canvases);
  await around(() => resetGraphics(canvases));
  await keepPictures("after");
  assert.deepEqual(await changes(), Array(canvases).fill(0));
  assert.deepEqual(await standing(), stood);
}

async function resetGraphics(canvases) {
  await run(() => {
    window.restored = new Set();
    document.addEventListener("contextrestored", event => restored.add(event.target), true);
  });
  await send("Browser.crashGpuProcess");
  await until(count => restored.size === count, canvases);
}

async function play() {
  const url = `http://127.0.0.1:${server.address().port}/`;
  const { targetId } = await send("Target.createTarget", { url });
  session = (await send("Target.attachToTarget", { targetId, flatten: true })).sessionId;
  await until(() => document.querySelector("#shoot") !== null);
  await shoot([110, 100, 0], "Try 2 of 3");
  const dials = await run(() => [...document.querySelectorAll(".reading")].map(it => it.innerText));
  assert.deepEqual(dials, ["110°", "100", "none"]);

  await expectToOutlastReset(2);
  await expectToOutlastReset(2);
  await press("New game");
  await expectToOutlastReset(5);

  // Another skyline has another canvas, which is lost here in the middle of a flight.
  await run(() => document.querySelector(".places label:last-child input").click());
  await press("A friend");
  await press("Start");
  await shoot([22, 93, -9], "Sky’s turn to match");
  await expectToOutlastReset(2, async reset => {
    await press("Watch it again");
    await untilShown("Stop replay");
    await reset();
    await untilShown("Challenge on!");
  });
}

const tooLong = sleep(240_000, null, { ref: false }).then(() => assert.fail("this took too long"));
try {
  await Promise.race([play(), tooLong]);
} finally {
  send("Browser.close");
  await Promise.race([once(chromium, "exit"), sleep(10_000, null, { ref: false })]);
  chromium.kill("SIGKILL");
  server.close();
  rmSync(profile, { recursive: true, force: true, maxRetries: 5 });
}
