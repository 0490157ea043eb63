#!/usr/bin/env node
// Reads the built page back from its pixels with forced colors, which a page test can't turn on.
import assert from "node:assert/strict";
import { spawn } from "node:child_process";
import { once } from "node:events";
import { mkdtempSync, readFile, rmSync } from "node:fs";
import { createServer } from "node:http";
import { tmpdir } from "node:os";
import { extname, join } from "node:path";
import { setTimeout as sleep } from "node:timers/promises";

const types = { ".html": "text/html", ".js": "text/javascript", ".svg": "image/svg+xml" };
const server = createServer((request, response) => {
  const path = request.url === "/" ? "index.html" : request.url;
  readFile(join(process.env.SITE, path), (error, body) => {
    response.writeHead(error ? 404 : 200, { "content-type": types[extname(path)] ?? "text/plain" });
    response.end(body);
  });
}).listen(0, "127.0.0.1");
await once(server, "listening");

const profile = mkdtempSync(join(tmpdir(), "high-contrast-"));
const chromium = spawn(
  process.env.CHROME_PATH ?? process.env.CHROME ?? "chromium",
  ["--headless", "--no-sandbox", "--remote-debugging-pipe", `--user-data-dir=${profile}`],
  { stdio: ["ignore", "ignore", "ignore", "pipe", "pipe"], timeout: 240_000 },
);

const waiting = new Map();
let received = "", lastId = 0, sessionId;
chromium.stdio[4].setEncoding("utf8").on("data", (chunk) => {
  const messages = (received + chunk).split("\0");
  received = messages.pop();
  for (const message of messages.map((text) => JSON.parse(text))) waiting.get(message.id)?.(message);
});
const exited = once(chromium, "exit");

async function send(method, params = {}) {
  const reply = new Promise((resolve) => waiting.set(++lastId, resolve));
  chromium.stdio[3].write(`${JSON.stringify({ id: lastId, method, params, sessionId })}\0`);
  const { result, error } = await Promise.race([reply, exited.then(() => ({ error: "it quit" }))]);
  assert(!error, `${method}: ${JSON.stringify(error)}`);
  return result;
}

async function inPage(code, ...args) {
  const expression = `(${code})(...${JSON.stringify(args)})`;
  const { result, exceptionDetails } =
    await send("Runtime.evaluate", { expression, awaitPromise: true, returnByValue: true });
  assert(!exceptionDetails, result.description);
  return result.value;
}

async function waitFor(selector) {
  while (!await inPage((selector) => !!document.querySelector(selector), selector)) await sleep(50);
}

// Each scheme gets a browser with nothing saved.
async function openGame(scheme) {
  sessionId = undefined;
  const { browserContextId } = await send("Target.createBrowserContext");
  const { targetId } = await send("Target.createTarget", { url: "about:blank", browserContextId });
  ({ sessionId } = await send("Target.attachToTarget", { targetId, flatten: true }));

  // With two pixels to each of the page's, even small letters have some in their full color.
  await send("Emulation.setDeviceMetricsOverride",
    { width: 1000, height: 900, deviceScaleFactor: 2, mobile: false });
  await send("Emulation.setEmulatedMedia", { features: [
    { name: "forced-colors", value: "active" },
    { name: "prefers-color-scheme", value: scheme },
    { name: "prefers-reduced-motion", value: "reduce" },
  ] });
  await send("Page.navigate", { url: `http://127.0.0.1:${server.address().port}/` });
  await waitFor(".column");
}

async function press(keys) {
  for (const key of keys) {
    for (const type of ["keyDown", "keyUp"]) await send("Input.dispatchKeyEvent", { type, key });
  }
}

// This runs in the page. What's behind a text is the commonest color in its box, and its ink is the
// color there that's least like that. An entry's look is the strip of pixels across its left edge.
async function readPicture(png, selector) {
  const picture = await createImageBitmap(new Blob([Uint8Array.from(atob(png), (c) => c.charCodeAt())]));
  const pen = new OffscreenCanvas(picture.width, picture.height).getContext("2d");
  pen.drawImage(picture, 0, 0);
  const linear = (part) => part <= 10 ? part / 3294.6 : ((part / 255 + 0.055) / 1.055) ** 2.4;
  function lightsIn({ x, y, width, height }) {
    const { data } = pen.getImageData(2 * x, 2 * y, 2 * width, 2 * height);
    return Array.from({ length: data.length / 4 }, (_, i) =>
      0.05 + 0.2126 * linear(data[4 * i]) + 0.7152 * linear(data[4 * i + 1]) + 0.0722 * linear(data[4 * i + 2]));
  }

  function contrastIn(box) {
    const groups = Map.groupBy(lightsIn(box), (light) => light);
    const [behind] = [...groups.values()].reduce((a, b) => a.length >= b.length ? a : b);
    return Math.max(...[...groups.keys()].map((ink) => Math.max(ink / behind, behind / ink)));
  }

  const elements = [...document.querySelectorAll(selector)];
  return elements.map((element) => {
    const texts = [], walker = document.createTreeWalker(element, NodeFilter.SHOW_TEXT);
    while (walker.nextNode()) {
      const range = new Range(), text = walker.currentNode.data.trim();
      range.selectNode(walker.currentNode);
      const [box] = range.getClientRects();

      // A disabled button is meant to be faint.
      if (walker.currentNode.parentElement.closest(":disabled")) continue;
      if (text && box) texts.push({ text, contrast: contrastIn(box) });
    }

    const { x, y, height } = element.getBoundingClientRect();
    const edge = lightsIn({ x: Math.round(x), y: y + height / 2, width: 6, height: 0.5 });
    return { texts, look: edge.join(), isCurrent: element.ariaCurrent === "true" };
  });
}

async function read(selector) {
  await waitFor(selector);
  await inPage(() => Promise.allSettled(document.getAnimations().map((it) => it.finished)).then(() => {}));
  return inPage(readPicture, (await send("Page.captureScreenshot")).data, selector);
}

const faults = [];

function expectLegible(place, entries) {
  const texts = entries.flatMap((entry) => entry.texts);
  assert(texts.length > 0, `${place} has no text`);
  for (const { text, contrast } of texts) {
    if (contrast < 4.5) faults.push(`${place}: "${text}" has a contrast of ${contrast.toFixed(1)}`);
  }
}

async function click(words) {
  await inPage((words) => {
    [...document.querySelectorAll("button")].find((it) => it.textContent.startsWith(words)).click();
  }, words);
}

// `words` are the first texts of the open cone's entry. It leaves the menu open.
async function checkMenu(scheme, words) {
  await press("m");
  const dishes = await read(".dish");
  const open = dishes.find((dish) => dish.isCurrent);
  assert.deepEqual(open.texts.slice(0, words.length).map(({ text }) => text), words);
  expectLegible(`${scheme} menu`, dishes);
  if (dishes.some((dish) => dish !== open && dish.look === open.look)) {
    faults.push(`${scheme} menu: "${words[0]}" doesn't look open`);
  }
}

try {
  for (const scheme of ["dark", "light"]) {
    await openGame(scheme);
    await checkMenu(scheme, ["1. First cut", "Par 2"]);
    await click("Close");
    expectLegible(`${scheme} game`, await read("header, .heading, .ticket, .column, .controls, .key"));
    await press("?");
    expectLegible(`${scheme} help`, await read("dialog :is(header, ol)"));
    await click("Close");
    await press("cses");
    expectLegible(`${scheme} card`, await read(".result"));
    await press("rc");
    await checkMenu(scheme, ["1. First cut", "Par 2", ", best 2", "1 move in"]);
    for (const [dish, name] of [
      ["Today's special", "Today's special"], ["Chef's surprise", "Back to the surprise"],
    ]) {
      await click(dish);
      await press("b");
      await checkMenu(scheme, [name]);
    }
  }

  assert.equal(faults.length, 0, faults.join("\n"));
} finally {
  sessionId = undefined;
  await send("Browser.close").catch(() => {});
  await exited;
  server.close();
  rmSync(profile, { recursive: true, force: true, maxRetries: 5 });
}
