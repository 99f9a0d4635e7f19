#!/usr/bin/env node
// Has two tabs of the built site catch at the same instant, when a logbook of the largest pictures
// has one place left. A page test can't, since each of its steps waits for the page to finish.
import assert from "node:assert/strict";
import { spawn, spawnSync } from "node:child_process";
import { once } from "node:events";
import fs from "node:fs";
import http from "node:http";
import os from "node:os";
import path from "node:path";

const { SITE, SKIP_FILE, CHROME, CHROME_PATH } = process.env;
const chromium = [CHROME, CHROME_PATH, "chromium", "chromium-browser", "google-chrome"].find(
  (name) => name && spawnSync(name, ["--version"]).status === 0,
);
if (!chromium) {
  fs.writeFileSync(SKIP_FILE, "There's no Chromium.");
  process.exit(0);
}

const types = { ".html": "text/html", ".js": "text/javascript", ".css": "text/css" };
const server = http.createServer((request, response) => {
  const { pathname } = new URL(request.url, "http://site");
  const file = path.join(SITE, pathname === "/" ? "index.html" : pathname);
  if (!fs.existsSync(file)) return response.writeHead(404).end();
  response.writeHead(200, { "content-type": types[path.extname(file)] ?? "image/svg+xml" });
  response.end(fs.readFileSync(file));
});
await once(server.listen(0, "127.0.0.1"), "listening");
const { port } = server.address();

// Chromium's own sandbox can't start in many containers, and it only opens this site.
const profile = fs.mkdtempSync(path.join(os.tmpdir(), "globe-"));
const flags = ["--headless", "--no-sandbox", "--remote-debugging-pipe", `--user-data-dir=${profile}`];
const browser = spawn(chromium, flags, { stdio: ["ignore", "ignore", "ignore", "pipe", "pipe"] });
const deadline = setTimeout(() => browser.kill(), 240_000);

const replies = [];
let unread = "";
browser.stdio[4].on("data", (chunk) => {
  const messages = (unread + chunk).split("\0");
  unread = messages.pop();
  for (const message of messages.map(JSON.parse)) replies[message.id]?.(message);
});
const closed = once(browser, "close");

async function send(method, params, sessionId) {
  const reply = new Promise((resolve) => replies.push(resolve));
  const id = replies.length - 1;
  browser.stdio[3].write(JSON.stringify({ id, method, params, sessionId }) + "\0");
  const { result, error } = await Promise.race([reply, closed.then(() => ({ error: "no time" }))]);
  assert.ok(!error && !result.exceptionDetails, JSON.stringify(error ?? result));
  return result;
}

// What each function that runs in a tab is given.
const tools = `{
  texts: (selector) => [...document.querySelectorAll(selector)].map((it) => it.textContent),
  press: (label) => [...document.querySelectorAll("button, label")]
    .find((it) => it.textContent === label).click(),
  until: async (is_so) => { while (!is_so()) await new Promise((go) => setTimeout(go, 10)) },
}`;

async function open_tab() {
  const { targetId } = await send("Target.createTarget", { url: "about:blank", newWindow: true });
  const { sessionId } = await send("Target.attachToTarget", { targetId, flatten: true });
  const tab = {
    set_pixel_ratio: (deviceScaleFactor) => {
      const screen = { width: 600, height: 400, deviceScaleFactor, mobile: false };
      return send("Emulation.setDeviceMetricsOverride", screen, sessionId);
    },
    visit: () => send("Page.navigate", { url: `http://127.0.0.1:${port}/` }, sessionId),
    run: async (work, value) => {
      const expression = `(${work})(${tools}, ${JSON.stringify(value)})`;
      const options = { expression, awaitPromise: true, returnByValue: true };
      return (await send("Runtime.evaluate", options, sessionId)).result.value;
    },
  };
  await tab.set_pixel_ratio(1);
  await tab.visit();
  return tab;
}

async function stop_in_a_sprite({ texts, press, until }) {
  await until(() => texts(".watch").length > 0);
  press("Storm watch");
  await until(() => texts(".meter dd").length === 4 && texts(".meter dd")[2] === "360");
  press("Still");
}

async function catch_at({ texts, press, until }, instant) {
  await until(() => Date.now() >= instant);
  press("Catch");
  await until(() => texts(".answer")[0] !== "");
  return texts(".answer")[0];
}

// Stores ten copies of the one catch that there is.
async function copy_catch() {
  const result_of = (request) => new Promise((go) => (request.onsuccess = () => go(request.result)));
  for (const { name } of await indexedDB.databases()) {
    const database = await result_of(indexedDB.open(name));
    for (const store_name of database.objectStoreNames) {
      const store = database.transaction(store_name, "readwrite").objectStore(store_name);
      const key = (await result_of(store.getAllKeys())).find((it) => `${it}`.includes("catch/"));
      if (!key) continue;
      const value = await result_of(store.get(key));
      for (let i = 0; i < 10; i++) {
        await result_of(store.put({ ...value, [store.keyPath]: `${key}-${i}` }));
      }
      await new Promise((go) => (store.transaction.oncomplete = go));
    }
  }
}

try {
  const first = await open_tab();
  await first.run(stop_in_a_sprite);
  await first.set_pixel_ratio(6);
  await first.run(({ until }) => until(() => document.querySelector(".globe").width === 1500));
  assert.match(await first.run(catch_at, 0), /^Caught!/);
  await first.set_pixel_ratio(1);
  await first.run(copy_catch);
  await first.visit();

  const tabs = [first, await open_tab()];
  await Promise.all(tabs.map((tab) => tab.run(stop_in_a_sprite)));
  for (const tab of tabs) {
    await tab.run(({ texts, until }) => until(() => texts(".logbook .facts").length === 11));
  }

  const instant = Date.now() + 500;
  const answers = await Promise.all(tabs.map((tab) => tab.run(catch_at, instant)));
  console.log(`Both tabs had answered after ${Date.now() - instant} ms.`);
  assert.deepEqual(answers.sort(), [
    "Caught! The Carrot is in the logbook, below.",
    "The logbook is full. Delete one of its 12 first.",
  ]);
  for (const tab of tabs) {
    await tab.run(({ texts, until }) => until(() => texts(".logbook .facts").length === 12));
  }
} finally {
  clearTimeout(deadline);
  browser.kill();
  await closed;
  server.close();

  // Chromium's helpers may still be writing. Unlike rmSync, this lists the files again on a retry.
  await fs.promises.rm(profile, { recursive: true, force: true, maxRetries: 10 });
}
