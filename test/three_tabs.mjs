#!/usr/bin/env node
// Three tabs of the built site add a reading at the same instant, and none may be lost.
//
// A page test finishes each click before the next, so its tabs never overlap. This holds the
// browser's lock until all three are waiting for it, which makes them overlap on every run.
import { spawn } from "node:child_process";
import { once } from "node:events";
import { mkdtempSync, readFileSync, rmSync } from "node:fs";
import { createServer } from "node:http";
import { tmpdir } from "node:os";
import { extname, join } from "node:path";
import { setTimeout as sleep } from "node:timers/promises";

const { SITE, CHROME_PATH, CHROME } = process.env;
const types = { ".html": "text/html", ".js": "text/javascript", ".css": "text/css" };

const server = createServer((request, response) => {
  const path = join(SITE, request.url === "/" ? "index.html" : request.url);
  try {
    const body = readFileSync(path);
    response.writeHead(200, { "content-type": types[extname(path)] ?? "" }).end(body);
  } catch {
    response.writeHead(404).end();
  }
}).listen(0, "127.0.0.1");
await once(server, "listening");

// It opens nothing but this site, and its sandbox won't start as root.
const profile = mkdtempSync(join(tmpdir(), "three-tabs-"));
const chromium = spawn(
  CHROME_PATH ?? CHROME ?? "chromium",
  ["--headless", "--no-sandbox", "--remote-debugging-pipe", `--user-data-dir=${profile}`],
  { stdio: ["ignore", "ignore", "ignore", "pipe", "pipe"], timeout: 300_000 },
);
const closed = once(chromium, "exit");

// Each message of the DevTools protocol is JSON that ends with a zero byte.
const replies = [];
let unread = "";
chromium.stdio[4].setEncoding("utf8").on("data", text => {
  const messages = (unread + text).split("\0");
  unread = messages.pop();
  for (const { id, result } of messages.map(it => JSON.parse(it))) replies[id]?.(result);
});

function send(method, params, sessionId) {
  return new Promise((resolve, reject) => {
    closed.then(() => reject(new Error("Chromium has closed")), reject);
    const id = replies.push(resolve) - 1;
    chromium.stdio[3].write(`${JSON.stringify({ id, method, params, sessionId })}\0`);
  });
}

async function openTab() {
  const url = `http://127.0.0.1:${server.address().port}/`;
  const { targetId } = await send("Target.createTarget", { url, newWindow: true });
  return (await send("Target.attachToTarget", { targetId, flatten: true })).sessionId;
}

// Runs the code in the tab until it gives something true.
async function until(tab, what, expression) {
  for (const end = Date.now() + 60_000; Date.now() < end; await sleep(50)) {
    const params = { expression, awaitPromise: true, returnByValue: true };
    const reply = await send("Runtime.evaluate", params, tab);
    if (!reply?.exceptionDetails && reply?.result.value) return;
  }

  throw new Error(`gave up waiting for ${what}`);
}

const shows = (tab, text) => until(tab, `"${text}"`, `document.body.innerText.includes("${text}")`);

const click = (tab, label) => until(tab, `the button "${label}"`, `(
  [...document.querySelectorAll("button:enabled")]
    .find(it => it.textContent.trim() === "${label}").click(),
  true
)`);

const locks = (tab, what, held, waiting) => until(tab, what, `
  navigator.locks.query().then(it => it.held.length === ${held} && it.pending.length === ${waiting})
`);

async function paste(tab, text) {
  await click(tab, "Paste readings");
  await until(tab, "the field", `(document.querySelector("textarea").focus(), true)`);
  await send("Input.insertText", { text }, tab);
}

// 5 January 2026, every ten minutes from 09:00 to 21:00.
const day = [[6, "14.4,2"], [48, "12.4,-10"], [1, "11.5,-10"], [5, "11.9,-0.1"], [13, "13,10"]]
  .flatMap(([count, amounts]) => Array(count).fill(amounts))
  .map((amounts, i) => `${Date.UTC(2026, 0, 5, 9, 10 * i)},${amounts}`);

try {
  const first = await openTab();
  await paste(first, day.join("\n"));
  await click(first, "Open");
  await until(first, "the day to be saved", `localStorage.getItem("cabin")`);
  const tabs = [first, await openTab(), await openTab()];
  for (const [i, tab] of tabs.entries()) {
    await shows(tab, "from 73 readings");
    await paste(tab, `2026-01-0${6 + i} 09:00,13,5`);
  }

  await until(first, "the lock", `new Promise(taken => navigator.locks.request(
    "readings",
    () => new Promise(release => { window.release = release; taken(true); }),
  ))`);
  await Promise.all(tabs.map(tab => click(tab, "Add to mine")));
  await locks(first, "all three tabs to ask for their turn", 1, 3);
  await shows(first, "from 73 readings");
  await until(first, "the lock to be let go", `(window.release(), true)`);
  await locks(first, "all three tabs to have had their turn", 0, 0);

  await until(first, "a reload", `(window.isOld = true, setTimeout(() => location.reload()), true)`);
  await until(first, "the new page", `!window.isOld`);
  await shows(first, "5 Jan 2026 to 8 Jan 2026, from 76 readings");
} finally {
  send("Browser.close").catch(() => {});
  await closed;
  server.close();
  rmSync(profile, { recursive: true, force: true, maxRetries: 10 });
}
