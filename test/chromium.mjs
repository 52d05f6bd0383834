// Serves the built site and opens it in Chromium, for the scripts beside this.
import assert from "node:assert/strict";
import { spawn } from "node:child_process";
import { once } from "node:events";
import { mkdtempSync, readFileSync, rmSync } from "node:fs";
import { createServer } from "node:http";
import { tmpdir } from "node:os";
import { extname, join } from "node:path";

// `main` is given the page, and a function that opens it in another tab.
export async function withPage(main) {
  const server = serveSite();
  const profile = mkdtempSync(join(tmpdir(), "glosses-"));
  const flags = ["--headless", "--remote-debugging-pipe", "--disable-background-networking"];

  // Chromium won't start as root with its own sandbox.
  if (process.getuid?.() === 0) flags.push("--no-sandbox");
  const browser = spawn(
    process.env.CHROME_PATH ?? process.env.CHROME ?? "chromium",
    [...flags, `--user-data-dir=${profile}`],
    { stdio: ["ignore", "ignore", "ignore", "pipe", "pipe"], timeout: 180_000 },
  );

  const visit = async (page) => {
    await page.send("Page.navigate", { url: `http://127.0.0.1:${server.address().port}/` });
    return page;
  };

  const closed = once(browser, "close");
  try {
    const stopped = closed.then(() => assert.fail("Chromium stopped"));
    const open = () => openTab(browser).then(visit);
    await Promise.race([open().then((page) => main(page, open)), stopped]);
  } finally {
    // Chromium leaves once its pipe is closed.
    browser.stdio[3].end();
    await closed;
    server.close();
    rmSync(profile, { recursive: true, force: true, maxRetries: 5 });
  }
}

// These three run in the page.

// Presses these buttons or menu items in turn.
export async function pick(...labels) {
  for (const label of labels) {
    const find = () =>
      [...document.querySelectorAll("button, [role=menuitem]")].find((it) =>
        (it.ariaLabel ?? it.textContent.trim()) === label);
    while (!find()) await new Promise(requestAnimationFrame);
    find().click();
  }
}

// What's read out for the first line's last word, once the page has been drawn.
export async function readLastWord() {
  for (let frame = 0; frame < 2; frame++) await new Promise(requestAnimationFrame);
  return document.querySelector(".line:first-child .word:last-child")?.ariaLabel;
}

// The page asks before it's left for as long as it has something to save.
export async function waitUntilSaved() {
  while (!document.querySelector(".line")) await new Promise(requestAnimationFrame);
  do await new Promise((resolve) => setTimeout(resolve, 500));
  while (!dispatchEvent(new Event("beforeunload", { cancelable: true })));
}

function serveSite() {
  const types = { ".html": "text/html", ".js": "text/javascript", ".css": "text/css" };
  return createServer((request, response) => {
    const { pathname } = new URL(request.url, "http://127.0.0.1");
    const file = join(process.env.SITE, pathname === "/" ? "index.html" : pathname);
    try {
      const body = readFileSync(file);
      response.writeHead(200, { "content-type": types[extname(file)] ?? "" }).end(body);
    } catch {
      response.writeHead(404).end();
    }
  }).listen(0, "127.0.0.1");
}

// The tabs share one pipe, so they share the numbers that tell its replies apart.
let lastId = 0;

// Opens a tab, and drives it by the DevTools protocol over a pair of pipes.
async function openTab(browser) {
  const waiting = new Map();
  let unread = "", sessionId;
  browser.stdio[4].setEncoding("utf8").on("data", (chunk) => {
    const messages = (unread + chunk).split("\0");
    unread = messages.pop();
    for (const reply of messages.map((text) => JSON.parse(text))) {
      waiting.get(reply.id ?? reply.method)?.(reply);
    }
  });

  const send = async (method, params = {}) => {
    browser.stdio[3].write(JSON.stringify({ id: ++lastId, method, params, sessionId }) + "\0");
    const { result, error } = await new Promise((resolve) => waiting.set(lastId, resolve));
    assert(!error && !result.exceptionDetails, JSON.stringify(error ?? result?.exceptionDetails));
    return result;
  };

  const run = async (code, ...values) => {
    const expression = `(${code})(...${JSON.stringify(values)})`;
    const options = { expression, awaitPromise: true, returnByValue: true };
    return (await send("Runtime.evaluate", options)).result.value;
  };

  const reload = async () => {
    await send("Page.enable");
    const loaded = new Promise((resolve) => waiting.set("Page.loadEventFired", resolve));
    await send("Page.reload");
    await loaded;
  };

  const { targetId } = await send("Target.createTarget", { url: "about:blank" });
  ({ sessionId } = await send("Target.attachToTarget", { targetId, flatten: true }));
  return { send, run, reload };
}
