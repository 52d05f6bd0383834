#!/usr/bin/env node
// Prints a long story to PDF in Chromium, and checks which sheet each piece of it lands on. A page
// test can't, since it has the print styles but no sheets.
//
// Each piece is given an ink of its own, which moves nothing, so a sheet's inks say what's on it.
import assert from "node:assert/strict";
import { spawn } from "node:child_process";
import { once } from "node:events";
import { mkdtempSync, readFileSync, rmSync } from "node:fs";
import { createServer } from "node:http";
import { tmpdir } from "node:os";
import { extname, join } from "node:path";
import { inflateSync } from "node:zlib";

// The sizes are in inches. A line is longer than a sheet of A4, and a word than the smallest sheet.
const papers = [
  { paperWidth: 8.27, paperHeight: 11.69 },
  { paperWidth: 8.5, paperHeight: 11 },
  { paperWidth: 5.83, paperHeight: 8.27 },
  { paperWidth: 2.6, paperHeight: 2.9, isTiny: true },
];

const shortLine = "Omi pelavami sefasu yendota, zira hanota dovukivazupesoke nometa.";
const longLine = "Omibolemzudotaŋo dovukivazupesoke zira kovasu. ".repeat(25);
const rows = [...Array(16).fill(shortLine), longLine, ...Array(16).fill(shortLine)];
const partCount = 32 * 21 + 25 * 17;

async function main(page) {
  await page.send("Page.navigate", { url: `http://127.0.0.1:${server.address().port}/` });
  await page.run(startStory, rows.join("\n"));

  for (const screen of ["Story", "Print"]) {
    const printed = await page.run(inkPrintout, screen, rows.length);
    assert.equal(printed.length, rows.length + 5);
    const lines = printed.slice(0, rows.length);
    assert.equal(lines.flat().flatMap((word) => word.parts).length, partCount);
    for (const { isTiny, ...paper } of papers) {
      const { data } = await page.send("Page.printToPDF", { ...paper, generateTaggedPDF: false });
      const sheets = inksOnEachSheet(Buffer.from(data, "base64"));
      check(lines, sheets, isTiny, `${screen}, ${paper.paperWidth} by ${paper.paperHeight}`);
    }
  }
}

function check(lines, sheets, isTiny, where) {
  const sheetsOf = (inks) => {
    for (const ink of inks) assert(sheets.some((on) => on.has(ink)), `${where}: text is missing`);
    return sheets.filter((on) => inks.some((ink) => on.has(ink))).length;
  };

  const inksOf = (word) => [word.typed, ...word.parts.flat()];
  for (const [at, line] of lines.entries()) {
    const place = `${where}, line ${at + 1}`;
    for (const part of line.flatMap((word) => word.parts)) {
      assert.equal(sheetsOf(part), 1, `${place}: a part is parted from its meaning`);
    }

    if (isTiny) continue;
    for (const word of line) assert.equal(sheetsOf(inksOf(word)), 1, `${place}: a word is cut`);
    const isCut = sheetsOf(line.flatMap(inksOf)) > 1;
    assert.equal(isCut, rows[at] === longLine, `${place}: only the long line should be cut`);
  }

  const hasCutWord = lines.flat().some((word) => sheetsOf(word.parts.flat()) > 1);
  if (isTiny) assert(hasCutWord, `${where}: no word is cut, so this paper shows nothing`);
}

// These two run in the page.

// Pastes the rows over the sample's first line, so that its other five lines follow them.
async function startStory(text) {
  while (!document.querySelector(".sentence")) await new Promise(requestAnimationFrame);
  const field = document.querySelector(".sentence");
  field.value = text;
  field.dispatchEvent(new InputEvent("input", { bubbles: true }));
}

// Returns each line's words, each with its own ink and a pair for each part and its meaning.
async function inkPrintout(screen, lineCount) {
  [...document.querySelectorAll("[role=tab]")].find((tab) => tab.innerText === screen).click();
  const selector = `${screen === "Print" ? ".paper" : ".paper-only"} .printed-line`;
  while (document.querySelectorAll(selector).length < lineCount) {
    await new Promise(requestAnimationFrame);
  }

  // The inks are dark, since a browser darkens a pale one, and have a red that no style uses.
  let count = 0;
  const ink = (element) => {
    const color = [1, Math.floor(count / 64), count++ % 64];
    element.style.color = `rgb(${color})`;
    return color.join();
  };

  return [...document.querySelectorAll(selector)].map((line) =>
    [...line.querySelectorAll(".printed-word")].map((word) => ({
      typed: ink(word.querySelector(".typed")),
      parts: [...word.querySelectorAll(".part")].map((part) =>
        [".form", ".meaning"].map((kind) => ink(part.querySelector(kind)))),
    })));
}

// Reads only as much of a PDF as Chromium writes: one deflated stream for each sheet, in which
// "R G B rg" picks an ink and "Tj" draws letters with it.
function inksOnEachSheet(pdf) {
  const text = pdf.toString("latin1");
  return [...text.matchAll(/\/Contents (\d+) 0 R/g)].map(([, object]) => {
    const start = text.indexOf("stream\n", text.indexOf(`\n${object} 0 obj`)) + "stream\n".length;
    const drawing = inflateSync(pdf.subarray(start, text.indexOf("\nendstream", start))).toString();
    const uses = drawing.matchAll(/([\d.]+) ([\d.]+) ([\d.]+) rg\n(?:(?! rg\n)[^])*? Tj/g);
    return new Set([...uses].map((use) => use.slice(1).map((it) => Math.round(it * 255)).join()));
  });
}

function serveSite() {
  const types = { ".html": "text/html", ".js": "text/javascript", ".css": "text/css" };
  return createServer((request, response) => {
    const { pathname } = new URL(request.url, "http://127.0.0.1");
    const file = join(process.env.SITE, pathname === "/" ? "index.html" : pathname);
    try {
      const body = readFileSync(file);
      response.writeHead(200, { "content-type": types[extname(file)] ?? "" }).end(body);
    } catch {
      response.writeHead(404).end();
    }
  }).listen(0, "127.0.0.1");
}

// Opens a tab, and drives it by the DevTools protocol over a pair of pipes.
async function openTab(browser) {
  const waiting = new Map();
  let unread = "", lastId = 0, sessionId;
  browser.stdio[4].setEncoding("utf8").on("data", (chunk) => {
    const messages = (unread + chunk).split("\0");
    unread = messages.pop();
    for (const reply of messages.map((text) => JSON.parse(text))) waiting.get(reply.id)?.(reply);
  });

  const send = async (method, params = {}) => {
    browser.stdio[3].write(JSON.stringify({ id: ++lastId, method, params, sessionId }) + "\0");
    const { result, error } = await new Promise((resolve) => waiting.set(lastId, resolve));
    assert(!error && !result.exceptionDetails, JSON.stringify(error ?? result?.exceptionDetails));
    return result;
  };

  const run = async (code, ...values) => {
    const expression = `(${code})(...${JSON.stringify(values)})`;
    const options = { expression, awaitPromise: true, returnByValue: true };
    return (await send("Runtime.evaluate", options)).result.value;
  };

  const { targetId } = await send("Target.createTarget", { url: "about:blank" });
  ({ sessionId } = await send("Target.attachToTarget", { targetId, flatten: true }));
  return { send, run };
}

const server = serveSite();
const profile = mkdtempSync(join(tmpdir(), "sheets-"));
const flags = ["--headless", "--remote-debugging-pipe", "--disable-background-networking"];

// Chromium won't start as root with its own sandbox.
if (process.getuid?.() === 0) flags.push("--no-sandbox");
const browser = spawn(
  process.env.CHROME_PATH ?? process.env.CHROME ?? "chromium",
  [...flags, `--user-data-dir=${profile}`],
  { stdio: ["ignore", "ignore", "ignore", "pipe", "pipe"], timeout: 180_000 },
);

const closed = once(browser, "close");
try {
  const stopped = closed.then(() => assert.fail("Chromium stopped"));
  await Promise.race([openTab(browser).then(main), stopped]);
} finally {
  // Chromium leaves once its pipe is closed.
  browser.stdio[3].end();
  await closed;
  server.close();
  rmSync(profile, { recursive: true, force: true, maxRetries: 5 });
}
