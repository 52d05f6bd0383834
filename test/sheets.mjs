#!/usr/bin/env node
// Prints a long story to PDF in Chromium, and checks which sheet each piece of it lands on. A page
// test can't, since it has the print styles but no sheets.
//
// Each piece is given an ink of its own, which moves nothing, so a sheet's inks say what's on it.
import assert from "node:assert/strict";
import { inflateSync } from "node:zlib";
import { withPage } from "./chromium.mjs";

// The sizes are in inches. A line is longer than a sheet of A4, and a word than the smallest sheet.
const papers = [
  { paperWidth: 8.27, paperHeight: 11.69 },
  { paperWidth: 8.5, paperHeight: 11 },
  { paperWidth: 5.83, paperHeight: 8.27 },
  { paperWidth: 2.6, paperHeight: 2.9, isTiny: true },
];

const shortLine = "Omi pelavami sefasu yendota, zira hanota dovukivazupesoke nometa.";
const longLine = "Omibolemzudotaŋo dovukivazupesoke zira kovasu ŋaniisaisata. ".repeat(25);
const rows = [...Array(16).fill(shortLine), longLine, ...Array(16).fill(shortLine)];
const partCount = 32 * 21 + 25 * 22;

async function main(page) {
  await page.run(startStory, rows.join("\n"));

  for (const screen of ["Story", "Print"]) {
    const printed = await page.run(inkPrintout, screen, rows.length);
    assert.equal(printed.length, rows.length + 5);
    const lines = printed.slice(0, rows.length);
    assert.equal(lines.flat().flatMap((word) => word.parts).length, partCount);
    for (const { isTiny, ...paper } of papers) {
      const { data } = await page.send("Page.printToPDF", { ...paper, generateTaggedPDF: false });
      const sheets = inksOnEachSheet(Buffer.from(data, "base64"));
      check(lines, sheets, isTiny, `${screen}, ${paper.paperWidth} by ${paper.paperHeight}`);
    }
  }
}

function check(lines, sheets, isTiny, where) {
  const sheetsOf = (inks) => {
    for (const ink of inks) assert(sheets.some((on) => on.has(ink)), `${where}: text is missing`);
    return sheets.filter((on) => inks.some((ink) => on.has(ink))).length;
  };

  const inksOf = (word) => [word.typed, ...word.parts.flat()];
  for (const [at, line] of lines.entries()) {
    const place = `${where}, line ${at + 1}`;
    for (const part of line.flatMap((word) => word.parts)) {
      assert.equal(sheetsOf(part), 1, `${place}: a part is parted from its meaning`);
    }

    if (isTiny) continue;
    for (const word of line) assert.equal(sheetsOf(inksOf(word)), 1, `${place}: a word is cut`);
    const isCut = sheetsOf(line.flatMap(inksOf)) > 1;
    assert.equal(isCut, rows[at] === longLine, `${place}: only the long line should be cut`);
  }

  const hasCutWord = lines.flat().some((word) => sheetsOf(word.parts.flat()) > 1);
  if (isTiny) assert(hasCutWord, `${where}: no word is cut, so this paper shows nothing`);
}

// These two run in the page.

// Pastes the rows over the sample's first line, so that its other five lines follow them.
async function startStory(text) {
  while (!document.querySelector(".sentence")) await new Promise(requestAnimationFrame);
  const field = document.querySelector(".sentence");
  field.value = text;
  field.dispatchEvent(new InputEvent("input", { bubbles: true }));
}

// Returns each line's words, each with its own ink and a pair for each part and its meaning.
async function inkPrintout(screen, lineCount) {
  [...document.querySelectorAll("[role=tab]")].find((tab) => tab.innerText === screen).click();
  const selector = `${screen === "Print" ? ".paper" : ".paper-only"} .printed-line`;
  while (document.querySelectorAll(selector).length < lineCount) {
    await new Promise(requestAnimationFrame);
  }

  // The inks are dark, since a browser darkens a pale one, and have a red that no style uses.
  let count = 0;
  const ink = (element) => {
    const color = [1, Math.floor(count / 64), count++ % 64];
    element.style.color = `rgb(${color})`;
    return color.join();
  };

  return [...document.querySelectorAll(selector)].map((line) =>
    [...line.querySelectorAll(".printed-word")].map((word) => ({
      typed: ink(word.querySelector(".typed")),
      parts: [...word.querySelectorAll(".part")].map((part) =>
        [".form", ".meaning"].map((kind) => ink(part.querySelector(kind)))),
    })));
}

// Reads only as much of a PDF as Chromium writes: one deflated stream for each sheet, in which
// "R G B rg" picks an ink and "Tj" draws letters with it.
function inksOnEachSheet(pdf) {
  const text = pdf.toString("latin1");
  return [...text.matchAll(/\/Contents (\d+) 0 R/g)].map(([, object]) => {
    const start = text.indexOf("stream\n", text.indexOf(`\n${object} 0 obj`)) + "stream\n".length;
    const drawing = inflateSync(pdf.subarray(start, text.indexOf("\nendstream", start))).toString();
    const uses = drawing.matchAll(/([\d.]+) ([\d.]+) ([\d.]+) rg\n(?:(?! rg\n)[^])*? Tj/g);
    return new Set([...uses].map((use) => use.slice(1).map((it) => Math.round(it * 255)).join()));
  });
}

await withPage(main);
