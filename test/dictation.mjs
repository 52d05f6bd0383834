#!/usr/bin/env node
// Puts several rows into a line as an input method does, and as a dictation add-on or a text
// expander does. A page test can only type or paste.
import assert from "node:assert/strict";
import { withPage } from "./chromium.mjs";

async function main(page) {
  const byAddOn = (text) => page.run((it) => document.execCommand("insertText", false, it), text);
  const rows = ["Omi nomeli.", "Dovu rusili.", "Ko"];
  await page.run(selectFirstLine);
  const others = (await page.run(readLines)).slice(1);
  await byAddOn(rows.join("\n"));
  assert.deepEqual(await page.run(readLines), [...rows, ...others]);
}

// These two run in the page.

async function selectFirstLine() {
  while (!document.querySelector(".sentence")) await new Promise(requestAnimationFrame);
  document.querySelector(".sentence").focus();
  document.querySelector(".sentence").select();
}

async function readLines() {
  for (let frame = 0; frame < 2; frame++) await new Promise(requestAnimationFrame);
  return [...document.querySelectorAll(".sentence")].map((field) => field.value);
}

await withPage(main);
