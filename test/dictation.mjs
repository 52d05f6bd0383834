#!/usr/bin/env node
// Puts several rows into a line as an input method does, and as a dictation add-on or a text
// expander does. A page test can only type or paste.
import assert from "node:assert/strict";
import { withPage } from "./chromium.mjs";

async function main(page) {
  const ways = {
    "an input method": (text) => page.send("Input.insertText", { text }),
    "an add-on": (text) => page.run((it) => document.execCommand("insertText", false, it), text),
  };

  // Each text goes in twice, since a person may really repeat one.
  const texts = ["Omi", "Omi\n", "Omi nomeli.\nDovu rusili.\nKo", "\nKo\n\nKo\n"];
  for (const [way, insert] of Object.entries(ways)) {
    for (const text of texts.flatMap((it) => [it, it])) {
      await page.run(selectFirstLine);
      const others = (await page.run(readLines)).slice(1);
      await insert(text);
      const expected = [...text.split("\n").filter((row) => row !== ""), ...others];
      assert.deepEqual(await page.run(readLines), expected, `${JSON.stringify(text)} from ${way}`);
    }
  }
}

// These two run in the page.

async function selectFirstLine() {
  while (!document.querySelector(".sentence")) await new Promise(requestAnimationFrame);
  document.querySelector(".sentence").focus();
  document.querySelector(".sentence").select();
}

async function readLines() {
  for (let frame = 0; frame < 2; frame++) await new Promise(requestAnimationFrame);
  return [...document.querySelectorAll(".sentence")].map((field) => field.value);
}

await withPage(main);
