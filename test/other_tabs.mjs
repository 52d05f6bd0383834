#!/usr/bin/env node
// Goes to another tab in the middle of a correction. A page test's hidden tab keeps the focus,
// where a real one loses it.
import assert from "node:assert/strict";
import { pick, readLastWord, waitUntilSaved, withPage } from "./chromium.mjs";

async function main(page, openAnother) {
  // The second tab waits for the sample to be saved, or it would start with one of its own.
  await page.run(waitUntilSaved);
  const other = await openAnother();
  const away = async (meanwhile) => {
    await other.send("Page.bringToFront");
    await page.run(waitForFocus, false);
    await meanwhile?.();
    await page.send("Page.bringToFront");
    await page.run(waitForFocus, true);
  };

  const visit = async (selector, meanwhile) => {
    await page.run(goTo, selector);
    await meanwhile?.();
    await page.run(goTo, ".sentence");
  };

  const writeInAnotherStory = async () => {
    await other.run(goTo, ".title");
    await type(other, "x");
    await other.run(waitUntilSaved);
  };

  const staying = {
    "another tab": () => away(),
    "another tab twice": () => away().then(() => away()),
    "writing in another tab": () => away(writeInAnotherStory),
  };

  const leaving = {
    "the translation": () => visit(".translation"),
    "the top bar": () => visit(".crumb"),
    "another tab and then the title": () => away().then(() => visit(".title")),
    "the title and then another tab": () => visit(".title", away),
  };

  await page.send("Page.bringToFront");
  for (const [where, go] of Object.entries({ ...staying, ...leaving })) {
    for (const erased of ["a", " hanota"]) {
      await startConfirmed(page);
      await backspace(page, erased.length);
      await go();
      await type(page, erased);

      // Those that stay come first, so fire-at is the usual reading by the time that one leaves.
      const expected = `hano-ta: fire-at (${where in staying ? "confirmed" : "to choose"})`;
      assert.equal(await page.run(readLastWord), expected, `"${erased}", after ${where}`);
    }
  }
}

// Leaves the caret at the end of a new story's first line.
async function startConfirmed(page) {
  await page.run(pick, "Stories", "New story");
  await page.run(goTo, ".sentence");
  await type(page, "omi hanota");
  await page.run(() => document.querySelector(".word:last-child").click());
  await page.run(pick, "Read as hano-ta: fire-at");
  await page.run(goTo, ".sentence");
}

async function type(page, keys) {
  for (const text of keys) await page.send("Input.insertText", { text });
  await page.run(readLastWord);
}

async function backspace(page, times) {
  const key = { key: "Backspace", windowsVirtualKeyCode: 8 };
  for (let count = 0; count < times; count++) {
    await page.send("Input.dispatchKeyEvent", { type: "keyDown", ...key });
    await page.send("Input.dispatchKeyEvent", { type: "keyUp", ...key });
  }
}

// These run in the page.

async function waitForFocus(wanted) {
  while (document.hasFocus() !== wanted) await new Promise((resolve) => setTimeout(resolve, 10));
}

async function goTo(selector) {
  for (let frame = 0; frame < 2; frame++) await new Promise(requestAnimationFrame);
  const target = document.querySelector(selector);
  target.focus();
  target.setSelectionRange?.(target.value.length, target.value.length);
}

await withPage(main);
