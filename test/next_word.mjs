#!/usr/bin/env node
// Presses “Next word to check” in long stories, and looks where the word ends up. That depends on
// which lines the browser has laid out, frame by frame, so it isn't left to a page test.
import assert from "node:assert/strict";
import { pick, waitUntilSaved, withPage } from "./chromium.mjs";

const longRow = "Omi pelavami sefasu yendota, dovukine luvebo belasu rusidota.";

// A tablet has both the top bar and the panel over the story.
const [laptop, desktop, phone, tablet] = [[1280, 800], [1920, 1000], [390, 844], [800, 600]];

// `open` has the numbers of the lines that have a word to choose.
const stories = [
  { row: longRow, length: 300, open: [25, 150, 300], windows: [laptop, desktop, phone] },
  { row: longRow, length: 40, open: [25], windows: [laptop, desktop, phone] },

  // Short lines, lines taller than the window, and words from just out of sight to far away.
  { row: "Omi", length: 60, open: [1, 12, 20, 45, 60], windows: [desktop] },
  { row: longRow, length: 90, open: [8, 13, 20, 40, 55, 89], windows: [laptop, tablet] },
  { row: `${longRow} `.repeat(8), length: 31, open: [4, 9, 20, 31], windows: [phone] },
  { row: longRow, length: 30, open: [15, 30], windows: [tablet] },
];

async function main(page) {
  for (const { row, length, open, windows } of stories) {
    const rowAt = (_, at) => (open.includes(at + 1) ? "Omine luvelem hanota." : row);
    await page.run(pick, "Stories", "New story");
    await page.run(goToBlankLine);
    await page.send("Input.insertText", { text: Array.from({ length }, rowAt).join("\n") });
    await page.run(waitUntilSaved);

    for (const [width, height] of windows) {
      const size = { width, height, deviceScaleFactor: 1, mobile: false };
      await page.send("Emulation.setDeviceMetricsOverride", size);

      // The browser remembers the height of each line that it has shown.
      await page.reload();
      await page.run(settle);

      // After the last word it goes back up to the first.
      for (const [at, line] of (open.length > 1 ? [...open, open[0]] : open).entries()) {
        // On a narrow screen the panel has a button of its own.
        await page.run(pick, at > 0 && width < laptop[0] ? "Next" : "Next word to check");
        await page.run(settle);
        const where = `line ${line} of ${length}, at ${width} by ${height}`;
        assert.deepEqual({ where, ...(await page.run(findWord)) }, { where, line, hiddenBy: [] });
      }
    }
  }
}

// These run in the page.

async function goToBlankLine() {
  while (document.querySelector(".sentence").value !== "") await new Promise(requestAnimationFrame);
  await new Promise(requestAnimationFrame);
  document.querySelector(".sentence").focus();
}

// It only counts frames, since measuring a line would lay it out.
async function settle() {
  while (!document.querySelector(".line")) await new Promise(requestAnimationFrame);
  for (let frame = 0; frame < 20; frame++) await new Promise(requestAnimationFrame);
}

function findWord() {
  const tile = document.querySelector(".word[aria-expanded=true]");
  const word = tile.getBoundingClientRect();
  const hiddenBy = [".top-bar", ".sheet"].filter((cover) => {
    const { left, right, top, bottom } = document.querySelector(cover).getBoundingClientRect();
    return word.left < right && left < word.right && word.top < bottom && top < word.bottom;
  });

  if (word.top < 0 || word.bottom > innerHeight) hiddenBy.push("the window's edge");
  return { line: Number(tile.closest(".line").firstElementChild.textContent), hiddenBy };
}

await withPage(main);
