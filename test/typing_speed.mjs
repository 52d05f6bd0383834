#!/usr/bin/env node
// Types in a language with 20 stories of 500 confirmed lines. It measures the processor's time for
// the page, so that other work on the machine makes little difference.
import assert from "node:assert/strict";
import { pick, readLastWord, withPage } from "./chromium.mjs";

async function main(page) {
  await page.send("Performance.enable", { timeDomain: "threadTicks" });
  await page.run(pick, "Languages", "Save or open a copy");
  await page.run(openCopy, JSON.stringify(largeCopy()));
  const inLongStory = await typeHanota(page, 500);
  await page.run(pick, "Stories", "New story");
  const inNewStory = await typeHanota(page, 1);

  const report = `A key takes ${inLongStory} ms in a long story, and ${inNewStory} ms in a new one.`;
  console.log(report);
  assert(inLongStory < 200, report);

  // Counting the other stories again at each key would make a new story nearly half as slow.
  assert(inNewStory < inLongStory / 3, report);
}

// Returns the milliseconds that the quickest key took. Every key has the same work to do.
async function typeHanota(page, lineCount) {
  const spent = async () => {
    const { metrics } = await page.send("Performance.getMetrics");
    return metrics.find((metric) => metric.name === "TaskDuration").value * 1000;
  };

  await page.run(goToFirstLine, lineCount);
  const times = [];
  for (const text of " hanota".repeat(3)) {
    const before = await spent();
    await page.send("Input.insertText", { text });
    await page.run(readLastWord);
    times.push((await spent()) - before);
  }

  assert.equal(await page.run(readLastWord), "hano-ta: cook-PAST (to choose)");
  return Math.round(Math.min(...times));
}

// It has 6,000 stems and 30,000 spellings, eight to a line. Only its last story has a hanota.
function largeCopy() {
  const syllables = [..."kmnprstwyl"].flatMap((letter) => [`${letter}i`, `${letter}u`]);
  const stemAt = (n) => [1, 20, 400].map((unit) => syllables[Math.floor(n / unit) % 20]).join("");
  const endings = ["ta", "su", "mir", "ne", "lem"].map((form) => ({ form, meaning: `E.${form}` }));
  const past = { form: "ta", meaning: "PAST" };
  const stems = { hano: [{ meaning: "fire", kind: "noun" }, { meaning: "cook", kind: "verb" }] };
  for (let n = 0; n < 6000; n++) stems[stemAt(n)] = [{ meaning: `thing${n}`, kind: "noun" }];
  const groups = [
    { name: "Case", goes_on: ["noun"], endings },
    { name: "Time", goes_on: ["verb"], endings: [past] },
  ];

  const wordOf = (...confirmed) => {
    const spelling = confirmed.map((part) => part.form).join("");
    return { typed: spelling, spelling, confirmed };
  };

  let count = 0;
  const nextWord = () => {
    const n = Math.floor(count / 5) % 6000;
    return wordOf({ form: stemAt(n), meaning: `thing${n}` }, endings[count++ % 5]);
  };

  const lineOf = (words, at) => {
    return { stet_version: 2, id: at + 1, text: words.map((word) => word.typed).join(" "), words };
  };

  const several = (length, make) => Array.from({ length }, make);
  const stories = several(20, () => several(500, () => several(8, nextWord)));
  stories[19][499][7] = wordOf({ form: "hano", meaning: "cook" }, past);
  return {
    language: { name: "Large", marks: {}, dictionary: { stet_version: 2, stems, groups } },
    stories: stories.map((lines) => ({ lines: lines.map(lineOf) })),
  };
}

// These run in the page.

async function openCopy(text) {
  while (!document.querySelector("[type=file]")) await new Promise(requestAnimationFrame);
  const [field, chosen] = [document.querySelector("[type=file]"), new DataTransfer()];
  chosen.items.add(new File([text], "large.json"));
  field.files = chosen.files;
  field.dispatchEvent(new Event("change", { bubbles: true }));
}

async function goToFirstLine(lineCount) {
  const isReady = () =>
    document.querySelectorAll(".line").length === lineCount && !document.querySelector("dialog");
  while (!isReady()) await new Promise(requestAnimationFrame);
  const field = document.querySelector(".sentence");
  field.focus();
  field.setSelectionRange(field.value.length, field.value.length);
}

await withPage(main);
