#!/usr/bin/env node
// Whatever an ordinary screen shows also shows on paper and in high contrast, and no drawing is cut
// across sheets. Marks and labels are found on the page, so a new one is checked without being listed.
import assert from "node:assert/strict";
import { withTab } from "./support/chromium.mjs";
import { central, wednesdaysReplay } from "./support/controls.mjs";
import { everyPaper } from "./support/printing.mjs";
import { highContrast, notOnOneSheet, paper, report, tooFaint } from "./support/seeing.mjs";

// What to click. Between them, these have each kind of button picked and not picked.
const scenes = {
  "Friday": [],
  "Wednesday's replay, filtered": [
    ...wednesdaysReplay, ".column.step-stops", ".by-press .bar-row", ".by-cause .bar-row",
    ".switch:nth-of-type(5) input", "[role=tab]:nth-child(2)",
  ],
  "the week's scheduled time": [".segmented button:last-child", ".column.step-scheduled"],
  "a truck's story": [...wednesdaysReplay, central],
};

// A bar that lost its background on the screen too wouldn't be found as a mark, and so wouldn't be
// checked. So Friday's are counted.
const fridaysMarks = {
  ".waterfall .bar": 7,
  ".by-cause i": 11,
  ".breakdowns i:first-child": 3 + 7 + 3 + 3,
  ".night i": 7 * 12,
  ".press-comet .wait": 1,
  ".delay": 3,
};

const drawings = ".waterfall, .chart, .timeline, .fill, .gains, .night, .truck";

// A mark is a box with a background, and no words or picture on it.
function tagMarks(within) {
  const overlap = (a, b) =>
    Math.min(a.right, b.right) - Math.max(a.left, b.left) > 1
    && Math.min(a.bottom, b.bottom) - Math.max(a.top, b.top) > 1;
  const marks = [...document.querySelectorAll(`${within} :not(input, select, button, td)`)].filter(it => {
    const style = getComputedStyle(it), contents = new Range();
    contents.selectNodeContents(it);
    return (style.backgroundColor !== "rgba(0, 0, 0, 0)" || style.backgroundImage !== "none")
      && it.offsetWidth * it.offsetHeight > 0
      && ![...contents.getClientRects()].some(box => overlap(box, it.getBoundingClientRect()));
  });
  for (const mark of marks) mark.dataset.mark = "";
  return marks.length;
}

async function countFridaysMarks(tab) {
  const count = selector => tab.run(it => document.querySelectorAll(it).length, selector);
  for (const [selector, wanted] of Object.entries(fridaysMarks)) {
    assert.equal(await count(selector), wanted, selector);
  }

  const bars = `:is(${Object.keys(fridaysMarks)}, .breakdowns i)`;
  assert.equal(await count(`${bars}[data-mark]`), await count(bars), "some bars weren't found as marks");
}

await withTab(async tab => {
  const problems = [];
  for (const [scene, clicks] of Object.entries(scenes)) {
    await tab.emulate();
    await tab.load();
    for (const selector of clicks) await tab.click(selector);

    // An open dialog covers the page, and is printed in its place.
    const within = await tab.run(() => document.querySelector("dialog:modal") ? "dialog:modal" : "body");
    assert(await tab.run(tagMarks, within) > 0, `${scene} has no marks`);
    if (scene === "Friday") await countFridaysMarks(tab);
    const found = await notOnOneSheet(tab, "[data-mark]");
    for (const inches of everyPaper) {
      found.push(...await notOnOneSheet(tab, `${within} :is(${drawings})`, { inches, frame: true }));
    }

    for (const medium of [paper, ...highContrast]) {
      found.push(...await tooFaint(tab, medium, "[data-mark]", `${within} *`));
    }

    problems.push(...found.map(problem => `${scene}: ${problem}`));
  }

  report(problems);
});
