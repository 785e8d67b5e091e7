#!/usr/bin/env node
// Friday's bars, marks and picked labels all show on paper and in high contrast.
import assert from "node:assert/strict";
import { withTab } from "./support/chromium.mjs";
import { highContrast, notOnOneSheet, report, tooFaint } from "./support/seeing.mjs";

const counts = {
  ".waterfall .bar": 7,
  ".by-cause i": 11,
  ".breakdowns i:first-child": 3 + 7 + 3 + 3,
  ".night i": 7 * 12,
  ".press-comet .wait": 1,
  ".delay": 3,
};
const marks = `${Object.keys(counts)}, .breakdowns i`;
const labels = `.night[aria-pressed="true"] *, .bracket, .bracket b`;

await withTab(async tab => {
  await tab.emulate();
  await tab.load();
  for (const [selector, count] of Object.entries(counts)) {
    assert.equal(await tab.run(it => document.querySelectorAll(it).length, selector), count, selector);
  }

  const problems = [
    ...await notOnOneSheet(tab, marks),
    ...await notOnOneSheet(tab, ".timeline", { frame: true }),
  ];
  for (const medium of highContrast) problems.push(...await tooFaint(tab, medium, marks, labels));
  report(problems);
});
