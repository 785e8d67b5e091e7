#!/usr/bin/env node
// No sheet is blank, wherever the last one ends, and an open story is all that's printed.
// To try more states of the page, give the first seed and the last.
import { withTab } from "./support/chromium.mjs";
import { dice, drawState, makeUpFix } from "./support/drawn.mjs";
import { added, blank, everyPaper, leftOut, overprinted, print, wordsShown } from "./support/printing.mjs";
import { report } from "./support/seeing.mjs";

const [first = 5, last = 8] = process.argv.slice(2).map(Number);

// A sheet is likeliest to be blank when it's only just needed. So this shortens the paper until it
// takes one more, and then closes in on that height, to a pixel or two.
async function blankWhenJustNeeded(tab, [width, height]) {
  const problems = [];
  async function sheetsAt(height) {
    const sheets = await print(tab, [width, height]);
    problems.push(...blank(sheets).map(problem => `${problem} at a height of ${height.toFixed(2)}`));
    return sheets.length;
  }

  const usual = await sheetsAt(height);
  let [enough, tooShort] = [height, height - 1];
  while (await sheetsAt(tooShort) <= usual) [enough, tooShort] = [tooShort, tooShort - 1];
  while (enough - tooShort > 0.02) {
    const middle = (enough + tooShort) / 2;
    if (await sheetsAt(middle) > usual) tooShort = middle; else enough = middle;
  }

  return problems;
}

await withTab(async tab => {
  const problems = [];
  await tab.emulate();
  for (let seed = first; seed <= last; seed++) {
    const roll = dice(seed), inches = everyPaper[seed % everyPaper.length];
    const note = (what, found) =>
      problems.push(...found.map(problem => `Seed ${seed}'s ${what}, on ${inches.join(" by ")} inches: ${problem}`));
    await drawState(tab, roll);

    // Now and then, the page ends with an empty table, or the story with many lines of fixes.
    if (seed % 3 === 0) await tab.enter(".table-toolbar > input", "no such");
    if (seed % 8 === 0) for (let count = 0; count < 30; count++) await makeUpFix(tab, roll);
    note("page", await blankWhenJustNeeded(tab, inches));

    await tab.run(() => document.querySelector(".dock").scrollIntoView());
    await tab.click(".truck", roll(12));
    const words = await wordsShown(tab, "dialog:modal"), place = await tab.run(() => scrollY);
    const sheets = await print(tab, inches);
    note("story", [...overprinted(sheets), ...leftOut(sheets, words), ...added(sheets, words)]);
    note("story", await blankWhenJustNeeded(tab, inches));
    if (await tab.run(() => scrollY) !== place) note("story", ["printing it scrolls the page"]);
  }

  report(problems);
});
