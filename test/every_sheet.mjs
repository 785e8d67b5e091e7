#!/usr/bin/env node
// No sheet is blank, wherever the last one ends, and an open story is all that's printed.
import { withTab } from "./support/chromium.mjs";
import { drawState, seeds } from "./support/drawn.mjs";
import { added, blank, everyPaper, leftOut, overprinted, print, wordsShown } from "./support/printing.mjs";
import { report } from "./support/seeing.mjs";

// A sheet is likeliest to be blank when it's only just needed. So this shortens the paper until it
// takes one more, and then closes in on that height, to a pixel or two.
async function blankWhenJustNeeded(tab, [width, height]) {
  const problems = [];
  async function sheetsAt(height) {
    const sheets = await print(tab, [width, height]);
    problems.push(...blank(sheets).map(problem => `${problem} at a height of ${height.toFixed(2)}`));
    return sheets.length;
  }

  const usual = await sheetsAt(height);
  let [enough, tooShort] = [height, height - 1];
  while (await sheetsAt(tooShort) <= usual) [enough, tooShort] = [tooShort, tooShort - 1];
  while (enough - tooShort > 0.02) {
    const middle = (enough + tooShort) / 2;
    if (await sheetsAt(middle) > usual) tooShort = middle; else enough = middle;
  }

  return problems;
}

await withTab(async tab => {
  const problems = [];
  await tab.emulate();
  for (const seed of seeds) {
    const inches = everyPaper[seed % everyPaper.length];
    const note = (what, found) =>
      problems.push(...found.map(problem => `Seed ${seed}'s ${what}, on ${inches.join(" by ")} inches: ${problem}`));
    const roll = await drawState(tab, seed);

    // Now and then, the page ends with an empty table.
    if (seed % 3 === 0) await tab.enter(".table-toolbar > input", "no such");
    note("page", await blankWhenJustNeeded(tab, inches));

    await tab.run(() => document.querySelector(".dock").scrollIntoView());
    await tab.click(".truck", roll(12));
    const words = await wordsShown(tab, "dialog:modal"), place = await tab.run(() => scrollY);
    const sheets = await print(tab, inches);
    note("story", [...overprinted(sheets), ...leftOut(sheets, words), ...added(sheets, words)]);
    note("story", await blankWhenJustNeeded(tab, inches));
    if (await tab.run(() => scrollY) !== place) note("story", ["printing it scrolls the page"]);
  }

  report(problems);
});
