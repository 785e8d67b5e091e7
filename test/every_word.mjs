#!/usr/bin/env node
// Every word that the screen shows is printed whole, and none lies on another, wherever a sheet ends.
// To try more states of the page, give the first seed and the last.
import { withTab } from "./support/chromium.mjs";
import { dice, drawState, makeUpFix } from "./support/drawn.mjs";
import { everyPaper, leftOut, overprinted, print, wordsShown } from "./support/printing.mjs";
import { report } from "./support/seeing.mjs";

const [first = 5, last = 8] = process.argv.slice(2).map(Number);

await withTab(async tab => {
  const problems = [];
  await tab.emulate();
  for (let seed = first; seed <= last; seed++) {
    const roll = dice(seed);
    await drawState(tab, roll);

    // Now and then, the chosen fixes take many lines.
    if (seed % 8 === 0) for (let count = 0; count < 30; count++) await makeUpFix(tab, roll);
    const words = await wordsShown(tab, "body");

    // Other fonts would end the sheets elsewhere, and so does a paper of another height.
    const otherHeights = everyPaper.map(([width]) => [width, (827 + roll(343)) / 100]);
    for (const inches of [...everyPaper, ...otherHeights]) {
      const sheets = await print(tab, inches);
      const found = [...overprinted(sheets), ...leftOut(sheets, words)];
      problems.push(...found.map(problem => `Seed ${seed}, on ${inches.join(" by ")} inches: ${problem}`));
    }
  }

  report(problems);
});
