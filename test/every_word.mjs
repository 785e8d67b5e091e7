#!/usr/bin/env node
// Every word that the screen shows is printed whole, and none lies on another, wherever a sheet ends.
import { withTab } from "./support/chromium.mjs";
import { drawState, seeds } from "./support/drawn.mjs";
import { everyPaper, leftOut, overprinted, print, wordsShown } from "./support/printing.mjs";
import { report } from "./support/seeing.mjs";

await withTab(async tab => {
  const problems = [];
  await tab.emulate();
  for (const seed of seeds) {
    const roll = await drawState(tab, seed);
    const words = await wordsShown(tab, "body");

    // Other fonts would end the sheets elsewhere, and so does a paper of another height.
    const otherHeights = everyPaper.map(([width]) => [width, (827 + roll(343)) / 100]);
    for (const inches of [...everyPaper, ...otherHeights]) {
      const sheets = await print(tab, inches);
      const found = [...overprinted(sheets), ...leftOut(sheets, words)];
      problems.push(...found.map(problem => `Seed ${seed}, on ${inches.join(" by ")} inches: ${problem}`));
    }
  }

  report(problems);
});
