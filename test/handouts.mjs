#!/usr/bin/env node
// Handouts that the morning meeting has needed, read back from their sheets.
import { withTab } from "./support/chromium.mjs";
import { central, highmoor, night, suggestion, wednesdaysReplay } from "./support/controls.mjs";
import { a4, blank, everyPaper, letter, onItsSide, overprinted, print } from "./support/printing.mjs";
import { report } from "./support/seeing.mjs";

const atlas = ".by-press .bar-row";

// Every phrase, with `y` counting on down through the sheets.
const phrasesOf = sheets => sheets.flatMap(({ phrases }, index) =>
  phrases.map(it => ({ ...it, y: index * 1000 + it.top })));

// Each cause's figures are in its box, under its name, and the form comes after them all.
const boxesThenForm = boxes => sheets => {
  const phrases = phrasesOf(sheets), problems = [];
  const form = ["OR MAKE UP A FIX", "Cause to fix", "Place"].map(text => phrases.find(it => it.text === text));
  const heading = phrases.find(it => it.text === "REMOVE FROM THE WHOLE PLANT");
  for (const [cause, figures] of Object.entries(boxes)) {
    const name = phrases.find(it => it.text === cause && it.y > heading.y);
    const under = phrases.filter(it => Math.abs(it.left - name.left) < 1 && it.y > name.y && it.y < name.y + 30)
      .sort((a, b) => a.y - b.y);
    const read = under.map(it => it.text).join(", ");
    if (read !== figures) problems.push(`${cause} has "${read}"`);

    // A box is 40 points high.
    if (form.some(it => it.y < name.y + 40)) problems.push(`the form doesn't come after ${cause}'s box`);
  }

  return problems;
};

const fridaysBoxes = boxesThenForm({ "Color drift": "16 min", "Creases": "11 min" });
const sundaysBoxes = boxesThenForm({ "Color drift": "30 min, saves 2 trucks", "Creases": "14 min, saves 2 trucks" });

const onAtMost = (most, ...texts) => sheets => {
  const printed = phrasesOf(sheets).map(it => it.text).join(" ");
  const problems = texts.filter(text => !printed.includes(text)).map(text => `"${text}" isn't printed`);
  return sheets.length <= most ? problems : [...problems, `it takes ${sheets.length} sheets`];
};

const highmoorsStory = onAtMost(
  1,
  "18,579 Country copies from Atlas",
  "full empty due 23:45 22:00 23:00 00:00 01:00 02:00 03:00 04:00",
  "Remove web breaks 29 min sooner 12 min to spare",
  "Remove plate changes 12 min sooner 5 min late",
  "Remove wash-ups 9 min sooner 8 min late",
  "Remove weak paper 7 min sooner 10 min late",
  "Remove folder jams 5 min sooner 12 min late",
  "Remove slow run-ups 5 min sooner 12 min late",
  "Remove start-up waste 1 min sooner 16 min late",
  "Remove creases 1 min sooner 16 min late",
);
const wholePage = onAtMost(Infinity, "Where Press Time Goes", "Replay Friday night", "1–10 of 26");
const centralsStory = most => onAtMost(most, "Central", "Fixed already: The Business edition's late pages");

// Each has a name, what to click, the papers to print it on, and any check of its own for the sheets.
const handouts = [
  ["Friday", [], [letter], fridaysBoxes],
  ["Friday's replay", [suggestion], [letter], fridaysBoxes],
  ["Sunday", [night("Sunday")], [letter, a4], sundaysBoxes],
  ["Sunday on Atlas", [night("Sunday"), atlas], [letter], sundaysBoxes],
  ["Tuesday's setup", [night("Tuesday"), ".column.step-setup"], [letter]],
  ["Friday with a table's menu open", ['[aria-label="Filter by Edition"]'], [letter]],
  ["Highmoor's story", [highmoor], everyPaper, highmoorsStory],
  ["Friday once a story is closed", [highmoor, '[aria-label="Close"]'], [letter], wholePage],
  ["Central's story", [...wednesdaysReplay, central], [letter, a4], centralsStory(1)],
  ["Central's story", [...wednesdaysReplay, central], [letter, a4].map(onItsSide), centralsStory(2)],
  ["Friday's runs and pages", ["[role=tab]:nth-child(4)"], [a4]],
  ["Wednesday's replay", wednesdaysReplay, [onItsSide(a4)]],
];

await withTab(async tab => {
  const problems = [];
  await tab.emulate();
  for (const [name, clicks, papers, check = () => []] of handouts) {
    await tab.load();
    for (const selector of clicks) await tab.click(selector);
    for (const inches of papers) {
      const sheets = await print(tab, inches);
      const found = [...overprinted(sheets), ...blank(sheets), ...check(sheets)];
      problems.push(...found.map(problem => `${name}, on ${inches.join(" by ")} inches: ${problem}`));
    }
  }

  report(problems);
});
