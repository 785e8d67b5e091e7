// Puts the page in a state that's drawn from a seed: any night, with any filters and fixes.
import { suggestion } from "./controls.mjs";

// The gate has time for four. To try more, give a script the first seed and the last.
const [first = 5, last = 8] = process.argv.slice(2).map(Number);
export const seeds = Array.from({ length: last - first + 1 }, (_, i) => first + i);

// Returns a function that draws a whole number below its argument.
function dice(seed) {
  let state = seed;
  return below => {
    state = (state + 0x9e3779b9) | 0;
    let mixed = Math.imul(state ^ (state >>> 16), 0x21f0aaad);
    mixed = Math.imul(mixed ^ (mixed >>> 15), 0x735a2d97);
    return ((mixed ^ (mixed >>> 15)) >>> 0) % below;
  };
}

async function clickAny(tab, roll, selector) {
  const choices = await tab.run(it => document.querySelectorAll(it).length, selector);
  if (choices > 0) await tab.click(selector, roll(choices));
}

async function chooseAny(tab, roll, selector) {
  const choices = await tab.run(it => [...document.querySelector(it)?.options ?? []].map(it => it.value), selector);
  if (choices.length > 0) await tab.enter(selector, choices[roll(choices.length)]);
}

async function makeUpFix(tab, roll) {
  for (const nth of [1, 2, 3]) await chooseAny(tab, roll, `.fix-form label:nth-of-type(${nth}) select`);
  await tab.click(".fix-form > button");
}

// Each step, with the most times that it's taken.
const steps = [
  [1, (tab, roll) => clickAny(tab, roll, suggestion)],
  [1, (tab, roll) => clickAny(tab, roll, ".segmented button")],
  [1, (tab, roll) => clickAny(tab, roll, ".waterfall button")],
  [3, (tab, roll) => clickAny(tab, roll, ".bar-row:enabled")],
  [2, (tab, roll) => clickAny(tab, roll, ".switch input")],
  [2, (tab, roll) => clickAny(tab, roll, ".prospect")],
  [3, makeUpFix],
  [1, (tab, roll) => tab.enter(".transport input", roll(360))],
  [1, (tab, roll) => clickAny(tab, roll, "[role=tab]")],
  [1, (tab, roll) => chooseAny(tab, roll, ".table-page-size select")],
  [1, (tab, roll) => tab.enter(".table-toolbar > input", ["", "", "Atlas", "22:1", "no such"][roll(5)])],

  // A table's menu stays open once something in it is ticked.
  [1, async (tab, roll) => {
    await clickAny(tab, roll, ".table-toolbar [popovertarget]");
    await clickAny(tab, roll, ":popover-open input");
  }],
];

// Returns the seed's dice, for whatever else a script draws.
export async function drawState(tab, seed) {
  const roll = dice(seed);
  await tab.load();
  await clickAny(tab, roll, ".night");
  for (const [most, step] of steps) {
    for (let times = roll(most + 1); times > 0; times--) await step(tab, roll);
  }

  // Now and then, the chosen fixes take many lines, on the page and in a story.
  if (seed % 8 === 0) for (let count = 0; count < 30; count++) await makeUpFix(tab, roll);
  return roll;
}
