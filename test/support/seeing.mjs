// Measures what reaches the screen or the paper. Each check returns what's wrong, as sentences.
import { letter, print } from "./printing.mjs";

// `least` is the contrast that a mark needs. Paper has the screen's pale grays and yellow.
export const paper = { name: "on paper", media: "print", width: 740, least: 1.5 };
export const highContrast = ["light", "dark"].map(
  scheme => ({ name: `in ${scheme} high contrast`, scheme, forced: "active", least: 3 }),
);

function namesOf(tab, selector) {
  return tab.run(selector => [...document.querySelectorAll(selector)].map(
    it => `${it.localName} "${it.className}" in "${it.parentElement.className}"`,
  ), selector);
}

// Keeps a picture of the whole page in the page, as `window[name]`, which gives a box's luminances.
async function photograph(tab, name) {
  const { data } = await tab.send("Page.captureScreenshot", { optimizeForSpeed: true });
  await tab.run(async (name, data) => {
    const picture = await createImageBitmap(new Blob([Uint8Array.fromBase64(data)]));
    const canvas = new OffscreenCanvas(picture.width, picture.height)
      .getContext("2d", { willReadFrequently: true });
    canvas.drawImage(picture, 0, 0);
    const linear = byte => byte <= 10 ? byte / 3295 : ((byte / 255 + 0.055) / 1.055) ** 2.4;
    window[name] = box => {
      const { data } = canvas.getImageData(
        ...[box.x, box.y, box.width, box.height].map(it => Math.round(it * devicePixelRatio)),
      );
      return Array.from({ length: data.length / 4 }, (_, i) => 0.05
        + 0.2126 * linear(data[4 * i]) + 0.7152 * linear(data[4 * i + 1]) + 0.0722 * linear(data[4 * i + 2]));
    };
  }, name, data);
}

// A mark shows if taking away its background changes a fifth of its pixels, which allows for
// hatching. A label can be read if its box has WCAG's contrast for small text.
export async function tooFaint(tab, medium, marks, labels) {
  await tab.emulate({ ...medium, height: 4400 });
  await tab.run(() => scrollTo(0, 0));

  // Print styles alone leave in the backgrounds that a printer drops.
  if (medium.media === "print") {
    await tab.run(() => document.querySelectorAll("*").forEach(it => {
      if (getComputedStyle(it).printColorAdjust !== "exact") it.style.background = "none";
    }));
  }

  await photograph(tab, "drawn");
  await tab.run(marks => document.querySelectorAll(marks).forEach(it => it.style.background = "none"), marks);
  await photograph(tab, "bare");
  const names = await namesOf(tab, marks);
  const problems = await tab.run((marks, names, labels, least) => {
    const found = [], hasArea = box => box.width >= 1 && box.height >= 1;
    document.querySelectorAll(marks).forEach((mark, index) => {
      const box = mark.getBoundingClientRect();
      if (!hasArea(box)) return;
      const [shown, behind] = [drawn(box), bare(box)];
      const changed = shown.filter((it, i) => Math.max(it / behind[i], behind[i] / it) >= least);
      if (changed.length < shown.length / 5) found.push(`${names[index]} doesn't show`);
    });

    for (const label of document.querySelectorAll(labels)) {
      for (const text of label.childNodes) {
        if (text.nodeType !== Node.TEXT_NODE || !/\w/.test(text.data)) continue;
        const range = new Range();
        range.selectNode(text);
        const box = range.getClientRects()[0];
        if (!box || !hasArea(box) || !label.checkVisibility() || label.closest(".sr-only")) continue;
        const shades = drawn(box).sort((a, b) => a - b);
        if (shades.at(-1) / shades[0] < 4.5) found.push(`"${text.data.trim()}" can't be read`);
      }
    }

    document.querySelectorAll("*").forEach(it => it.style.background = "");
    return found;
  }, marks, names, labels, medium.least);
  await tab.emulate();
  return problems.map(problem => `${problem} ${medium.name}`);
}

// Each element is dyed a color of its own, and has to be printed on just one sheet. A `frame` has no
// background to lose, so its dye is kept.
export async function notOnOneSheet(tab, selector, { inches = letter, frame = false } = {}) {
  const names = await namesOf(tab, selector);
  const dyes = names.map((_, i) => [201, 1 + (i >> 8), i & 255].join());
  const dye = (selector, dyes, frame) => document.querySelectorAll(selector).forEach((it, i) => {
    it.style.backgroundColor = dyes[i] ? `rgb(${dyes[i]})` : "";
    it.style.printColorAdjust = frame ? "exact" : "";
  });

  await tab.run(dye, selector, dyes, frame);
  const sheets = await print(tab, inches);
  await tab.run(dye, selector, [], false);
  return names.flatMap((name, i) => {
    const count = sheets.filter(sheet => sheet.fills.has(dyes[i])).length;
    return count === 1 ? [] : [`${name} is on ${count} sheets of ${inches.join(" by ")} inches`];
  });
}

export function report(problems) {
  for (const problem of new Set(problems)) console.error(problem);
  process.exitCode = problems.length === 0 ? 0 : 1;
}
