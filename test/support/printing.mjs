// Prints the page, and reads its sheets. Each check returns what's wrong, as sentences.
import { shared, sheetsOf } from "./pdf.mjs";

// A paper's width and height, in inches.
export const letter = [8.5, 11], a4 = [8.27, 11.69];
export const onItsSide = inches => inches.toReversed();
export const everyPaper = [letter, onItsSide(letter), a4, onItsSide(a4)];

// This has the browser's defaults, so its usual margins and no backgrounds.
export async function print(tab, [paperWidth, paperHeight]) {
  const { data } = await tab.send("Page.printToPDF", { paperWidth, paperHeight });
  return sheetsOf(Buffer.from(data, "base64"));
}

// Neighbors in a line may share a sliver, where a pair of letters is set closer.
export function overprinted(sheets) {
  return sheets.flatMap(({ phrases }, index) => phrases.flatMap((upper, count) => phrases.slice(0, count)
    .filter(lower => shared(lower, upper).width > 1 && shared(lower, upper).height > 0)
    .map(lower => `"${upper.text}" lies on "${lower.text}" on sheet ${index + 1}`)));
}

export function blank(sheets) {
  return sheets.flatMap(({ phrases }, index) =>
    phrases.length > 0 ? [] : [`sheet ${index + 1} of ${sheets.length} is blank`]);
}

const wordsIn = texts => texts.flatMap(text => text.toLowerCase().match(/[\p{L}\d]+/gu) ?? []);

// The words that the screen shows, apart from those of a menu or a tooltip that floats over the rest.
export async function wordsShown(tab, within) {
  return wordsIn(await tab.run(within => [...document.querySelectorAll(`${within} *`)]
    .filter(it => it.checkVisibility({ visibilityProperty: true }) && !it.closest(".sr-only, [popover]"))
    .flatMap(it => [...it.childNodes])
    .filter(node => node.nodeType === Node.TEXT_NODE)
    .map(node => node.data), within));
}

const wordsPrinted = sheets =>
  wordsIn(sheets.flatMap(sheet => sheet.phrases).filter(it => !it.isSliced).map(it => it.text));

// Each of `others` takes away one word.
function without(words, others) {
  const left = [...words];
  for (const word of others) if (left.includes(word)) left.splice(left.indexOf(word), 1);
  return left;
}

// Each of the words has to be printed whole, as many times as it's given.
export function leftOut(sheets, words) {
  const missing = without(words, wordsPrinted(sheets));
  return missing.length === 0 ? [] : [`these words aren't printed: ${missing.join(" ")}`];
}

export function added(sheets, words) {
  const extra = without(wordsPrinted(sheets), words);
  return extra.length === 0 ? [] : [`these words are printed too: ${extra.join(" ")}`];
}
