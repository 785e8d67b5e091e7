// Prints the page, and reads its sheets. Each check returns what's wrong, as sentences.
import { shared, sheetsOf } from "./pdf.mjs";

// A paper's width and height, in inches.
export const letter = [8.5, 11], a4 = [8.27, 11.69];
export const onItsSide = inches => inches.toReversed();
export const everyPaper = [letter, onItsSide(letter), a4, onItsSide(a4)];

// This has the browser's defaults, so its usual margins and no backgrounds.
export async function print(tab, [paperWidth, paperHeight]) {
  const { data } = await tab.send("Page.printToPDF", { paperWidth, paperHeight });
  return sheetsOf(Buffer.from(data, "base64"));
}

// Neighbors in a line may share a sliver, where a pair of letters is set closer.
export function overprinted(sheets) {
  return sheets.flatMap(({ phrases }, index) => phrases.flatMap((upper, count) => phrases.slice(0, count)
    .filter(lower => shared(lower, upper).width > 1 && shared(lower, upper).height > 0)
    .map(lower => `"${upper.text}" lies on "${lower.text}" on sheet ${index + 1}`)));
}
