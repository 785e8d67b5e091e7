// Reads what's on each sheet of a PDF. It knows only as much of the format as Chromium writes.
import { inflateSync } from "node:zlib";

const numbersIn = text => text.match(/-?[\d.]+/g).map(Number);

// The part that two boxes share. If they share none, its width or its height is negative.
export function shared(a, b) {
  const [left, right] = [Math.max(a.left, b.left), Math.min(a.right, b.right)];
  const [top, bottom] = [Math.max(a.top, b.top), Math.min(a.bottom, b.bottom)];
  return { left, right, top, bottom, width: right - left, height: bottom - top };
}

function boxAround(points) {
  const xs = points.map(([x]) => x), ys = points.map(([, y]) => y);
  return { left: Math.min(...xs), right: Math.max(...xs), top: Math.min(...ys), bottom: Math.max(...ys) };
}

const move = ([a, b, c, d, e, f], x, y) => [a * x + c * y + e, b * x + d * y + f];

function compose(outer, [a, b, c, d, e, f]) {
  const turn = [...outer.slice(0, 4), 0, 0];
  return [...move(turn, a, b), ...move(turn, c, d), ...move(outer, e, f)];
}

function addPhrase(sheet, letters, clip) {
  const text = letters.map(it => it.letter).join("").normalize("NFKC").trim();
  const whole = boxAround(letters.filter(it => it.letter.trim()).flatMap(it => it.corners));
  const box = shared(whole, clip), isSliced = box.height < whole.bottom - whole.top - 1;

  // Words with a shadow are drawn twice in one place.
  const last = sheet.phrases.at(-1);
  const isAgain = last?.text === text && last.left === box.left && last.top === box.top;
  if (box.width > 1 && box.height > 1 && !isAgain) sheet.phrases.push({ text, isSliced, ...box });
}

// Words are still in the file when a solid box has been painted over them, but they don't show.
function paintOver(sheet, box) {
  sheet.phrases = sheet.phrases.filter(it =>
    it.left < box.left || it.right > box.right || it.top < box.top || it.bottom > box.bottom);
}

class Pdf {
  constructor(bytes) {
    this.bytes = bytes;
    this.text = bytes.toString("latin1");
    this.starts = new Map([...this.text.matchAll(/\n(\d+) 0 obj/g)].map(it => [it[1], it.index]));
    this.fonts = new Map();
  }

  header(id) {
    return this.text.slice(this.starts.get(id)).match(/^[^]*?(?=stream\n|endobj)/)[0];
  }

  // The object that another names, as in "/Contents 20 0 R".
  link(id, name) {
    return this.header(id).match(`/${name} \\[?(\\d+) 0 R`)[1];
  }

  stream(id) {
    const header = this.header(id), start = this.starts.get(id) + header.length + "stream\n".length;
    const bytes = this.bytes.subarray(start, this.text.indexOf("\nendstream", start));
    return (header.includes("/FlateDecode") ? inflateSync(bytes) : bytes).toString("latin1");
  }

  // The letter that each of a font's glyphs stands for, and its width in ems.
  font(id) {
    if (this.fonts.has(id)) return this.fonts.get(id);
    const letters = [], widths = [], hex = it => parseInt(it, 16);
    const table = this.stream(this.link(id, "ToUnicode")).split("endcodespacerange")[1];
    for (const [, first, last = first, to] of table.matchAll(/^<(\w+)> (?:<(\w+)> )?<(\w+)>$/gm)) {
      for (let step = 0; step <= hex(last) - hex(first); step++) {
        letters[hex(first) + step] = String.fromCharCode(...to.match(/.{4}/g).map(it => hex(it) + step));
      }
    }

    const face = this.header(this.link(id, "DescendantFonts"));
    const ranges = face.split("/W [")[1].matchAll(/(\d+) (?:\[([^\]]*)\]|(\d+) ([\d.]+))/g);
    for (const [, first, list, last, width] of ranges) {
      const each = list ? numbersIn(list) : Array(last - first + 1).fill(Number(width));
      each.forEach((it, step) => widths[Number(first) + step] = it);
    }

    const usual = Number(face.match(/\/DW ([\d.]+)/)?.[1] ?? 1000);
    this.fonts.set(id, glyph => ({ letter: letters[glyph], width: (widths[glyph] ?? usual) / 1000 }));
    return this.fonts.get(id);
  }

  // Follows a drawing's steps, and those of the layers that it names, onto a sheet.
  draw(id, sheet, outer) {
    const saved = [];
    let state = { ...outer }, operands = [], path = [], line, cursor, letters;
    for (const [token] of this.stream(id).matchAll(/<<[^]*?>>|<\w*>|[^\s<]+/g)) {
      if (!/^[a-z]/i.test(token)) {
        operands.push(token);
        continue;
      }

      const numbers = operands.map(Number), [x, y, width, height] = numbers;
      const named = operands[0]?.match(/^\/[FGX](\d+)$/)?.[1];
      const at = (x, y) => move(state.matrix, x, y);
      switch (token) {
        case "q": saved.push({ ...state }); break;
        case "Q": state = saved.pop(); break;
        case "cm": state.matrix = compose(state.matrix, numbers); break;
        case "rg": sheet.fills.add(numbers.map(it => Math.round(it * 255)).join()); break;
        case "re": path.push(at(x, y), at(x + width, y + height)); break;
        case "m": case "l": case "c": path.push(at(...numbers.slice(-2))); break;
        case "W": case "W*": state.clip = shared(state.clip, boxAround(path)); break;
        case "gs": state.isSeeThrough = outer.isSeeThrough || /\/ca (?!1)|\/SMask <</.test(this.header(named)); break;
        case "f":
          if (path.length === 2 && !state.isSeeThrough) paintOver(sheet, shared(boxAround(path), state.clip));
          path = [];
          break;
        case "n": case "S": case "f*": path = []; break;
        case "Do": if (this.header(named).includes("/Subtype /Form")) this.draw(named, sheet, state); break;
        case "BT": letters = []; break;
        case "Tf": [state.font, state.size] = [this.font(named), y]; break;
        case "Tm": [line, cursor] = [numbers, 0]; break;
        case "Td": [line, cursor] = [compose(line, [1, 0, 0, 1, x, y]), 0]; break;
        case "Tj":
          for (const code of operands[0].match(/\w{4}/g)) {
            const { letter, width } = state.font(parseInt(code, 16));
            const matrix = compose(state.matrix, line), from = cursor;
            cursor += width * state.size;

            // The ink reaches from the tail of a "p" to the top of a capital.
            const corners = [move(matrix, from, -0.2 * state.size), move(matrix, cursor, 0.72 * state.size)];
            letters.push({ letter, corners });
          }
          break;
        case "ET": addPhrase(sheet, letters, state.clip); break;
      }

      operands = [];
    }
  }
}

// Each sheet has the colors that it's filled with, as "r,g,b", and its phrases. A phrase is what
// one line has of one piece of text, with the box that shows of it, in points from the top left.
// It's sliced if its top or its bottom doesn't show.
export function sheetsOf(bytes) {
  const pdf = new Pdf(bytes);
  return [...pdf.text.matchAll(/\n(\d+) 0 obj\n<<\/Type \/Page\b/g)].map(([, id]) => {
    const [, , right, bottom] = numbersIn(pdf.header(id).match(/\/MediaBox \[.*?\]/)[0]);
    const sheet = { fills: new Set(), phrases: [] };
    pdf.draw(pdf.link(id, "Contents"), sheet,
      { matrix: [1, 0, 0, -1, 0, bottom], clip: { left: 0, top: 0, right, bottom } });
    return sheet;
  });
}
