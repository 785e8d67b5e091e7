// Opens the built site in Chromium, for what Stet's page tests can't do: forcing colors, printing
// on sheets, and reading the screen's pixels.
import { spawn } from "node:child_process";
import { once } from "node:events";
import { mkdtempSync, readFileSync, rmSync } from "node:fs";
import { createServer } from "node:http";
import { tmpdir } from "node:os";
import { extname, join } from "node:path";

const types = { ".html": "text/html", ".js": "text/javascript", ".svg": "image/svg+xml" };

function serve(request, response) {
  const path = request.url === "/" ? "/index.html" : request.url;
  try {
    const body = readFileSync(join(process.env.SITE, path));
    response.writeHead(200, { "content-type": types[extname(path)] }).end(body);
  } catch {
    response.writeHead(404).end();
  }
}

// Returns a function that sends a DevTools command and waits for its answer.
function connect(browser) {
  const waiting = new Map();
  let lastId = 0, unread = "";
  browser.stdio[4].setEncoding("utf8").on("data", chunk => {
    const messages = (unread + chunk).split("\0");
    unread = messages.pop();
    for (const message of messages.map(text => JSON.parse(text))) waiting.get(message.id)?.(message);
  });

  return async (method, params = {}, sessionId) => {
    const id = ++lastId;
    browser.stdio[3].write(JSON.stringify({ id, method, params, sessionId }) + "\0");
    const { result, error } = await new Promise(resolve => waiting.set(id, resolve));
    if (error) throw new Error(`${method}: ${error.message}`);
    return result;
  };
}

class Tab {
  constructor(send, address) {
    this.send = send;
    this.address = address;
  }

  // Calls a function in the page. It can use nothing but its arguments and the page's globals.
  async run(inPage, ...args) {
    const expression = `(${inPage})(...${JSON.stringify(args)})`;
    const { result, exceptionDetails } =
      await this.send("Runtime.evaluate", { expression, awaitPromise: true, returnByValue: true });
    if (exceptionDetails) throw new Error(exceptionDetails.exception.description);
    return result.value;
  }

  // With less motion, a replay shows the whole night at once, and no bar is caught as it grows.
  async emulate({ media = "", scheme = "light", forced = "none", width = 1280, height = 800 } = {}) {
    const features = Object.entries({
      "prefers-color-scheme": scheme, "forced-colors": forced, "prefers-reduced-motion": "reduce",
    }).map(([name, value]) => ({ name, value }));
    await this.send("Emulation.setEmulatedMedia", { media, features });
    await this.send("Emulation.setDeviceMetricsOverride",
      { width, height, deviceScaleFactor: 2, mobile: false });
  }

  async load() {
    await this.run(() => document.body.replaceChildren());
    await this.send("Page.navigate", { url: this.address });
    while (!await this.run(() => document.querySelector(".records tbody tr") !== null)) {
      await new Promise(resolve => setTimeout(resolve, 50));
    }
  }

  async click(selector, nth = 0) {
    await this.run((selector, nth) => document.querySelectorAll(selector)[nth].click(), selector, nth);
    await this.settle();
  }

  // Sets a field, a select or a slider.
  async enter(selector, value) {
    await this.run((selector, value) => {
      const field = document.querySelector(selector);
      field.value = value;
      for (const type of ["input", "change"]) field.dispatchEvent(new Event(type, { bubbles: true }));
    }, selector, value);
    await this.settle();
  }

  settle() {
    return this.run(async () => {
      await new Promise(resolve => requestAnimationFrame(() => setTimeout(resolve)));
      for (const animation of document.getAnimations()) animation.finish();
    });
  }
}

export async function withTab(steps) {
  const server = createServer(serve).listen(Number(process.env.PORT ?? 0), "127.0.0.1");
  await once(server, "listening");
  const profile = mkdtempSync(join(tmpdir(), "press-time-"));
  const flags = ["--headless", "--remote-debugging-pipe", "--hide-scrollbars", `--user-data-dir=${profile}`];

  // Chromium doesn't start as root with its own sandbox on.
  if (process.getuid?.() === 0) flags.push("--no-sandbox");
  const browser = spawn(process.env.CHROME_PATH || process.env.CHROME || "chromium", flags,
    { stdio: ["ignore", "ignore", "ignore", "pipe", "pipe"], timeout: 600_000 });
  const gone = once(browser, "exit");
  const send = connect(browser);

  async function use() {
    const { targetId } = await send("Target.createTarget", { url: "about:blank" });
    const { sessionId } = await send("Target.attachToTarget", { targetId, flatten: true });
    const address = `http://127.0.0.1:${server.address().port}/`;
    await steps(new Tab((method, params) => send(method, params, sessionId), address));
  }

  try {
    await Promise.race([use(), gone.then(() => Promise.reject(new Error("Chromium has quit.")))]);
  } finally {
    send("Browser.close");
    await gone;
    server.close();
    rmSync(profile, { recursive: true, force: true, maxRetries: 5 });
  }
}
