// Opens the built site in windows that really run at the same time. Stet's page tests take one step
// at a time, so they can't press a key in one window while another is busy.
import { spawn, spawnSync } from "node:child_process";
import fs from "node:fs";
import http from "node:http";
import os from "node:os";
import path from "node:path";
import { setTimeout as sleep } from "node:timers/promises";

const chromium = process.env.CHROME_PATH ?? process.env.CHROME ?? "chromium";
const types = { ".html": "text/html", ".js": "text/javascript", ".css": "text/css" };

function serve(request, response) {
  const file = path.join(process.env.SITE, request.url === "/" ? "index.html" : request.url);
  fs.readFile(file, (error, bytes) => {
    response.writeHead(error ? 404 : 200, { "content-type": types[path.extname(file)] ?? "" });
    response.end(bytes);
  });
}

// Returns a function that sends a command of the DevTools protocol, and gives its result.
function connect(browser) {
  const replies = [];
  let unread = "";
  browser.stdio[4].setEncoding("utf8").on("data", (text) => {
    const messages = (unread + text).split("\0");
    unread = messages.pop();
    for (const message of messages.map((it) => JSON.parse(it))) replies[message.id]?.(message);
  });

  return (method, params, sessionId) => new Promise((resolve, reject) => {
    const id = replies.push((it) => it.error ? reject(it.error) : resolve(it.result)) - 1;
    browser.stdio[3].write(JSON.stringify({ id, method, params, sessionId }) + "\0");
  });
}

class Window {
  constructor(send, url) { Object.assign(this, { send, url }); }

  async run(code, ...values) {
    const expression = `(${code})(...${JSON.stringify(values)})`;
    const options = { expression, returnByValue: true, awaitPromise: true };
    const { result, exceptionDetails } = await this.send("Runtime.evaluate", options);
    if (exceptionDetails) throw new Error(`${result.description}, given ${values}`);
    return result.value;
  }

  // Planning holds up the page's timers.
  settle() {
    return this.run(async () => {
      for (let prompt = 0; prompt < 6; ) {
        const start = performance.now();
        await new Promise((resolve) => setTimeout(resolve, 50));
        prompt = performance.now() - start < 250 ? prompt + 1 : 0;
      }
    });
  }

  async load() {
    await this.send("Page.navigate", { url: this.url });
    while (!(await this.texts(".paper h1").catch(() => [])).length) await sleep(50);
    await this.settle();
  }

  texts(selector) {
    return this.run((it) => [...document.querySelectorAll(it)].map((e) => e.innerText), selector);
  }

  // Finds the first control with this label now, and returns a function that clicks that spot.
  async aim(label) {
    const point = await this.run((wanted) => {
      const control = [...document.querySelectorAll("button, input")]
        .find((it) => [it.ariaLabel, it.innerText.trim(), it.id].includes(wanted));
      control.scrollIntoView({ block: "center", behavior: "instant" });
      const box = control.getBoundingClientRect();
      return { x: box.x + box.width / 2, y: box.y + box.height / 2 };
    }, label);

    return () => Promise.all(["mousePressed", "mouseReleased"].map((type) =>
      this.send("Input.dispatchMouseEvent", { type, ...point, button: "left", clickCount: 1 })));
  }

  async click(label) {
    await (await this.aim(label))();
    await this.settle();
  }

  async type(text) {
    await this.run(() => document.activeElement.select());
    await this.send("Input.insertText", { text });
  }

  async addAllergen(name) {
    await this.click("allergens");
    await this.type(name);
    await this.click(name);
  }
}

// The sample, with each list four times over, seven long days, and hours for Sol Sorbet.
function withAHundredBatches(week) {
  const days = ["monday", "tuesday", "wednesday", "thursday", "friday", "saturday", "sunday"];
  week.open_days = days.map((day) => ({ day, opens: 480, closes: 1080 }));
  week.makers[2].limits = days.map((day) => ({ day, stretch: { from: 660, until: 840 } }));
  for (const maker of week.makers) {
    const copies = [1, 2, 3, 4].flatMap(() => maker.batches);
    maker.batches = copies.map((batch) => ({ ...batch, id: week.next_id++ }));
  }

  return week;
}

// Makes two presses this many milliseconds apart, whether or not either window is busy.
export async function race(windows, first, delay, second) {
  await Promise.all([first(), sleep(delay).then(second)]);
  for (const window of [...windows, ...windows]) await window.settle();
}

// Runs each trial with two windows that are open on a week of 100 batches.
export async function inTwoWindows(trials) {
  if (spawnSync(chromium, ["--version"]).error) {
    return fs.writeFileSync(process.env.SKIP_FILE, "It needs Chromium.");
  }

  const server = http.createServer(serve).listen(0, "127.0.0.1");
  const profile = fs.mkdtempSync(path.join(os.tmpdir(), "two-windows-"));
  const flags = ["--headless", "--no-sandbox", "--remote-debugging-pipe", "--window-size=1280,900"];
  const stdio = ["ignore", "ignore", "ignore", "pipe", "pipe"];
  const browser = spawn(chromium, [...flags, `--user-data-dir=${profile}`], { stdio });
  const send = connect(browser);
  setTimeout(() => process.exit(2), 15 * 60_000).unref();

  async function open() {
    const { targetId } = await send("Target.createTarget", { url: "about:blank", newWindow: true });
    const { sessionId } = await send("Target.attachToTarget", { targetId, flatten: true });
    const url = `http://127.0.0.1:${server.address().port}/`;
    const window = new Window((method, params) => send(method, params, sessionId), url);
    await window.send("Emulation.setFocusEmulationEnabled", { enabled: true });
    await window.load();
    return window;
  }

  try {
    const windows = [await open(), await open()];

    // The sample isn't saved until it has been changed.
    for (const label of ["Edit Banana", "white", "Save", "Undo"]) await windows[0].click(label);
    const week = withAHundredBatches(await windows[0].run(() => JSON.parse(localStorage.week)));
    for (const [name, trial] of Object.entries(trials)) {
      console.log(name);
      await windows[0].run((it) => { localStorage.week = JSON.stringify(it); }, week);
      await Promise.all(windows.map((window) => window.load()));
      await trial(...windows);
    }
  } finally {
    send("Browser.close").catch(() => {});
    await new Promise((resolve) => browser.on("exit", resolve));
    server.close();
    fs.rmSync(profile, { recursive: true, force: true, maxRetries: 5 });
  }
}
