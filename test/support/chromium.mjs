// Drives the built page in Chromium, for the two things that a page test can't give it: the browser's
// default font size, and taps that the browser counts as a double tap.
import { spawn } from "node:child_process";
import { once } from "node:events";
import { mkdtempSync, readFileSync } from "node:fs";
import { rm } from "node:fs/promises";
import { createServer } from "node:http";
import { tmpdir } from "node:os";
import { extname, join } from "node:path";
import { setTimeout as sleep } from "node:timers/promises";

const timeLimit = 300_000;
const types = { ".html": "text/html", ".js": "text/javascript", ".css": "text/css" };

function serve(request, response) {
  const path = request.url == "/" ? "index.html" : request.url;
  try {
    const body = readFileSync(join(process.env.SITE, path));
    response.writeHead(200, { "content-type": types[extname(path)] ?? "image/svg+xml" }).end(body);
  } catch {
    response.writeHead(404).end();
  }
}

// Returns a function that sends one command of the DevTools protocol, and waits for its result.
function connect(chromium) {
  const waiting = new Map();
  let unread = "";
  chromium.stdio[4].setEncoding("utf8").on("data", (text) => {
    const messages = (unread + text).split("\0");
    unread = messages.pop();
    for (const message of messages.map((it) => JSON.parse(it))) waiting.get(message.id)?.(message);
  });
  return async (method, params, sessionId) => {
    const id = waiting.size + 1;
    chromium.stdio[3].write(JSON.stringify({ id, method, params, sessionId }) + "\0");
    const reply = await new Promise((resolve) => waiting.set(id, resolve));
    if (reply.error) throw Error(`${method}: ${reply.error.message}`);
    return reply.result;
  };
}

async function openTab(sendTo, address, { width, height = 800, font = 16, touch = false }) {
  const { browserContextId } = await sendTo("Target.createBrowserContext");
  const { targetId } = await sendTo("Target.createTarget", { url: "about:blank", browserContextId });
  const { sessionId } = await sendTo("Target.attachToTarget", { targetId, flatten: true });
  const send = (method, params) => sendTo(method, params, sessionId);
  const tab = {
    send,
    close: () => sendTo("Target.disposeBrowserContext", { browserContextId }),
    resize: (width) =>
      send("Emulation.setDeviceMetricsOverride", { width, height, deviceScaleFactor: 1, mobile: touch }),

    // Calls a function in the page, once what has been done so far is drawn.
    async run(code, ...values) {
      const expression = `new Promise(requestAnimationFrame).then(() => (${code})(...${JSON.stringify(values)}))`;
      const reply = await send("Runtime.evaluate", { expression, returnByValue: true, awaitPromise: true });
      if (reply.exceptionDetails) throw Error(reply.exceptionDetails.exception.description);
      return reply.result.value;
    },

    // Presses the button that has this label, wherever it is, as soon as there is one.
    choose: (label) =>
      tab.run(async (label) => {
        const labelOf = (button) => button.ariaLabel ?? button.textContent;
        const find = () => [...document.querySelectorAll("button")].find((it) => labelOf(it) == label);
        while (!find()) await new Promise(requestAnimationFrame);
        find().click();
      }, label),

    // Where an element's middle is, once the page has been scrolled up or down to it.
    middleOf: (selector) =>
      tab.run((selector) => {
        const box = () => document.querySelector(selector).getBoundingClientRect();
        if (box().top < 0 || box().bottom > innerHeight) scrollBy(0, box().top - innerHeight / 2);
        return { x: box().x + box().width / 2, y: box().y + box().height / 2 };
      }, selector),

    async click(spot) {
      for (const type of ["mousePressed", "mouseReleased"]) {
        await send("Input.dispatchMouseEvent", { type, ...spot, button: "left", clickCount: 1 });
      }
    },

    // Taps each spot, `gap` milliseconds apart. Each touch says when it was, so that a busy machine
    // doesn't change which ones the browser counts as double taps.
    async tap(spots, { gap = 250, radius = 1 } = {}) {
      const start = Date.now();
      for (const [index, spot] of spots.entries()) {
        const timestamp = (start + index * gap) / 1000;
        const finger = { ...spot, radiusX: radius, radiusY: radius };
        await sleep(Math.max(0, timestamp * 1000 - Date.now()));
        await Promise.all([
          send("Input.dispatchTouchEvent", { type: "touchStart", touchPoints: [finger], timestamp }),
          send("Input.dispatchTouchEvent", { type: "touchEnd", touchPoints: [], timestamp: timestamp + 0.02 }),
        ]);
      }

      // After this long, the next tap is a press of its own.
      await sleep(600);
    },
  };
  await tab.resize(width);
  await send("Emulation.setTouchEmulationEnabled", { enabled: touch });
  await send("Page.setFontSizes", { fontSizes: { standard: font } });
  await send("Page.navigate", { url: address });
  while (!(await tab.run(() => !!document.querySelector(".controls")))) await sleep(50);
  return tab;
}

// Gives `tests` a function that opens the page in a fresh browser.
export async function withChromium(tests) {
  const server = createServer(serve).listen(0, "127.0.0.1");
  await once(server, "listening");
  const profile = mkdtempSync(join(tmpdir(), "test-seams-"));
  const flags = ["--headless", "--remote-debugging-pipe", `--user-data-dir=${profile}`];

  // Chromium won't start as root with its sandbox.
  if (process.getuid() == 0) flags.push("--no-sandbox");
  const chromium = spawn(process.env.CHROME_PATH ?? "chromium", flags, {
    stdio: ["ignore", "ignore", "ignore", "pipe", "pipe"],
    timeout: timeLimit,
  });
  const ended = once(chromium, "close");
  const sendTo = connect(chromium);
  const address = `http://127.0.0.1:${server.address().port}/`;
  try {
    await Promise.race([
      tests((device) => openTab(sendTo, address, device)),
      ended.then(() => Promise.reject(Error("Chromium ended before the tests did"))),
    ]);
  } finally {
    chromium.kill();
    server.close();
    await ended;

    // Chromium's helpers may still be writing here, and rmSync's retries wouldn't see a new file.
    await rm(profile, { recursive: true, force: true, maxRetries: 10 });
  }
}
