// Drives the built site in a real Chromium, for what a page test can't do: there the clock is
// simulated, and the browser can't be killed.
import { spawn } from "node:child_process";
import { once } from "node:events";
import { mkdtempSync, readFile, rmSync } from "node:fs";
import { createServer } from "node:http";
import { tmpdir } from "node:os";
import { extname, join } from "node:path";
import { setTimeout as sleep } from "node:timers/promises";

export { sleep };

const types = { ".html": "text/html", ".js": "text/javascript", ".svg": "image/svg+xml" };
const server = createServer((request, response) => {
  const file = new URL(request.url, "http://localhost").pathname.replace(/\/$/, "/index.html");
  readFile(join(process.env.SITE, file), (error, body) => {
    response.writeHead(error ? 404 : 200, { "content-type": types[extname(file)] ?? "text/plain" });
    response.end(body);
  });
});
await once(server.listen(0, "127.0.0.1").unref(), "listening");

const scratch = mkdtempSync(join(tmpdir(), "wyvern-"));
const running = new Set();
process.on("exit", () => {
  for (const browser of running) process.kill(-browser.pid, "SIGKILL");
  rmSync(scratch, { recursive: true, maxRetries: 10 });
});
setTimeout(() => { throw new Error("the script has run for ten minutes"); }, 600_000).unref();

// Starts a browser with one tab. Browsers that have the same profile share what's on disk.
export async function launch(profile = "profile") {
  const browser = spawn(
    process.env.CHROME_PATH ?? "chromium",
    ["--headless", "--no-sandbox", "--remote-debugging-pipe", `--user-data-dir=${join(scratch, profile)}`],
    { stdio: ["ignore", "ignore", "ignore", "pipe", "pipe"], detached: true },
  );
  running.add(browser);

  const waiting = new Map();
  let sent = 0, unread = "";
  browser.stdio[4].setEncoding("utf8").on("error", () => {}).on("data", (text) => {
    const messages = (unread + text).split("\0");
    unread = messages.pop();
    for (const message of messages.map((json) => JSON.parse(json))) waiting.get(message.id)?.(message);
  });

  async function call(method, params, sessionId) {
    const id = ++sent;
    browser.stdio[3].write(JSON.stringify({ id, method, params, sessionId }) + "\0");
    const { result, error } = await new Promise((resolve) => waiting.set(id, resolve));
    if (error) throw new Error(`${method}: ${error.message}`);
    return result;
  }

  const { targetId } = await call("Target.createTarget", { url: "about:blank" });
  const { sessionId } = await call("Target.attachToTarget", { targetId, flatten: true });

  const tab = {
    send: (method, params) => call(method, params, sessionId),

    async read(expression) {
      const { result, exceptionDetails } =
        await tab.send("Runtime.evaluate", { expression, returnByValue: true, awaitPromise: true });
      if (exceptionDetails) throw new Error(`${expression}: ${result.description}`);
      return result.value;
    },

    texts: (selector) =>
      tab.read(`[...document.querySelectorAll(${JSON.stringify(selector)})].map((it) => it.textContent)`),

    resize: (width, height) =>
      tab.send("Emulation.setDeviceMetricsOverride", { width, height, deviceScaleFactor: 1, mobile: false }),

    // Gives the milliseconds from asking for the page until the moor had been drawn.
    async open(slug) {
      await tab.send("Page.navigate", { url: `http://127.0.0.1:${server.address().port}/?moor=${slug}` });
      return tab.read(`(async () => {
        do await new Promise(requestAnimationFrame); while (!document.querySelector(".meter"));
        await new Promise(requestAnimationFrame);
        return performance.now();
      })()`);
    },

    // Gives the milliseconds from a click until the frame that shows it has been drawn.
    click: (selector) => tab.read(`(async () => {
      const start = performance.now();
      document.querySelector(${JSON.stringify(selector)}).dispatchEvent(new MouseEvent("click", { bubbles: true }));
      await new Promise((resolve) => requestAnimationFrame(() => setTimeout(resolve)));
      return Math.round(performance.now() - start);
    })()`),

    // Waits for the animations that end, such as the wyvern's flight or a dialog's fading in.
    settle: () => tab.read(`Promise.allSettled(
      document.getAnimations().filter((it) => it.effect.getTiming().iterations < Infinity).map((it) => it.finished)
    )`),

    async press(key) {
      for (const type of ["keyDown", "keyUp"]) await tab.send("Input.dispatchKeyEvent", { type, key });
      await tab.read("new Promise(requestAnimationFrame)");
    },

    // Ends it as a crash would, with no time to write anything.
    async kill() {
      running.delete(browser);
      process.kill(-browser.pid, "SIGKILL");
      await once(browser, "close");
    },
  };
  return tab;
}
