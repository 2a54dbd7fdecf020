// Serves the built site on the loopback address, and opens it in a headless Chromium.
import { spawn } from "node:child_process";
import { once } from "node:events";
import { existsSync, mkdtempSync, rmSync } from "node:fs";
import { readFile } from "node:fs/promises";
import { createServer } from "node:http";
import { tmpdir } from "node:os";
import { delimiter, extname, join } from "node:path";

const contentTypes = { ".html": "text/html", ".js": "text/javascript", ".css": "text/css" };

async function serve(folder) {
  const server = createServer(async (request, response) => {
    const { pathname } = new URL(request.url, "http://127.0.0.1");
    const file = join(folder, pathname === "/" ? "index.html" : pathname);
    const body = await readFile(file).catch(() => null);
    const type = contentTypes[extname(file)] ?? "application/octet-stream";
    response.writeHead(body ? 200 : 404, { "content-type": type }).end(body);
  });

  await once(server.listen(0, "127.0.0.1"), "listening");
  return server;
}

function findChromium() {
  const names = ["chromium", "chromium-browser", "google-chrome", "chrome-headless-shell"];
  const folders = process.env.PATH.split(delimiter);
  const paths = names.flatMap((name) => folders.map((folder) => join(folder, name)));
  const found = process.env.CHROME_PATH ?? paths.find(existsSync);
  if (!found) throw new Error("Chromium isn't on the PATH, and CHROME_PATH isn't set");
  return found;
}

// Returns a function that makes a call of the DevTools protocol. Each message ends in a zero byte.
function connect(chromium) {
  const waiting = new Map();
  let lastId = 0;
  let unread = "";
  chromium.stdio[4].setEncoding("utf8").on("data", (text) => {
    const messages = text.split("\0");
    messages[0] = unread + messages[0];
    unread = messages.pop();
    for (const { id, result, error } of messages.map((message) => JSON.parse(message))) {
      if (error) waiting.get(id)?.reject(new Error(error.message));
      else waiting.get(id)?.resolve(result);
      waiting.delete(id);
    }
  });

  chromium.on("exit", () => waiting.forEach((call) => call.reject(new Error("Chromium ended"))));
  return (method, params, sessionId) =>
    new Promise((resolve, reject) => {
      waiting.set(++lastId, { resolve, reject });
      const message = JSON.stringify({ id: lastId, method, params, sessionId });
      chromium.stdio[3].write(`${message}\0`, (error) => error && reject(error));
    });
}

export async function launch(site) {
  const profile = mkdtempSync(join(tmpdir(), "headland-"));
  const flags = ["--headless", "--remote-debugging-pipe", "--disable-background-networking"];

  // Chromium's own sandbox can't be used by root. It only ever opens this site.
  if (process.getuid?.() === 0) flags.push("--no-sandbox");
  const chromium = spawn(findChromium(), [...flags, "--mute-audio", `--user-data-dir=${profile}`], {
    stdio: ["ignore", "ignore", "ignore", "pipe", "pipe"],
    timeout: 480_000,
  });

  const ended = once(chromium, "exit");
  const send = connect(chromium);
  const server = await serve(site);

  // Opens the address in a window of its own, and runs `script` before the page's own code.
  async function openTab(browserContextId, address, script = "") {
    const blank = { url: "about:blank", browserContextId, newWindow: true };
    const target = await send("Target.createTarget", blank);
    const { sessionId } = await send("Target.attachToTarget", { ...target, flatten: true });
    const call = (method, params) => send(method, params, sessionId);
    const evaluate = async (expression, userGesture = true) => {
      const options = { expression, userGesture, awaitPromise: true, returnByValue: true };
      const { result, exceptionDetails } = await call("Runtime.evaluate", options);
      if (exceptionDetails) throw new Error(exceptionDetails.exception.description);
      return result.value;
    };

    const go = async (address) => {
      await call("Page.navigate", { url: `http://127.0.0.1:${server.address().port}${address}` });
      await evaluate(`(${untilDrawn})()`, false);
    };

    await call("Page.enable");
    await call("Page.addScriptToEvaluateOnNewDocument", { source: `${nextFrame}\n${script}` });
    await go(address);
    return { call, evaluate, go };
  }

  // Gives `work` a function that opens tabs. They share their storage, which starts empty.
  async function withTabs(work) {
    const { browserContextId } = await send("Target.createBrowserContext");
    try {
      return await work((address, script) => openTab(browserContextId, address, script));
    } finally {
      await send("Target.disposeBrowserContext", { browserContextId });
    }
  }

  return {
    withTabs,

    // Returns what `expression` gives once the page has been drawn.
    visit: (address, script, expression) =>
      withTabs(async (open) => (await open(address, script)).evaluate(expression)),

    async close() {
      server.close();
      send("Browser.close").catch(() => {});
      await ended;
      rmSync(profile, { recursive: true, force: true, maxRetries: 10 });
    },
  };
}

// This runs in the page. A link's query goes once the link has been followed.
async function untilDrawn() {
  while (!document.querySelector(".game") || location.search) {
    if (performance.now() > 60_000) throw new Error("the page wasn't drawn");
    await new Promise((resolve) => setTimeout(resolve, 20));
  }
}

// Every page is given this, for the scripts' code that runs in it. It waits until a frame is drawn.
function nextFrame() {
  return new Promise((resolve) => requestAnimationFrame(() => setTimeout(resolve)));
}
