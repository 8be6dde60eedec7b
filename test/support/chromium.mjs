// Opens the built site in Chromium, for what Stet's own page tests can't set up.
import { spawn } from "node:child_process";
import { once } from "node:events";
import fs from "node:fs";
import http from "node:http";
import os from "node:os";
import path from "node:path";

const types = { ".html": "text/html", ".js": "text/javascript", ".svg": "image/svg+xml" };
const browsers = ["chromium", "chromium-browser", "google-chrome", "chrome-headless-shell"];

function findChromium() {
  const folders = process.env.PATH.split(path.delimiter);
  const places = browsers.flatMap(name => folders.map(folder => path.join(folder, name)));
  const found = process.env.CHROME_PATH ?? places.find(place => fs.existsSync(place));
  if (!found) throw Error("Chromium isn't on the PATH");
  return found;
}

function serveFile(request, response) {
  const [pathname] = request.url.split("?");
  const file = path.join(process.env.SITE, pathname == "/" ? "index.html" : path.normalize(pathname));
  if (!fs.existsSync(file)) return response.writeHead(404).end();
  response.writeHead(200, { "content-type": types[path.extname(file)] ?? "text/plain" });
  response.end(fs.readFileSync(file));
}

// Returns a function that sends one command of the DevTools protocol, and gives its result.
function connect(chromium) {
  const waiting = [];
  let unread = "";
  chromium.stdio[4].setEncoding("utf8").on("data", data => {
    const messages = (unread + data).split("\0");
    unread = messages.pop();
    for (const reply of messages.map(text => JSON.parse(text))) waiting[reply.id]?.(reply);
  });

  return async (method, params, sessionId) => {
    const { result, error } = await new Promise(resolve => {
      const id = waiting.push(resolve) - 1;
      chromium.stdio[3].write(JSON.stringify({ id, method, params, sessionId }) + "\0");
    });
    if (error) throw Error(`${method}: ${error.message}`);
    return result;
  };
}

// Calls `use` with a tab of a new browser, which has nothing saved.
export async function withTab(address, use) {
  const profile = fs.mkdtempSync(path.join(os.tmpdir(), "stall-"));

  // Root can't have Chromium's sandbox, and only our own page is opened.
  const flags = ["--headless", "--no-sandbox", "--remote-debugging-pipe"];
  const chromium = spawn(findChromium(), [...flags, `--user-data-dir=${profile}`], {
    stdio: ["ignore", "ignore", "ignore", "pipe", "pipe"],
  });
  const exited = once(chromium, "exit");
  const server = http.createServer(serveFile).listen(0, "127.0.0.1");
  const command = connect(chromium);
  try {
    await once(server, "listening");
    const url = `http://127.0.0.1:${server.address().port}${address}`;
    const { targetId } = await command("Target.createTarget", { url });
    const { sessionId } = await command("Target.attachToTarget", { targetId, flatten: true });
    const send = (method, params) => command(method, params, sessionId);

    // Runs a function in the page.
    async function run(code, ...values) {
      const expression = `(${code})(...${JSON.stringify(values)})`;
      const options = { expression, awaitPromise: true, returnByValue: true };
      const { result, exceptionDetails } = await send("Runtime.evaluate", options);
      if (exceptionDetails) throw Error(result.description);
      return result.value;
    }

    async function waitFor(selector) {
      for (let tries = 0; tries < 600; tries++) {
        const isThere = it => document.readyState == "complete" && !!document.querySelector(it);

        // A question fails if the page arrives while it's being asked.
        if (await run(isThere, selector).catch(() => false)) return;
        await new Promise(resolve => setTimeout(resolve, 50));
      }
      throw Error(`${selector} didn't appear`);
    }

    async function click(selector) {
      await waitFor(selector);
      await run(it => document.querySelector(it).click(), selector);
    }

    await use({ send, run, waitFor, click });
  } finally {
    command("Browser.close");
    await exited;
    await once(server.close(), "close");
    fs.rmSync(profile, { recursive: true, maxRetries: 10 });
  }
}
