// Drives the built site in a Chromium of its own, which a script may kill and start again.
import { spawn } from "node:child_process";
import { once } from "node:events";
import { readFile } from "node:fs/promises";
import { createServer } from "node:http";
import { extname, join } from "node:path";
import { setTimeout as sleep } from "node:timers/promises";

const types = { ".html": "text/html", ".js": "text/javascript", ".css": "text/css" };

// Serves a folder until the script ends, and gives its address.
export async function serve(folder, port) {
  const server = createServer(async (request, response) => {
    const path = request.url.split("?")[0].replace(/\/$/, "/index.html");
    const body = await readFile(join(folder, path)).catch(() => null);
    response.writeHead(body ? 200 : 404, { "content-type": types[extname(path)] ?? "text/plain" });
    response.end(body);
  });
  await once(server.listen(port, "127.0.0.1").unref(), "listening");
  return `http://127.0.0.1:${server.address().port}/`;
}

export async function open(address, profile) {
  const program = process.env.CHROME_PATH ?? process.env.CHROME ?? "chromium";
  const flags = ["--headless", "--no-sandbox", "--remote-debugging-pipe", "--window-size=1400,900"];
  const browser = spawn(program, [...flags, `--user-data-dir=${profile}`], {
    detached: true,
    stdio: ["ignore", "ignore", "ignore", "pipe", "pipe"],
  });
  const killAll = () => process.kill(-browser.pid, "SIGKILL");
  process.on("exit", killAll);

  const waiting = new Map();
  let unread = "", sent = 0, sessionId;
  browser.stdio[4].setEncoding("utf8").on("error", () => {}).on("data", (more) => {
    const messages = (unread + more).split("\0");
    unread = messages.pop();
    for (const message of messages.map((text) => JSON.parse(text))) waiting.get(message.id)?.(message);
  });

  function send(method, params = {}) {
    browser.stdio[3].write(JSON.stringify({ id: ++sent, method, params, sessionId }) + "\0");
    return new Promise((resolve) => waiting.set(sent, (message) => resolve(message.result)));
  }

  const { targetId } = await send("Target.createTarget", { url: address });
  ({ sessionId } = await send("Target.attachToTarget", { targetId, flatten: true }));

  // Gives what `read` returns in the page, once that's truthy, or else after 30 seconds.
  async function until(read, ...args) {
    const expression = `(${read})(...${JSON.stringify(args)})`;
    for (const end = Date.now() + 30_000; Date.now() < end; await sleep(10)) {
      const answer = await send("Runtime.evaluate", { expression, returnByValue: true });
      if (answer?.result.value && !answer.exceptionDetails) return answer.result.value;
    }
  }

  async function act(what, read, ...args) {
    if (!(await until(read, ...args))) throw new Error(`The page has no ${what}.`);
  }

  return {
    send,
    until,
    text: (selector) => until((it) => document.querySelector(it).textContent, selector),
    click: (label) => act(label, (wanted) => {
      [...document.querySelectorAll("button")]
        .find((it) => (it.ariaLabel ?? it.textContent.trim()) === wanted)
        .click();
      return true;
    }, label),
    async append(selector, text) {
      await act(selector, (it) => {
        const field = document.querySelector(it);
        field.focus();
        field.selectionStart = field.value.length;
        return true;
      }, selector);
      await send("Input.insertText", { text });
    },
    async kill() {
      process.off("exit", killAll);
      killAll();
      await once(browser, "exit");
    },
  };
}
