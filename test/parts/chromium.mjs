// Serves the built site, and drives a real Chromium that can be killed.
import { spawn } from "node:child_process";
import { once } from "node:events";
import { readFile } from "node:fs/promises";
import { createServer } from "node:http";
import { extname, join } from "node:path";

const types = { ".html": "text/html", ".js": "text/javascript", ".css": "text/css" };

export async function serve(site, port) {
  const server = createServer(async (request, response) => {
    const path = request.url === "/" ? "/index.html" : request.url;
    const body = await readFile(join(site, path)).catch(() => null);
    response.writeHead(body ? 200 : 404, { "content-type": types[extname(path)] ?? "text/plain" });
    response.end(body);
  });
  await once(server.listen(port, "127.0.0.1").unref(), "listening");
  return `http://127.0.0.1:${server.address().port}`;
}

// Chromium won't start as root with its sandbox on.
const sandboxFlags = process.getuid() === 0 ? ["--no-sandbox"] : [];

export function launch(profile) {
  // It has a process group of its own, so that a kill leaves nothing to finish writing.
  const child = spawn(
    process.env.CHROME ?? process.env.CHROME_PATH ?? "chromium",
    ["--headless", "--remote-debugging-pipe", `--user-data-dir=${profile}`, ...sandboxFlags],
    { detached: true, stdio: ["ignore", "ignore", "ignore", "pipe", "pipe"] },
  );
  const exited = once(child, "exit");
  const killGroup = () => process.kill(-child.pid, "SIGKILL");
  process.once("exit", killGroup);

  const waiting = new Map();
  let unread = "";
  child.stdio[4].setEncoding("utf8").on("data", (text) => {
    const messages = (unread + text).split("\0");
    unread = messages.pop();
    for (const message of messages.map((it) => JSON.parse(it))) waiting.get(message.id)?.(message);
  });

  async function send(method, params, sessionId) {
    const id = waiting.size + 1;
    child.stdio[3].write(`${JSON.stringify({ id, method, params, sessionId })}\0`);
    const { result, error } = await new Promise((resolve) => waiting.set(id, resolve));
    if (error || result.exceptionDetails) throw new Error(JSON.stringify(error ?? result));
    return result;
  }

  async function openTab() {
    const { targetId } = await send("Target.createTarget", { url: "about:blank" });
    const { sessionId } = await send("Target.attachToTarget", { targetId, flatten: true });
    const tab = {
      send: (method, params) => send(method, params, sessionId),
      close: () => send("Target.closeTarget", { targetId }),

      // Calls a function in the page.
      async run(code, ...args) {
        const expression = `(${code})(...${JSON.stringify(args)})`;
        const options = { expression, awaitPromise: true, returnByValue: true };
        return (await tab.send("Runtime.evaluate", options)).result.value;
      },
    };
    return tab;
  }

  async function kill() {
    process.off("exit", killGroup);
    killGroup();
    await exited;
  }

  return { openTab, kill };
}
