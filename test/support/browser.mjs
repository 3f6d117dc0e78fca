// Serves the built site on the loopback address, and drives it in Chromium over its debugging pipe.
import { spawn } from "node:child_process";
import { once } from "node:events";
import {
  existsSync, mkdirSync, mkdtempSync, readFileSync, rmSync, statSync, writeFileSync,
} from "node:fs";
import { createServer } from "node:http";
import { tmpdir } from "node:os";
import { extname, join } from "node:path";
import { setTimeout as sleep } from "node:timers/promises";

const patienceMs = 60_000;
const types = { ".html": "text/html", ".js": "text/javascript", ".css": "text/css" };

// Asks until the answer is truthy, and returns it.
export async function until(what, ask) {
  const deadline = Date.now() + patienceMs;
  while (Date.now() < deadline) {
    const answer = await ask();
    if (answer) return answer;
    await sleep(25);
  }

  throw new Error(`gave up waiting for ${what}`);
}

// Like a host, it answers the page's own addresses with index.html.
async function serve(site) {
  const server = createServer((request, response) => {
    const asked = join(site, new URL(request.url, "http://localhost").pathname);
    const file = existsSync(asked) && statSync(asked).isFile() ? asked : join(site, "index.html");
    response.setHeader("content-type", types[extname(file)] ?? "application/octet-stream");
    response.end(readFileSync(file));
  });

  await once(server.listen(0, "127.0.0.1"), "listening");
  return server;
}

class Chromium {
  #waiting = new Map();
  #lastId = 0;
  onEvent = () => {};

  constructor(profile) {
    const flags = process.env.STET_NO_BROWSER_SANDBOX === "1" ? ["--no-sandbox"] : [];
    this.process = spawn(
      process.env.CHROME_PATH ?? "chromium",
      [...flags, "--headless", "--remote-debugging-pipe", `--user-data-dir=${profile}`,
        "--disable-background-networking", "--window-size=1280,900"],
      { stdio: ["ignore", "ignore", "ignore", "pipe", "pipe"] },
    );

    this.closed = once(this.process, "close");
    this.closed.then(() => this.#waiting.forEach(({ reject }) => reject(new Error("Chromium quit"))));
    let unread = "";
    this.process.stdio[4].setEncoding("utf8").on("data", (more) => {
      const messages = (unread + more).split("\0");
      unread = messages.pop();
      for (const message of messages) this.#receive(JSON.parse(message));
    });
  }

  #receive({ id, result, error, method, params }) {
    if (method) return this.onEvent(method, params);
    const { resolve, reject } = this.#waiting.get(id);
    this.#waiting.delete(id);
    if (error) reject(new Error(error.message));
    else resolve(result);
  }

  send(method, params = {}, sessionId) {
    const id = ++this.#lastId;
    this.process.stdio[3].write(JSON.stringify({ id, method, params, sessionId }) + "\0");
    return new Promise((resolve, reject) => this.#waiting.set(id, { resolve, reject }));
  }
}

class Tab {
  // The browser's own questions so far, and the answer that the next ones will get.
  questions = [];
  agrees = false;
  errors = [];
  #loads = 0;
  #chooser;
  #downloaded;

  constructor(send, origin, folder) {
    Object.assign(this, { send, origin, folder });
  }

  hear(method, params) {
    if (method === "Page.loadEventFired") this.#loads += 1;
    if (method === "Page.fileChooserOpened") this.#chooser = params.backendNodeId;
    if (method === "Runtime.exceptionThrown") this.errors.push(params.exceptionDetails);
    if (method === "Browser.downloadProgress" && params.state === "completed") {
      this.#downloaded = params.guid;
    }

    if (method === "Page.javascriptDialogOpening") {
      this.send("Page.handleJavaScriptDialog", { accept: this.agrees })
        .then(() => this.questions.push(params.message || params.type));
    }
  }

  // Runs a function in the page.
  async run(code, ...values) {
    const expression = `(${code})(...${JSON.stringify(values)})`;
    const reply = await this.send("Runtime.evaluate", { expression, returnByValue: true });
    if (reply.exceptionDetails) throw new Error(reply.result.description);
    return reply.result.value;
  }

  async visit(address) {
    const before = this.#loads;
    await this.send("Page.navigate", { url: this.origin + address });
    await until(`${address} to load`, () => this.#loads > before);
    await until("a heading", () => this.run(() => document.querySelector("h1") !== null));
  }

  address() {
    return this.run(() => location.pathname);
  }

  shows(text) {
    return this.run((text) => document.body.innerText.includes(text), text);
  }

  waitFor(text) {
    return until(`"${text}"`, () => this.shows(text));
  }

  // A real press, since a browser only asks before leaving a page that someone has used.
  async click(label) {
    const point = await until(`"${label}" to press`, () => this.run((label) => {
      const controls = [...document.querySelectorAll("a, button, label")];
      const control = controls.find((it) => it.innerText.trim() === label);
      if (!control || document.getAnimations().some((it) => it.playState === "running")) return;
      control.scrollIntoView({ block: "center" });
      const box = control.getBoundingClientRect();
      const [x, y] = [box.x + box.width / 2, box.y + box.height / 2];
      if (control.contains(document.elementFromPoint(x, y))) return { x, y };
    }, label));

    for (const type of ["mousePressed", "mouseReleased"]) {
      await this.send("Input.dispatchMouseEvent", { type, ...point, button: "left", clickCount: 1 });
    }
  }

  // A file appears before it's been written, so this waits for the browser's word.
  async download(label) {
    this.#downloaded = undefined;
    await this.click(label);
    const name = await until("the download", () => this.#downloaded);
    return readFileSync(join(this.folder, name), "utf8");
  }

  async upload(label, name, text) {
    const file = join(this.folder, name);
    writeFileSync(file, text);
    this.#chooser = undefined;
    await this.click(label);
    const backendNodeId = await until("the file chooser", () => this.#chooser);
    await this.send("DOM.setFileInputFiles", { files: [file], backendNodeId });
  }
}

// Gives `steps` a tab in a new profile.
export async function inBrowser(steps) {
  const folder = mkdtempSync(join(tmpdir(), "otzar-"));
  const downloadPath = join(folder, "downloads");
  mkdirSync(downloadPath);
  const server = await serve(process.env.SITE);
  const browser = new Chromium(join(folder, "profile"));
  try {
    const downloads = { behavior: "allowAndName", downloadPath, eventsEnabled: true };
    await browser.send("Browser.setDownloadBehavior", downloads);
    const { targetId } = await browser.send("Target.createTarget", { url: "about:blank" });
    const { sessionId } = await browser.send("Target.attachToTarget", { targetId, flatten: true });
    const send = (method, params) => browser.send(method, params, sessionId);
    const tab = new Tab(send, `http://127.0.0.1:${server.address().port}`, downloadPath);
    browser.onEvent = (method, params) => tab.hear(method, params);
    await send("Page.enable");
    await send("Runtime.enable");
    await send("Page.setInterceptFileChooserDialog", { enabled: true });
    await steps(tab);
    if (tab.errors.length > 0) throw new Error(`the page threw ${JSON.stringify(tab.errors)}`);
  } finally {
    browser.send("Browser.close").catch(() => {});
    await browser.closed;
    server.close();
    rmSync(folder, { recursive: true, maxRetries: 5 });
  }
}
