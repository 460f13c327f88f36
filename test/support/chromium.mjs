// Serves the built site, and drives a real Chromium at it, in real time.
import { spawn } from "node:child_process";
import fs from "node:fs";
import http from "node:http";
import os from "node:os";
import path from "node:path";

export const sleep = (time) => new Promise((resolve) => setTimeout(resolve, time));

export async function until(what, condition) {
  for (const start = Date.now(); Date.now() - start < 60_000; await sleep(25)) {
    const found = await condition();
    if (found) return found;
  }
  throw new Error(`Gave up waiting for ${what}.`);
}

function serve(site) {
  const types = { ".html": "text/html", ".js": "text/javascript", ".svg": "image/svg+xml" };
  const server = http.createServer((request, response) => {
    const file = path.join(site, request.url === "/" ? "index.html" : path.normalize(request.url));
    if (!fs.existsSync(file)) return response.writeHead(404).end();
    response.writeHead(200, { "content-type": types[path.extname(file)] ?? "text/plain" });
    response.end(fs.readFileSync(file));
  });
  return new Promise((resolve) => server.listen(0, "127.0.0.1", () => resolve(server)));
}

// Calls `work` with a function that opens the page in a browser that has never seen it, or else
// beside the tab that it's given.
export async function withChromium(site, work) {
  const folder = fs.mkdtempSync(path.join(os.tmpdir(), "clouds-"));
  const server = await serve(site);
  const flags = ["--headless", "--remote-debugging-pipe", `--user-data-dir=${folder}/profile`];

  // Chromium would guess where a finger has got to by each frame, and on a busy machine it guesses badly.
  flags.push("--disable-features=ResamplingScrollEvents");
  if (process.getuid() === 0) flags.push("--no-sandbox");
  const chromium = spawn(process.env.CHROME_PATH ?? process.env.CHROME ?? "chromium", flags, {
    stdio: ["ignore", "ignore", "ignore", "pipe", "pipe"],
  });

  const waiting = new Map();
  let count = 0, unread = "";
  chromium.stdio[4].setEncoding("utf8").on("data", (text) => {
    const messages = (unread + text).split("\0");
    unread = messages.pop();
    for (const message of messages.map(JSON.parse)) waiting.get(message.id)?.(message);
  });
  const send = (method, params = {}, sessionId) => new Promise((resolve, reject) => {
    waiting.set(++count, ({ result, error }) => error ? reject(new Error(error.message)) : resolve(result));
    chromium.stdio[3].write(JSON.stringify({ id: count, method, params, sessionId }) + "\0");
  });

  const address = `http://127.0.0.1:${server.address().port}/`;
  const watchdog = setTimeout(() => { chromium.kill(); throw new Error("Out of time."); }, 300_000);
  try {
    await work((beside) => openTab(send, address, fs.mkdtempSync(path.join(folder, "tab-")), beside));
  } finally {
    clearTimeout(watchdog);
    await new Promise((resolve) => { chromium.on("exit", resolve); send("Browser.close"); });
    server.close();
    fs.rmSync(folder, { recursive: true, force: true, maxRetries: 5 });
  }
}

async function openTab(send, address, folder, beside) {
  const { browserContextId } = beside ?? await send("Target.createBrowserContext");
  const { targetId } = await send("Target.createTarget", { url: "about:blank", browserContextId, newWindow: true });
  const { sessionId } = await send("Target.attachToTarget", { targetId, flatten: true });
  const call = (method, params) => send(method, params, sessionId);
  await send("Browser.setDownloadBehavior", { behavior: "allow", downloadPath: folder, browserContextId });
  await call("Emulation.setDeviceMetricsOverride", { width: 1280, height: 800, deviceScaleFactor: 1, mobile: false });

  // Runs a function in the page.
  async function run(code, ...values) {
    const expression = `(${code})(...${JSON.stringify(values)})`;
    const answer = await call("Runtime.evaluate", { expression, awaitPromise: true, returnByValue: true, userGesture: true });
    if (answer.exceptionDetails) throw new Error(answer.result.description);
    return answer.result.value;
  }

  async function reload() {
    await run(() => { window.isStale = true; });
    await call("Page.navigate", { url: address });
    await until("the page", () => run(() => !window.isStale && !!document.querySelector("#sheet")).catch(() => false));
  }

  async function choose(accept, contents) {
    const file = path.join(fs.mkdtempSync(path.join(folder, "file-")), "chosen");
    fs.writeFileSync(file, contents);
    const { result } = await call("Runtime.evaluate", { expression: `document.querySelector('input[accept*="${accept}"]')` });
    await call("DOM.setFileInputFiles", { files: [file], objectId: result.objectId });
  }

  async function download(label, name) {
    const file = path.join(folder, name);
    await run((label) => [...document.querySelectorAll("button")].find((it) => it.textContent === label).click(), label);
    await until(name, () => fs.existsSync(file) && fs.statSync(file).size > 0);
    const contents = fs.readFileSync(file);
    fs.rmSync(file);
    return contents;
  }

  // Starts over with this picture, and with no line. A puff is [x, y, radius].
  async function begin(puffs, [x, y], hasShadows = true) {
    const picture = { puffs: puffs.map(([x, y, radius]) => ({ center: { x, y }, radius })), sun: { x, y } };
    const finishing = { caption: "", has_shadows: hasShadows };
    await run((all) => Object.assign(localStorage, all) && true, { picture: JSON.stringify(picture), touches: JSON.stringify(finishing) });
    await reload();
  }

  const artworkShows = () => until("the artwork", () => run(() => document.querySelector(".paper img")?.naturalWidth));
  const useArtwork = (contents) => choose("png", contents).then(artworkShows);
  const saveSvg = () => download("Save as SVG", "stitched-clouds.svg");
  const savePng = () => download("Save clouds as PNG", "stitched-clouds.png");
  const tally = () => run(() => [...document.querySelectorAll(".tally li")].map((it) => it.textContent).join(", "));
  const mouse = (type, [x, y], button = "left") => call("Input.dispatchMouseEvent", { type, x, y, button, clickCount: 1 });
  const sheetBox = () => run(() => document.querySelector("#sheet").getBoundingClientRect().toJSON());

  // A way to turn a place in the sheet's units into the screen's pixels, until the page is scrolled.
  async function sheetToScreen() {
    const box = await sheetBox(), scale = box.width / 4800;
    return (x, y) => [box.x + x * scale, box.y + y * scale];
  }

  await reload();
  return { browserContextId, call, run, reload, choose, begin, artworkShows, useArtwork, saveSvg, savePng, tally, mouse, sheetBox, sheetToScreen };
}
