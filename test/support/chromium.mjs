// Drives Chromium, for what only its pixels show.
import { spawn, spawnSync } from "node:child_process";
import { once } from "node:events";
import { writeFileSync } from "node:fs";
import { readFile } from "node:fs/promises";
import { site, waitFor } from "./server.mjs";

// Skips the script if there's no Chromium.
export async function withTab(cookie, use) {
  if (spawnSync("chromium", ["--version"]).status !== 0) {
    return writeFileSync(process.env.SKIP_FILE, "Chromium isn't installed.");
  }

  // Its sandbox doesn't start in most containers, and it only loads our own page.
  const flags = ["--headless", "--no-sandbox", "--disable-background-networking", "--window-size=1280,1400"];
  flags.push("--disable-partial-raster");  // Redrawing part of a tile changes its curves by a shade.
  const setup = ["--remote-debugging-port=0", "--user-data-dir=profile", "about:blank"];
  const browser = spawn("chromium", [...flags, ...setup], { stdio: "ignore", timeout: 300_000 });
  try {
    const socket = new WebSocket(await waitFor("Chromium", () => tabAddress().catch(() => null)));
    await once(socket, "open");
    const tab = newTab(socket);
    for (const pair of cookie.split("; ")) {
      const [name, value] = pair.split(/=(.*)/);
      await tab.send("Network.setCookie", { name, value, url: site });
    }
    await use(tab);
  } finally {
    browser.kill();
    await once(browser, "exit");
  }
}

async function tabAddress() {
  const port = parseInt(await readFile("profile/DevToolsActivePort", "utf8"));
  const targets = await (await fetch(`http://127.0.0.1:${port}/json`)).json();
  return targets.find((target) => target.type === "page").webSocketDebuggerUrl;
}

function newTab(socket) {
  const waiting = [];
  socket.onmessage = ({ data }) => {
    const { id, result } = JSON.parse(data);
    waiting[id - 1]?.(result);
  };
  const send = (method, params) =>
    new Promise((resolve) => socket.send(JSON.stringify({ id: waiting.push(resolve), method, params })));

  // Calls `work` in the page.
  async function run(work, input) {
    const expression = `(${work})(${JSON.stringify(input)})`;
    return (await send("Runtime.evaluate", { expression, returnByValue: true }))?.result.value;
  }

  async function visit(path) {
    await send("Page.navigate", { url: site + path });
    const isLoaded = (wanted) => location.pathname === wanted && document.readyState === "complete";
    await waitFor(path, () => run(isLoaded, path));
  }

  return { send, run, visit };
}

// How many milliseconds pass from calling `begin` until `count` of these have been laid out.
export async function timeUntil(tab, selector, count, begin) {
  const began = performance.now();
  await begin();
  const countDrawn = (wanted) => [...document.querySelectorAll(wanted)].filter((it) => it.offsetHeight).length;
  await waitFor(`${count} of ${selector}`, async () => (await tab.run(countDrawn, selector)) === count);
  return Math.round(performance.now() - began);
}

// The same, for opening `path` from a screen that has nothing to do with it.
export async function timeToOpen(tab, path, selector, count) {
  await tab.visit("/account");
  return timeUntil(tab, selector, count, () => tab.visit(path));
}
