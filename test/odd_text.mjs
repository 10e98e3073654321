#!/usr/bin/env node
// Has a member write odd text, and looks at what Chromium draws for a moderator.
import assert from "node:assert/strict";
import { withTab } from "./support/chromium.mjs";
import { admin, newCaller, waitFor, withServer } from "./support/server.mjs";

const [moderator, member] = [newCaller(), newCaller()];

// A browser stacks these accents far above their letter.
const tower = "a" + "\u0301\u0308".repeat(45);

// Says where the element with the nth tower is. This runs in the page.
function findTower({ nth, erases }) {
  const hasTower = (node) => node.nodeType === Node.TEXT_NODE && node.data.includes("\u0308\u0301");
  const element = [...document.querySelectorAll("body *")]
    .filter((it) => it.checkVisibility() && [...it.childNodes].some(hasTower))[nth];
  if (!element) return null;
  if (erases) element.style.visibility = "hidden";
  const name = `${element.parentElement.className} > ${element.localName} ${element.className}`;
  return { name, top: element.getBoundingClientRect().top };
}

// The towers whose erasing changes anything that's more than a line above them.
async function spills(tab, path) {
  await tab.visit(path);
  const names = [];
  for (let nth = 0; ; nth++) {
    const found = await tab.run(findTower, { nth });
    assert(found || nth > 0, `${path} has no tower`);
    if (!found) return names;

    const clip = { x: 0, y: 0, width: 1280, height: Math.floor(found.top) - 24, scale: 1 };
    const before = await tab.send("Page.captureScreenshot", { clip });
    await tab.run(findTower, { nth, erases: true });
    const after = await tab.send("Page.captureScreenshot", { clip });
    if (after.data !== before.data) names.push(`${path}: ${found.name}`);
  }
}

await withServer(async (log) => {
  await moderator("account/sign_in", admin);
  const account = { name: "Ann", email: "ann@example.com", password: admin.password };
  await member("account/join", account);
  const code = await waitFor("a code", () => log().match(/^mail: +(\w+-\w+-\w+)$/m)?.[1]);
  await member("account/join", { ...account, code });

  const thread_id = await member("posting/start_thread", { title: "Slugs", body: "Buy my pills" });
  await member("posting/reply", { thread_id, body: tower });

  await withTab(moderator.cookie, async (tab) => {
    assert.deepEqual(await spills(tab, "/patrol/1"), []);
  });
});
