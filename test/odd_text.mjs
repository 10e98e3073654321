#!/usr/bin/env node
// Has a member write odd text, and looks at what Chromium draws for a moderator.
import assert from "node:assert/strict";
import { withTab } from "./support/chromium.mjs";
import { admin, newCaller, newMember, waitFor, withServer } from "./support/server.mjs";

const moderator = newCaller();

// A browser stacks these accents far above their letter.
const tower = "a" + "\u0301\u0308".repeat(45);

// Says where the element with the nth tower is. This runs in the page.
function findTower({ nth, erases }) {
  const hasTower = (node) => node.nodeType === Node.TEXT_NODE && node.data.includes("\u0308\u0301");
  const element = [...document.querySelectorAll("body *")]
    .filter((it) => it.checkVisibility() && [...it.childNodes].some(hasTower))[nth];
  if (!element) return null;
  element.style.opacity = erases ? 0 : "";
  const name = `${element.parentElement.className} > ${element.localName} ${element.className}`;
  return { name, top: element.getBoundingClientRect().top };
}

// Whether erasing a tower changes anything that's more than a line above it. This gives nothing if
// the page changed by itself meanwhile.
async function compare(tab, nth) {
  const pictures = [];
  let found;
  for (const erases of [true, false, true, false]) {
    found = await tab.run(findTower, { nth, erases });
    const clip = { x: 0, y: 0, width: 1280, height: Math.floor(found.top) - 24, scale: 1 };
    pictures.push((await tab.send("Page.captureScreenshot", { clip })).data);
  }
  if (pictures[0] !== pictures[2] || pictures[1] !== pictures[3]) return null;
  return { name: found.name, spills: pictures[0] !== pictures[1] };
}

async function spills(tab, path) {
  await tab.visit(path);
  await waitFor(`a tower in ${path}`, () => tab.run(findTower, { nth: 0 }));
  const names = [];
  for (let nth = 0; await tab.run(findTower, { nth }); nth++) {
    const result = await waitFor(`${path} to hold still`, () => compare(tab, nth));
    if (result.spills) names.push(`${path}: ${result.name}`);
  }
  return names;
}

await withServer(async (log) => {
  await moderator("account/sign_in", admin);
  const [member, id] = await newMember(tower, moderator, log);
  await moderator("people/rename", { id, change: { was: tower, now: `${tower}!` } });

  // The second post is cleared and then edited, so that the log and the marked changes have towers.
  await moderator("people/set_trust", { id, trust: "always_regular" });
  const thread_id = await member("posting/start_thread", { title: tower, body: `${tower}\n> ${tower}` });
  const number = await member("posting/reply", { thread_id, body: "Help" });
  await moderator("deciding/clear", { thread_id, run: [{ number, revision: 1 }] });
  const change = { was: { body: "Help" }, now: { body: tower } };
  await member("posting/reword", { thread_id, number, change });

  // The moderator reports it before another edit, so that the run has a note and a replaced wording.
  const again = { was: { body: tower }, now: { body: `${tower}!` } };
  await member("posting/reword", { thread_id, number, change: again });
  await moderator("reporting/file", { thread_id, seen: { number, revision: 2 }, reason: "abuse", note: tower });

  await withTab(moderator.cookie, async (tab) => {
    const found = [];
    for (const path of ["/", "/threads/1", "/patrol/1", "/log", "/people"]) {
      found.push(...(await spills(tab, path)));
    }
    assert.deepEqual(found, []);

    // Whatever a title draws, its link is large enough to click.
    const titles = ["\u200e", "\u00ad", "\u2800", "\u3164", "\u202e", "\u0301", "."];
    for (const title of titles) await member("posting/start_thread", { title, body: "Help" });
    await tab.visit("/");
    const countClickable = () => [...document.querySelectorAll(".thread-title")]
      .filter((link) => link.offsetWidth >= 24 && link.offsetHeight >= 16).length;
    assert.equal(await tab.run(countClickable), titles.length + 1);
  });
});
