#!/usr/bin/env node
// Has a member write odd text, and looks at what Chromium draws for a moderator.
import assert from "node:assert/strict";
import { withTab } from "./support/chromium.mjs";
import { addEditedPost, makeRegular, moderator, newMember, report, reword, withForum } from "./support/forum.mjs";
import { waitFor } from "./support/server.mjs";

// A browser stacks these accents far above their letter.
const tower = "a" + "\u0301\u0308".repeat(45);

// Says where the element with the nth tower is. This runs in the page.
function findTower({ nth, erases }) {
  const hasTower = (node) => node.nodeType === Node.TEXT_NODE && node.data.includes("\u0308\u0301");
  const element = [...document.querySelectorAll("body *")]
    .filter((it) => it.checkVisibility() && [...it.childNodes].some(hasTower))[nth];
  if (!element) return null;
  element.style.opacity = erases ? 0 : "";
  const name = `${element.parentElement.className} > ${element.localName} ${element.className}`;
  return { name, top: element.getBoundingClientRect().top };
}

// Whether erasing a tower changes anything that's more than a line above it. This gives nothing if
// the page changed by itself meanwhile.
async function compare(tab, nth) {
  const pictures = [];
  let found;
  for (const erases of [true, false, true, false]) {
    found = await tab.run(findTower, { nth, erases });
    const clip = { x: 0, y: 0, width: 1280, height: Math.floor(found.top) - 24, scale: 1 };
    pictures.push((await tab.send("Page.captureScreenshot", { clip })).data);
  }
  if (pictures[0] !== pictures[2] || pictures[1] !== pictures[3]) return null;
  return { name: found.name, spills: pictures[0] !== pictures[1] };
}

async function spills(tab, path) {
  await tab.visit(path);
  await waitFor(`a tower in ${path}`, () => tab.run(findTower, { nth: 0 }));
  const names = [];
  for (let nth = 0; await tab.run(findTower, { nth }); nth++) {
    const result = await waitFor(`${path} to hold still`, () => compare(tab, nth));
    if (result.spills) names.push(`${path}: ${result.name}`);
  }
  return names;
}

await withForum(async () => {
  const member = await newMember(tower);
  await moderator("people/rename", { id: member.id, change: { was: tower, now: `${tower}!` } });

  // The second post is cleared and then edited, so that the log and the marked changes have towers.
  await makeRegular(member);
  const thread_id = await member("posting/start_thread", { title: tower, body: `${tower}\n> ${tower}` });
  const number = await addEditedPost(member, thread_id, "Help", tower);

  // The moderator reports it before another edit, so that the run has a note and a replaced wording.
  await reword(member, thread_id, number, tower, `${tower}!`);
  await report(thread_id, { number, revision: 2 }, tower);

  await withTab(moderator.cookie, async (tab) => {
    const found = [];
    for (const path of ["/", "/threads/1", "/patrol/1", "/log", "/people"]) {
      found.push(...(await spills(tab, path)));
    }
    assert.deepEqual(found, []);

    // Whatever a title draws, its link is large enough to click.
    const titles = ["\u200e", "\u00ad", "\u2800", "\u3164", "\u202e", "\u0301", "."];
    for (const title of titles) await member("posting/start_thread", { title, body: "Help" });
    await tab.visit("/");
    const countClickable = () => [...document.querySelectorAll(".thread-title")]
      .filter((link) => link.offsetWidth >= 24 && link.offsetHeight >= 16).length;
    assert.equal(await tab.run(countClickable), titles.length + 1);
  });
});
