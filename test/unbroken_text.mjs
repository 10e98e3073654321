#!/usr/bin/env node
// Times Chromium as it opens runs and threads that are full of long text with no spaces.
import assert from "node:assert/strict";
import { timeToOpen, withTab } from "./support/chromium.mjs";
import { addEditedPost, addReportedPost, moderator, newAuthor, withForum } from "./support/forum.mjs";

// `first`, and then `piece` over and over.
const longest = (first, piece, size = 10_000) => [...(first + piece.repeat(size))].slice(0, size).join("");

// Letters that join, kern or wrap by a dictionary, things that pile onto a letter, and things that
// only look like a space.
const awkward = [
  ["", "ب"], ["", "AV"], ["", "ก"],
  ["ก", "\u0e49"], ["a", "\u0301"], ["一", "\u0301"], ["👩", "🏽"],
  ["", "ب\u200b"], ["", "ب\u00ad"], ["a", `${"\u0301".repeat(40)}\u200b\n`],
];

const lettersOf = (text) => text.replace(/[\s\u200b]/g, "");

// How many milliseconds a screen takes to open. It has to draw every one of `bodies` in full.
async function timeToDraw(tab, path, selector, bodies) {
  const time = await timeToOpen(tab, path, selector, bodies.length);
  const drawn = await tab.run((wanted) => [...document.querySelectorAll(wanted)].map((it) => it.textContent), selector);
  assert(bodies.every((body, i) => lettersOf(drawn[i]).includes(lettersOf(body))), `${path} leaves something out`);
  return time;
}

// Twenty posts, and the longer of the times that their thread and their run take.
async function timePosts(tab, author, body) {
  const thread_id = await author("posting/start_thread", { title: "Slugs", body });
  for (let i = 1; i < 20; i++) await author("posting/reply", { thread_id, body });
  const timeOf = (screen) => timeToDraw(tab, `/${screen}/${thread_id}`, ".post-body", Array(20).fill(body));
  return Math.max(await timeOf("threads"), await timeOf("patrol"));
}

// Twenty cleared replies, each with the same small edit, and the time that their run takes.
async function timeEdits(tab, author, was, now) {
  const thread_id = await moderator("posting/start_thread", { title: "Sheds", body: "Help" });
  for (let i = 0; i < 20; i++) await addEditedPost(author, thread_id, was, now);
  return timeToDraw(tab, `/patrol/${thread_id}`, ".wording", Array(20).fill(now.split(/^> /m).at(-1)));
}

// Twenty replies, each with ten replaced wordings that are reported.
async function timeReports(tab, author, piece) {
  const thread_id = await moderator("posting/start_thread", { title: "Seeds", body: "Help" });
  const bodies = [..."اتثجحخدذرزس"].map((letter) => longest(letter, piece));
  for (let i = 0; i < 20; i++) await addReportedPost(author, thread_id, bodies);
  return timeToDraw(tab, `/patrol/${thread_id}`, ".report blockquote", Array(20).fill(bodies.slice(0, 10)).flat());
}

await withForum(async () => {
  const reg = await newAuthor();

  await withTab(moderator.cookie, async (tab) => {
    // English says how fast the machine is.
    const english = "Slugs eat beans.";
    const limit = 2_000 + 2 * (await timePosts(tab, reg, longest("", english)));
    const check = (what, time) => assert(time < limit, `${what} took ${time} ms`);
    for (const [first, piece] of awkward) {
      check(`posts of ${escape(first + piece)}`, await timePosts(tab, reg, longest(first, piece)));
    }

    const text = longest("", "AV", 9_000);
    const places = {
      "an edit": [`${text} a`, `${text} b`],
      "what's struck out": [`${text} a`, "b a"],
      "a quote": ["Help", `> ${text}`],
      "a link": ["Help", `https://example.com/${text}`],
      "a post of many links": ["Help", `${"http://c ".repeat(101)}${text}`],
    };
    for (const place in places) check(place, await timeEdits(tab, reg, ...places[place]));

    const reportsLimit = 5_000 + 3 * (await timeReports(tab, reg, english));
    for (const piece of ["ب", "\u0301"]) {
      const time = await timeReports(tab, reg, piece);
      assert(time < reportsLimit, `200 reports of ${escape(piece)} took ${time} ms`);
    }
  });
});
