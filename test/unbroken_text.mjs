#!/usr/bin/env node
// Times Chromium as it opens runs and threads that are full of long text with no spaces.
import assert from "node:assert/strict";
import { withTab } from "./support/chromium.mjs";
import { admin, newCaller, newMember, waitFor, withServer } from "./support/server.mjs";

const moderator = newCaller();

// `first`, and then `piece` over and over.
const longest = (first, piece, size = 10_000) => [...(first + piece.repeat(size))].slice(0, size).join("");

// Letters that join, kern or wrap by a dictionary, things that pile onto a letter, and things that
// only look like a space.
const awkward = [
  ["", "ب"], ["", "AV"], ["", "ก"],
  ["ก", "\u0e49"], ["a", "\u0301"], ["一", "\u0301"], ["👩", "🏽"],
  ["", "ب\u200b"], ["", "ب\u00ad"], ["a", `${"\u0301".repeat(40)}\u200b\n`],
];

const lettersOf = (text) => text.replace(/[\s\u200b]/g, "");

// How many milliseconds a screen takes to open. It has to draw every one of `bodies` in full.
async function timeToOpen(tab, path, selector, bodies) {
  await tab.visit("/account");
  const began = performance.now();
  await tab.visit(path);
  const countDrawn = (wanted) => [...document.querySelectorAll(wanted)].filter((it) => it.offsetHeight).length;
  await waitFor(path, async () => (await tab.run(countDrawn, selector)) >= bodies.length);
  const time = Math.round(performance.now() - began);
  const drawn = await tab.run((wanted) => [...document.querySelectorAll(wanted)].map((it) => it.textContent), selector);
  assert(bodies.every((body, i) => lettersOf(drawn[i]).includes(lettersOf(body))), `${path} leaves something out`);
  return time;
}

// Twenty posts, and the longer of the times that their thread and their run take.
async function timePosts(tab, author, body) {
  const thread_id = await author("posting/start_thread", { title: "Slugs", body });
  for (let i = 1; i < 20; i++) await author("posting/reply", { thread_id, body });
  const timeOf = (screen) => timeToOpen(tab, `/${screen}/${thread_id}`, ".post-body", Array(20).fill(body));
  return Math.max(await timeOf("threads"), await timeOf("patrol"));
}

// Twenty cleared replies, each with the same small edit, and the time that their run takes.
async function timeEdits(tab, author, was, now) {
  const thread_id = await moderator("posting/start_thread", { title: "Sheds", body: "Help" });
  for (let i = 0; i < 20; i++) {
    const number = await author("posting/reply", { thread_id, body: was });
    await moderator("deciding/clear", { thread_id, run: [{ number, revision: 1 }] });
    await author("posting/reword", { thread_id, number, change: { was: { body: was }, now: { body: now } } });
  }
  return timeToOpen(tab, `/patrol/${thread_id}`, ".wording", Array(20).fill(now.split(/^> /m).at(-1)));
}

// Twenty replies, each with ten replaced wordings that are reported.
async function timeReports(tab, author, piece) {
  const thread_id = await moderator("posting/start_thread", { title: "Seeds", body: "Help" });
  const bodies = [..."اتثجحخدذرزس"].map((letter) => longest(letter, piece));
  for (let i = 0; i < 20; i++) {
    const number = await author("posting/reply", { thread_id, body: bodies[0] });
    for (let revision = 1; revision <= 10; revision++) {
      await moderator("reporting/file", { thread_id, seen: { number, revision }, reason: "abuse" });
      const change = { was: { body: bodies[revision - 1] }, now: { body: bodies[revision] } };
      await author("posting/reword", { thread_id, number, change });
    }
  }
  return timeToOpen(tab, `/patrol/${thread_id}`, ".report blockquote", Array(20).fill(bodies.slice(0, 10)).flat());
}

await withServer(async (log) => {
  await moderator("account/sign_in", admin);
  const [reg, id] = await newMember("Reg", moderator, log);
  await moderator("people/set_role", { id, role: "moderator" });  // for no daily limit

  await withTab(moderator.cookie, async (tab) => {
    // English says how fast the machine is.
    const english = "Slugs eat beans.";
    const limit = 2_000 + 2 * (await timePosts(tab, reg, longest("", english)));
    const check = (what, time) => assert(time < limit, `${what} took ${time} ms`);
    for (const [first, piece] of awkward) {
      check(`posts of ${escape(first + piece)}`, await timePosts(tab, reg, longest(first, piece)));
    }

    const text = longest("", "AV", 9_000);
    const places = {
      "an edit": [`${text} a`, `${text} b`],
      "what's struck out": [`${text} a`, "b a"],
      "a quote": ["Help", `> ${text}`],
      "a link": ["Help", `https://example.com/${text}`],
      "a post of many links": ["Help", `${"http://c ".repeat(101)}${text}`],
    };
    for (const place in places) check(place, await timeEdits(tab, reg, ...places[place]));

    const reportsLimit = 5_000 + 3 * (await timeReports(tab, reg, english));
    for (const piece of ["ب", "\u0301"]) {
      const time = await timeReports(tab, reg, piece);
      assert(time < reportsLimit, `200 reports of ${escape(piece)} took ${time} ms`);
    }
  });
});
