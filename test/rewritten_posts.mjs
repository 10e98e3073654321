#!/usr/bin/env node
// Times Chromium as it opens a full run of the longest posts, each edited since it was cleared.
import assert from "node:assert/strict";
import { withTab } from "./support/chromium.mjs";
import { admin, newCaller, newMember, waitFor, withServer } from "./support/server.mjs";

const moderator = newCaller();

let seed = 1;
const pick = (choices) => choices[(seed = (seed * 48_271) % 2_147_483_647) % choices.length];
const draw = (count, choices) => Array.from({ length: count }, () => pick(choices));
const alphabet = [..."abcdefghijklmnopqrstuvwxyz"];

// How many milliseconds pass from calling `begin` until `count` of these have been laid out.
async function timeUntil(tab, selector, count, begin) {
  const began = performance.now();
  await begin();
  const countDrawn = (wanted) => [...document.querySelectorAll(wanted)].filter((it) => it.offsetHeight).length;
  await waitFor(selector, async () => (await tab.run(countDrawn, selector)) === count);
  return Math.round(performance.now() - began);
}

const reword = (author, thread_id, number, was, now) =>
  author("posting/reword", { thread_id, number, change: { was: { body: was }, now: { body: now } } });

// Posts twenty replies, clears them, edits them and opens their run. `newEdit` gives a reply's two
// bodies. This also times their run before the edits, which says how fast the machine is.
async function openEditedRun(tab, author, newEdit) {
  const edits = Array.from({ length: 20 }, newEdit);
  const thread_id = await moderator("posting/start_thread", { title: "Slugs", body: "Help" });
  const open = async () => {
    await tab.visit("/account");
    return timeUntil(tab, "#run .post", 20, () => tab.visit(`/patrol/${thread_id}`));
  };

  for (const [body] of edits) await author("posting/reply", { thread_id, body });
  const plainTime = await open();
  await moderator("deciding/clear", { thread_id, run: edits.map((_, i) => ({ number: i + 2, revision: 1 })) });
  for (const [i, [was, now]] of edits.entries()) await reword(author, thread_id, i + 2, was, now);
  return { thread_id, bodies: edits.map(([, now]) => now), plainTime, time: await open() };
}

await withServer(async (log) => {
  await moderator("account/sign_in", admin);
  const [reg, id] = await newMember("Reg", moderator, log);
  await moderator("people/set_trust", { id, trust: "always_regular" });

  await withTab(moderator.cookie, async (tab) => {
    const randomWords = () => draw(5_000, alphabet).join(" ");
    const run = await openEditedRun(tab, reg, () => [randomWords(), randomWords()]);
    assert(run.time < run.plainTime + 2_000, `the run took ${run.time} ms`);
    const drawn = await tab.run(() => document.querySelector("#run").textContent);
    assert(run.bodies.every((body) => drawn.includes(body)), "a new word isn't drawn");

    const wordings = [run.bodies[0], ...Array.from({ length: 8 }, randomWords)];
    for (let i = 1; i < wordings.length; i++) await reword(reg, run.thread_id, 2, wordings[i - 1], wordings[i]);
    const click = () => document.querySelector("[aria-label='History of post 2']").click();
    const historyTime = await timeUntil(tab, "dialog .post", 10, () => tab.run(click));
    assert(historyTime < run.plainTime + 2_000, `the history took ${historyTime} ms`);
  });
});
