#!/usr/bin/env node
// Times Chromium as it opens a full run of the longest posts, each edited since it was cleared.
import assert from "node:assert/strict";
import { timeToOpen, timeUntil, withTab } from "./support/chromium.mjs";
import { clearRun, makeModerator, makeRegular, moderator, newMember, reword, withForum } from "./support/forum.mjs";
import { draw, pick } from "./support/random.mjs";

const alphabet = [..."abcdefghijklmnopqrstuvwxyz"];

// Posts twenty replies, clears them, edits them and opens their run. `newEdit` gives a reply's two
// bodies. This also times their run before the edits, which says how fast the machine is.
async function openEditedRun(tab, author, newEdit) {
  const edits = Array.from({ length: 20 }, newEdit);
  const thread_id = await moderator("posting/start_thread", { title: "Slugs", body: "Help" });
  const open = () => timeToOpen(tab, `/patrol/${thread_id}`, "#run .post", 20);

  for (const [body] of edits) await author("posting/reply", { thread_id, body });
  const plainTime = await open();
  await clearRun(thread_id);
  for (const [i, [was, now]] of edits.entries()) await reword(author, thread_id, i + 2, was, now);
  return { thread_id, bodies: edits.map(([, now]) => now), plainTime, time: await open() };
}

// Each is how many pieces fill a post, and what they may be.
const kindsOfText = {
  "two words": [5_000, ["a ", "b "]],
  "punctuation": [10_000, [...".,;!?«»§"]],
  "Chinese": [10_000, [..."一二三四五六七八九十"]],
  "many lines": [5_000, [...alphabet, ...alphabet].map((letter) => `${letter} `).concat("a\n")],
};

// However much of such a text has changed, its run opens nearly as soon as after the least edit.
async function checkAnyEdit(tab, author, kind) {
  const [size, choices] = kindsOfText[kind];
  const timeWith = async (changes) => {
    const run = await openEditedRun(tab, author, () => {
      const was = draw(size, choices);
      const now = was.map((piece, i) => (i === 0 ? "X" : i % (size / changes) === 0 ? pick(choices) : piece));
      return [was.join(""), now.join("")];
    });
    return run.time;
  };

  const limit = Math.max(2_000, 3 * (await timeWith(1)));
  for (const changes of [100, 500, size]) {
    const time = await timeWith(changes);
    assert(time < limit, `${kind}, with ${changes} changes, took ${time} ms`);
  }
}

await withForum(async () => {
  const reg = await newMember("Reg");
  await makeRegular(reg);

  await withTab(moderator.cookie, async (tab) => {
    const randomWords = () => draw(5_000, alphabet).join(" ");
    const run = await openEditedRun(tab, reg, () => [randomWords(), randomWords()]);
    assert(run.time < run.plainTime + 2_000, `the run took ${run.time} ms`);
    const drawn = await tab.run(() => document.querySelector("#run").textContent);
    assert(run.bodies.every((body) => drawn.includes(body)), "a new word isn't drawn");

    const wordings = [run.bodies[0], ...Array.from({ length: 8 }, randomWords)];
    for (let i = 1; i < wordings.length; i++) await reword(reg, run.thread_id, 2, wordings[i - 1], wordings[i]);
    const click = () => document.querySelector("[aria-label='History of post 2']").click();
    const historyTime = await timeUntil(tab, "dialog .post", 10, () => tab.run(click));
    assert(historyTime < run.plainTime + 2_000, `the history took ${historyTime} ms`);

    await makeModerator(reg);  // for no daily limit
    for (const kind in kindsOfText) await checkAnyEdit(tab, reg, kind);
  });
});
