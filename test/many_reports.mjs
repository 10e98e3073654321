#!/usr/bin/env node
// Gives the built server a post with 500 reports, and Chromium the largest run that there can be.
import assert from "node:assert/strict";
import { timeToOpen, withTab } from "./support/chromium.mjs";
import { addReportedPost, clearRun, moderator, newAuthor, withForum } from "./support/forum.mjs";

async function checkManyReports(author) {
  const thread_id = await moderator("posting/start_thread", { title: "Slugs", body: "Help" });
  await addReportedPost(author, thread_id, Array.from({ length: 501 }, (_, i) => `${i + 1}`));
  for (const oldest of [1, 11]) {
    const run = await moderator("patrol/run", { thread_id });
    const expected = Array.from({ length: 10 }, (_, i) => `${oldest + i}`);
    assert.deepEqual(run.posts[0].reports.map((report) => report.replaced_wording.body), expected);
    assert.equal(run.posts[0].open_reports, 501 - oldest);
    await clearRun(thread_id);
  }
}

// Twenty posts, each with ten of the longest notes about ten of the longest wordings. This gives
// how many milliseconds their run took to open.
async function checkLargestRun(author, tab, piece) {
  const thread_id = await moderator("posting/start_thread", { title: "Seeds", body: "Help" });
  const textOf = (size) => piece.repeat(size / [...piece].length);
  const bodies = Array.from({ length: 11 }, (_, i) => `${1_000 + i}${textOf(9_996)}`);
  for (let i = 0; i < 20; i++) await addReportedPost(author, thread_id, bodies, textOf(500));

  const time = await timeToOpen(tab, `/patrol/${thread_id}`, ".report", 200);
  assert((await tab.run(() => document.querySelectorAll(".report *").length)) < 200 * 20);
  await tab.visit("/account");

  const outcome = await clearRun(thread_id);
  assert.equal(outcome.dismissed.length, 200);
  await moderator("patrol_log/undo", { id: outcome.decision_id });
  assert.equal((await moderator("patrol/queue")).find((row) => row.id === thread_id).reported, 20);
  return time;
}

await withForum(async () => {
  const reg = await newAuthor();
  await checkManyReports(reg);
  await withTab(moderator.cookie, async (tab) => {
    const usualTime = await checkLargestRun(reg, tab, "a ");
    const time = await checkLargestRun(reg, tab, "a\n");
    assert(time < 2_000 + 4 * usualTime, `a run of short lines took ${time} ms`);
    await checkLargestRun(reg, tab, "🐌");
  });
});
