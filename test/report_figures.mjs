#!/usr/bin/env node
// Gives the built server 4,000 reports with the longest notes, and reads People. For more, set
// REPORTS to a multiple of 80.
import assert from "node:assert/strict";
import { clearRun, moderator, newAuthor, report, withForum } from "./support/forum.mjs";

const [sent, note] = [Number(process.env.REPORTS ?? 4_000), "🐌".repeat(500)];

// Adds twenty reported posts. Of every four threads, one's are then dismissed and one's hidden.
async function addReportedThread(author, index) {
  const thread_id = await author("posting/start_thread", { title: "Slugs", body: "Help" });
  const run = Array.from({ length: 20 }, (_, i) => ({ number: i + 1, revision: 1 }));
  await Promise.all(run.slice(1).map(() => author("posting/reply", { thread_id, body: "Help" })));
  await Promise.all(run.map((seen) => report(thread_id, seen, note)));
  if (index % 4 === 0) {
    await clearRun(thread_id);
  } else if (index % 4 === 1) {
    await moderator("deciding/hide", { thread_id, run, reason: "spam" });
  }
}

await withForum(async () => {
  const reg = await newAuthor();
  for (let index = 0; index < sent / 20; index++) await addReportedThread(reg, index);

  const began = performance.now();
  const everyone = await moderator("people/list");
  const time = Math.round(performance.now() - began);
  assert.deepEqual(everyone[0].reports, { sent, dismissed: sent / 4, upheld: sent / 4 });
  assert(time < 1_000, `People took ${time} ms`);
  assert((await reg("people/list")).every((person) => !person.reports));
});
