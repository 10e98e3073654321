#!/usr/bin/env node
// Gives the built server a backlog of 5,000 posts, and a page of the longest posts that it allows.
import assert from "node:assert/strict";
import { moderator, withForum } from "./support/forum.mjs";

async function addThread(postCount, body) {
  const thread_id = await moderator("posting/start_thread", { title: "A thread", body });
  const reply = () => moderator("posting/reply", { thread_id, body });
  await Promise.all(Array.from({ length: postCount - 1 }, reply));
  return thread_id;
}

await withForum(async () => {
  for (let thread = 0; thread < 199; thread++) await addThread(25, "Hello");
  const longest = "🐌".repeat(10_000);
  const thread_id = await addThread(25, longest);

  const page = await moderator("threads/read", { thread_id, wanted_page: 1 });
  assert.equal(page.posts.filter((post) => post.wording.body === longest).length, 25);
  await assert.rejects(moderator("posting/reply", { thread_id, body: `${longest}!` }), /10,000/);

  const queue = await moderator("patrol/queue");
  assert.deepEqual(queue.map((row) => row.id), Array.from({ length: 200 }, (_, i) => i + 1));
  const points = await moderator("backlog/history", { period: "month" });
  assert.equal(points.at(-1).waiting, 5_000);
});
