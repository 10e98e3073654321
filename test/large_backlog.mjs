#!/usr/bin/env node
// Gives the built server a backlog of 5,000 posts, and a page of the longest posts that it allows.
import assert from "node:assert/strict";
import { admin, newCaller, withServer } from "./support/server.mjs";

const call = newCaller();

async function addThread(postCount, body) {
  const thread_id = await call("posting/start_thread", { title: "A thread", body });
  const reply = () => call("posting/reply", { thread_id, body });
  await Promise.all(Array.from({ length: postCount - 1 }, reply));
  return thread_id;
}

await withServer(async () => {
  await call("account/sign_in", admin);
  for (let thread = 0; thread < 199; thread++) await addThread(25, "Hello");
  const longest = "🐌".repeat(10_000);
  const thread_id = await addThread(25, longest);

  const page = await call("threads/read", { thread_id, wanted_page: 1 });
  assert.equal(page.posts.filter((post) => post.wording.body === longest).length, 25);
  await assert.rejects(call("posting/reply", { thread_id, body: `${longest}!` }), /10,000/);

  const queue = await call("patrol/queue");
  assert.deepEqual(queue.map((row) => row.id), Array.from({ length: 200 }, (_, i) => i + 1));
  const points = await call("backlog/history", { period: "month" });
  assert.equal(points.at(-1).waiting, 5_000);
});
