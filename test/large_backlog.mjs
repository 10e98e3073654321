#!/usr/bin/env node
// Gives the built server a backlog of 5,000 posts, and a page of the longest posts that it allows.
import assert from "node:assert/strict";
import { spawn } from "node:child_process";
import { setTimeout as sleep } from "node:timers/promises";

const { PROGRAM, URL: site } = process.env;
const admin = { email: "admin@example.com", password: "a-long-test-password" };
const settings = { ADMIN_EMAIL: admin.email, ADMIN_PASSWORD: admin.password };
let cookie = "";

async function call(name, input = {}) {
  const response = await fetch(`${site}/_calls/${name}`, {
    method: "POST",
    headers: { "content-type": "application/json", origin: site, cookie },
    body: JSON.stringify(input),
  });
  const text = await response.text();
  assert(response.ok, `${name} gave ${response.status}: ${text}`);
  cookie ||= response.headers.getSetCookie().map((line) => line.split(";")[0]).join("; ");
  return text && JSON.parse(text);
}

async function waitForServer() {
  for (let tries = 0; tries < 300; tries++) {
    if (await fetch(`${site}/healthz`).then((response) => response.ok, () => false)) return;
    await sleep(100);
  }
  assert.fail("the server didn't start");
}

async function addThread(postCount, body) {
  const thread_id = await call("posting/start_thread", { title: "A thread", body });
  const reply = () => call("posting/reply", { thread_id, body });
  await Promise.all(Array.from({ length: postCount - 1 }, reply));
  return thread_id;
}

const env = { ...process.env, ...settings };
const server = spawn(PROGRAM, { env, stdio: "ignore", timeout: 300_000 });
try {
  await waitForServer();
  await call("account/sign_in", admin);
  for (let thread = 0; thread < 199; thread++) await addThread(25, "Hello");
  const longest = "🐌".repeat(10_000);
  const thread_id = await addThread(25, longest);

  const page = await call("threads/read", { thread_id, wanted_page: 1 });
  assert.equal(page.posts.filter((post) => post.wording.body === longest).length, 25);
  await assert.rejects(call("posting/reply", { thread_id, body: `${longest}!` }), /10,000/);

  const queue = await call("patrol/queue");
  assert.deepEqual(queue.map((row) => row.id), Array.from({ length: 200 }, (_, i) => i + 1));
  const points = await call("backlog/history", { period: "month" });
  assert.equal(points.at(-1).waiting, 5_000);
} finally {
  server.kill();
}
