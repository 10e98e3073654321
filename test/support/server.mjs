// Starts the built server for a script, and calls it.
import assert from "node:assert/strict";
import { spawn } from "node:child_process";
import { setTimeout as sleep } from "node:timers/promises";

export const site = process.env.URL;
export const admin = { email: "admin@example.com", password: "a-long-test-password" };

// Gives the first truthy answer.
export async function waitFor(what, ask) {
  for (let tries = 0; tries < 600; tries++) {
    const answer = await ask();
    if (answer) return answer;
    await sleep(100);
  }
  assert.fail(`gave up waiting for ${what}`);
}

// Gives a function that calls an export. It keeps the first `cookie` that it's sent.
export function newCaller() {
  async function call(name, input = {}) {
    const response = await fetch(`${site}/_calls/${name}`, {
      method: "POST",
      headers: { "content-type": "application/json", origin: site, cookie: call.cookie ?? "" },
      body: JSON.stringify(input),
    });
    const text = await response.text();
    assert(response.ok, `${name} gave ${response.status}: ${text}`);
    call.cookie ||= response.headers.getSetCookie().map((line) => line.split(";")[0]).join("; ");
    return text && JSON.parse(text);
  }
  return call;
}

// The end of what the server has printed, which includes its mail.
let log = "";

export async function withServer(use) {
  const env = { ...process.env, ADMIN_EMAIL: admin.email, ADMIN_PASSWORD: admin.password, SMTP: "log" };
  const server = spawn(process.env.PROGRAM, { env, timeout: 300_000 });
  for (const stream of [server.stdout, server.stderr]) {
    stream.on("data", (text) => (log = (log + text).slice(-10_000)));
  }
  try {
    await waitFor("the server", () => fetch(`${site}/healthz`).then(({ ok }) => ok, () => false));
    await use();
  } finally {
    server.kill();
  }
}

// The code in the mail that the server has printed for this address.
export function mailedCode(email) {
  const codeIn = (mail) => mail?.match(/mail: +(\w+-\w+-\w+)$/m)?.[1];
  return waitFor(`a code for ${email}`, () => codeIn(log.split(`to "${email}"`)[1]));
}
