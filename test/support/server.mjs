// Starts the built server for a script, and calls it.
import assert from "node:assert/strict";
import { spawn } from "node:child_process";
import { setTimeout as sleep } from "node:timers/promises";

export const site = process.env.URL;
export const admin = { email: "admin@example.com", password: "a-long-test-password" };

// Gives the first truthy answer.
export async function waitFor(what, ask) {
  for (let tries = 0; tries < 600; tries++) {
    const answer = await ask();
    if (answer) return answer;
    await sleep(100);
  }
  assert.fail(`gave up waiting for ${what}`);
}

// Gives a function that calls an export. It keeps the first `cookie` that it's sent.
export function newCaller() {
  async function call(name, input = {}) {
    const response = await fetch(`${site}/_calls/${name}`, {
      method: "POST",
      headers: { "content-type": "application/json", origin: site, cookie: call.cookie ?? "" },
      body: JSON.stringify(input),
    });
    const text = await response.text();
    assert(response.ok, `${name} gave ${response.status}: ${text}`);
    call.cookie ||= response.headers.getSetCookie().map((line) => line.split(";")[0]).join("; ");
    return text && JSON.parse(text);
  }
  return call;
}

// `use` is given a function that returns the end of the server's log, where its mail goes.
export async function withServer(use) {
  const env = { ...process.env, ADMIN_EMAIL: admin.email, ADMIN_PASSWORD: admin.password, SMTP: "log" };
  const server = spawn(process.env.PROGRAM, { env, timeout: 300_000 });
  let log = "";
  for (const stream of [server.stdout, server.stderr]) {
    stream.on("data", (text) => (log = (log + text).slice(-10_000)));
  }
  try {
    await waitFor("the server", () => fetch(`${site}/healthz`).then(({ ok }) => ok, () => false));
    await use(() => log);
  } finally {
    server.kill();
  }
}

// Has someone join, and gives their caller and their id. `log` comes from withServer.
export async function newMember(name, moderator, log) {
  const [call, account] = [newCaller(), { name, email: "ann@example.com", password: admin.password }];
  await call("account/join", account);
  const code = await waitFor("a code", () => log().match(/^mail: +(\w+-\w+-\w+)$/m)?.[1]);
  await call("account/join", { ...account, code });
  return [call, (await moderator("people/list")).find((person) => person.email === account.email).id];
}
