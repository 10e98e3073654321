// The people in a script, and the calls that they make most often.
import { admin, mailedCode, newCaller, withServer } from "./server.mjs";

// This is the admin, who is signed in once withForum has begun.
export const moderator = newCaller();

export function withForum(use) {
  return withServer(async () => {
    await moderator("account/sign_in", admin);
    await use();
  });
}

// Has someone join, and gives their caller, which also has their `id`.
export async function newMember(name) {
  const email = `${name.toLowerCase().replace(/[^a-z]/g, "")}@example.com`;
  const [member, account] = [newCaller(), { name, email, password: admin.password }];
  await member("account/join", account);
  await member("account/join", { ...account, code: await mailedCode(email) });
  member.id = (await moderator("people/list")).find((person) => person.email === email).id;
  return member;
}

export const makeRegular = ({ id }) => moderator("people/set_trust", { id, trust: "always_regular" });
export const makeModerator = ({ id }) => moderator("people/set_role", { id, role: "moderator" });

// Reg is made a moderator, so that he has no daily limit.
export async function newAuthor() {
  const reg = await newMember("Reg");
  await makeModerator(reg);
  return reg;
}

// `was` and `now` are each a wording, or just a reply's body.
export function reword(author, thread_id, number, was, now) {
  const wordingOf = (given) => (typeof given === "string" ? { body: given } : given);
  return author("posting/reword", { thread_id, number, change: { was: wordingOf(was), now: wordingOf(now) } });
}

export function report(thread_id, seen, note) {
  return moderator("reporting/file", { thread_id, seen, reason: "abuse", note });
}

// The Clear of a moderator who opened the thread now.
export async function clearRun(thread_id) {
  const { posts } = await moderator("patrol/run", { thread_id });
  const run = posts.map(({ number, revision }) => ({ number, revision }));
  const reports = posts.flatMap((post) => post.reports.map(({ seen }) => seen));
  return moderator("deciding/clear", { thread_id, run, reports });
}

// Adds a reply, clears it and edits it. This gives its number.
export async function addEditedPost(author, thread_id, was, now) {
  const number = await author("posting/reply", { thread_id, body: was });
  await moderator("deciding/clear", { thread_id, run: [{ number, revision: 1 }] });
  await reword(author, thread_id, number, was, now);
  return number;
}

// Adds a reply that has each of these bodies in turn, and reports all but the last.
export async function addReportedPost(author, thread_id, bodies, note) {
  const number = await author("posting/reply", { thread_id, body: bodies[0] });
  for (let revision = 1; revision < bodies.length; revision++) {
    await reword(author, thread_id, number, bodies[revision - 1], bodies[revision]);
    await report(thread_id, { number, revision }, note);
  }
}
