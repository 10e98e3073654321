#!/usr/bin/env node
// Edits cleared posts in mixed directions, and compares what Chromium draws for a moderator with
// what it draws in the thread, letter by letter and from left to right.
import assert from "node:assert/strict";
import { withTab } from "./support/chromium.mjs";
import { clearRun, moderator, newAuthor, report, reword, withForum } from "./support/forum.mjs";
import { below, draw, pick } from "./support/random.mjs";
import { waitFor } from "./support/server.mjs";

const words = ["I ", "know ", "you ", "שם ", "גן ", "بيت ", "ورد ", "園", "\n", "\t"];
const figures = ["1", "23", "٤", "-", "/", ":", "%", "$", ".", " ", "(", ")"];
const invisible = [..."\u202a\u202b\u202c\u202d\u202e\u2066\u2067\u2068\u2069\u200e\u200f\u061c\u200b\u200c\u200d\u00ad\ufe0f\r\u2029"];

// A short text, and the same with some of its parts replaced, added or removed.
function newEdit() {
  const choices = [...words, ...figures, ...figures, ...(below(3) ? [] : invisible)];
  const was = [pick(["so ", "אז "]), ...draw(10, choices)];
  const now = was.map((part, i) => (i === 0 || below(4) ? part : pick(["", pick(choices), part + pick(choices)])));
  return [was.join(""), `${now.join("")} x`];
}

// The letters in each match, as they lie on the screen. This runs in the page.
function read(selector) {
  return [...document.querySelectorAll(selector)].map((element) => {
    const [letters, texts] = [[], document.createTreeWalker(element, NodeFilter.SHOW_TEXT)];
    for (let text; (text = texts.nextNode()); ) {
      const remark = text.parentElement.closest("del, small, .prose-note, .prose-toolbar, .report");
      if (remark && element.contains(remark)) continue;
      for (const { 0: letter, index } of text.data.matchAll(/[^\p{C}\p{M}\p{Z}¶]/gu)) {
        const range = new Range();
        range.setStart(text, index);
        range.setEnd(text, index + letter.length);
        const { x, y, width, height } = range.getBoundingClientRect();
        letters.push({ letter, x: x + width / 2, y: y + height / 2 });
      }
    }
    letters.sort((a, b) => (Math.abs(a.y - b.y) > 10 ? a.y - b.y : a.x - b.x));
    return letters.map((it) => it.letter).join("");
  });
}

// The first edit is of the thread's title, and each of the others is of a reply.
async function checkThread(tab, author, edits) {
  const wordingOf = (text, i) => (i === 0 ? { title: text, body: "Help" } : { body: text });
  const [before, after] = [0, 1].map((side) => edits.map((edit, i) => wordingOf(edit[side], i)));
  const thread_id = await author("posting/start_thread", before[0]);
  const readAll = (selector, count) => waitFor(selector, async () => {
    const found = await tab.run(read, selector);
    return found.length === count && found.every(Boolean) && found;
  });
  const readThread = async () => {
    await tab.visit(`/threads/${thread_id}`);
    const [title, ...bodies] = await readAll("h1, .post-body", edits.length + 1);
    return bodies.with(0, title + bodies[0]);
  };
  const compare = (place, drawn, due) => drawn.forEach((text, i) =>
    assert.equal(text, due[i], `${place} reads ${text} for ${due[i]}, after ${escape(edits[i].join(" => "))}`));

  for (const { body } of before.slice(1)) await author("posting/reply", { thread_id, body });
  await clearRun(thread_id);
  const membersRead = await readThread();
  for (const i of edits.keys()) {
    await report(thread_id, { number: i + 1, revision: 1 });
    await reword(author, thread_id, i + 1, before[i], after[i]);
  }

  const membersNowRead = await readThread();
  await tab.visit(`/patrol/${thread_id}`);
  compare("the run", await readAll(".wording", edits.length), membersNowRead);
  compare("the report", await readAll(".report blockquote", edits.length), membersRead);
  await tab.run(() => document.querySelector("[aria-label='History of post 1']").click());
  compare("History", await readAll("dialog .post:last-child", 1), membersNowRead);
  return tab.run(() => document.querySelectorAll(".wording .changes").length);
}

await withForum(async () => {
  const reg = await newAuthor();

  await withTab(moderator.cookie, async (tab) => {
    const threat = ["Thanks.", "Thanks. \u202eevil uoy erehw wonk I"];
    await checkThread(tab, reg, [threat, threat, ["שם גן 1:x:23 so", "שם גן 1:23 so"], ["\u202e\rI know", "So"]]);
    assert.deepEqual(await tab.run(read, ".wording"), ["Thanks.IknowwhereyouliveHelp", "Thanks.Iknowwhereyoulive", "1:23ןגםשso", "So"]);

    const runTogether = `\u202e\n> I know${"\n".repeat(200)}you`;
    await checkThread(tab, reg, [threat, [runTogether, `${runTogether}!`]]);

    let marked = 0;
    for (let i = 0; i < 15; i++) marked += await checkThread(tab, reg, Array.from({ length: 20 }, newEdit));

    // Most of these are too tangled to mark, but the rest have to put the marks to the test.
    assert(marked > 100, `only ${marked} of 300 edits were marked`);
  });
});
