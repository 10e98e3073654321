# Lantern

Lantern is a forum whose moderators share one set of unread marks, so that every post gets looked at and little gets read twice.

Members post, quote, edit and report posts, and what they write appears at once. Moderators also get a patrol screen, which queues the threads that have unchecked or reported posts, and charts how far behind the team is. A moderator opens a *run* of a thread's posts, and clears or hides it with one press. A regular's post needs one moderator, and a newcomer's needs two. NOTES.md has the detailed rules.

## Trying it
You need Stet, and Node 22.15 or later. Run this in the project's folder. It starts a server with an empty folder of data, which prints its mail instead of sending it.

    DATA=$(mktemp -d) ADMIN_EMAIL=admin@example.com ADMIN_PASSWORD=slugs-eat-lettuce stet run

When it prints "ready 8080", open http://127.0.0.1:8080. You can use that password for all three people below.

1. **Ann joins and posts.** Press Create an account, enter ann@example.com, the name Ann and a password, and press Join. Enter the code that the server prints, and press Join again. Press New thread, write a title and a post, and press Start thread. Then sign out.
2. **The admin invites a second moderator.** Sign in as admin@example.com. Under People, invite Pat at pat@example.com, with the role of moderator.
3. **The admin gives the first check.** Open Patrol, press Start patrolling, and then press Clear 1 post. The page says "Checked 1 post. A second moderator has to see it." Sign out.
4. **Pat gives the second.** Open the link that the server printed for Pat, set a password, and sign in as pat@example.com. Open Patrol, and press Start patrolling. The run says "Admin has checked this. Your check clears it." Press Clear 1 post, and the patrol says "Every post has been looked at."

Stop the server with Ctrl+C. If you leave out `DATA=$(mktemp -d)`, it keeps the forum in data/ from one start to the next.

## What's proved
A *wording* is one version of a post. The proofs trust Stet's store, accounts and page runtime, and say nothing of a call that panics.

**No change to the saved data can break these rules,** even one that's added later. They don't cover what an earlier release saved.

- A new or edited post starts with no checks. It needs two if its author is a newcomer, or if it replaces a wording that still needed two, and otherwise one. What a wording needs never changes.
- Only moderators give checks, and each gives or takes back only their own. Every check is logged as a Clear of that very wording.
- A post's wait for checks begins again only if it's edited after being cleared.
- Only a moderator hides or restores a post, and never their own. A hidden post takes no edits, and a hidden thread takes no replies.
- Nobody posts or reports in another's name, or edits another's post. No post, wording or report is ever lost or rewritten.
- A report is only dismissed by a moderator other than the post's author, in a logged Clear of the report and the post's current wording. Only undoing that Clear reopens it.
- A member whose count for the day has reached 300 posts and edits, or 20 reports, can add no more of those.
- Only someone of a higher role renames a person or sets their standing, and that's logged. An entry in the Log never changes, except to mark a press undone. Nor do the charts' saved figures for past hours.

**These are proved of what the program does:**

- A cleared post has a check from someone other than its author, and one that needs two has them from two different moderators. This relies on a post never holding its author's check or the same check twice, which is checked as the program runs.
- Clear, Hide, Restore, Undo and reporting are accepted just when the rules allow. Clear covers only the wordings and reports that it names, so a later edit stays unchecked. A report never hides a post or changes its checks.
- The server's queue has just the threads with an unchecked or reported post that isn't hidden, and the longest wait is first. A run has the posts that wait for that moderator. If there are over 20, it takes 20, and the reported ones first.
- The server counts each person's sent, dismissed and upheld reports exactly, leaving out those of the reader's own posts.
- Only its author and the moderators can read a hidden post or an earlier wording. A post is sent to a member in the same way whatever checks it has had, and whoever else has reported it.
- The page's Clear names only the wordings that it has noted as ticked and seen to the end. It doesn't insist on hiding an edited post until the moderator has agreed.

## What's only tested
- Everything that the screens draw is only tested. That includes whether a Clear names what's really on the screen, whether an unticked post stays out of it, and whether each post's end was in the window.
- The privacy proofs cover one post at a time, so tests check that no whole reply gives away a hidden post, a check, a standing or a report.
- The queue's counts, the charts, the figures under People, and that fair posts and edits are accepted, are compared with a plain model over generated histories.
- Scripts in Chromium try awkward text, and the largest runs, which usually open in one to four seconds.
- Tests also cover joining and roles, the daily counts starting again at midnight, races, crashes and the upgrade of old posts.

## Known limits
**A check can mean less than it seems.**

- The page only knows that a post's end was drawn in the window, for one frame. A moderator can jump past the middle of a tall post, and a toast can cover a post that counts as seen. On a phone, its Undo can also cover Next thread.
- At 400% zoom, paging down with C can skip lines, or there's no room for the posts at all.
- The server takes the page's word for what was seen, so a moderator's own script can clear posts and dismiss reports unseen.
- Undoing a check doesn't make a later edit need more. So a newcomer who was promoted in between can have their words cleared by one moderator.
- Abuse that's edited in and then out again is drawn as "No changes", and is only under History.
- A run can go on offering to dismiss a report that a teammate has dismissed.
- Disabling, enabling and changes of role aren't in the Log.

**Members can still do harm.**

- The daily limits are for each account, and a restart resets them. One mailbox can make many accounts, which can fill the server for good, since posts can't be deleted.
- A name with line breaks can put words in the mouth of whoever quotes its owner. A name or a title of U+2800 looks blank.
- Text that changes direction at every letter is slow to draw. Twenty such posts take about three seconds, or up to nine with 200 reports. Quote takes about three seconds on an emoji with thousands of skin tones.

**Some things are drawn or handled wrongly.**

- A link takes in some punctuation after it, such as a curly quote or a dash, and so leads to the wrong address. An address with no path that touches one isn't a link at all.
- Right-to-left names can swap or reverse who started a thread and who replied, in the forum's list.
- History doesn't mark the edit at the top of each page after the first. In Hindi, an edit of a hundred words can count as too large to mark.
- A half-written edit vanishes if its author looks at another page of the thread.
- The keys C, H and N can stop working after a click on Reported only or on the open thread's row, or after a reason for hiding is chosen.
- Long names and titles can push controls out of view.

## Working on it
AGENTS.md has a map of the code. Run `stet prove --thorough` and `stet test --thorough --scripts` before a change lands.

The page uses Stet's look, data_table, diff_view, dialog, menus, shortcuts, tabs, toasts and tooltips. The forum's threads and the patrol's queue are lists and not data tables, since each has one right order. Stet has no part for charts, so site/src/bar_chart.stet draws them.

## Putting it online
Stet's pages are experimental, and `stet doc KNOWN.pages` lists their known bugs.

For a hosting service, run `stet release --verify --target x86_64-linux-gnu` and then `stet deploy docker`, which adds a Dockerfile and out/backup. Ship everything in out/, and give it these settings. `stet doc DEPLOY BACKUPS` has the rest.
- HOST=0.0.0.0 serves other machines, and PORT is 8080 by default. HOSTS lists the names that people call it by, separated by commas, such as notes.example.com or a router's nas.lan or nas.fritz.box. The server refuses any other, apart from an address or a local name such as localhost.
- STET_BEHIND_PROXY=https says that a proxy in front of it handles TLS. With no proxy, as on a local network, set it to `none`. Passwords and cookies then travel unencrypted.
- DATA is the folder that it saves in, which has to be on a disk that lasts. After the first start, set DATA_THERE=1, so that it won't start empty if that disk is missing. Back it up with `out/backup --from FOLDER --to NEW_FOLDER`, and never with cp.
- ADMIN_EMAIL and ADMIN_PASSWORD add an admin. Use an address that's yours, since its mail can reset the password. If no admin can sign in, a new address adds another.
- SMTP is the mail relay's HOST:PORT, and SMTP_LOGIN is user:password@HOST if it needs a login. MAIL_FROM is the sender's address, and SITE_URL is where a mail's links lead.

This release opens the data of every earlier one. Take a backup before you upgrade, since going back may need it.
