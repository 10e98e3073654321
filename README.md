# Lantern

A forum whose moderators share one set of unread marks, so that every post gets looked at and little gets read twice.

Members start threads, reply, quote and edit. Moderators also get a patrol screen, which queues the threads by their oldest unchecked post and charts how far behind the team is. They clear or hide a run of posts with one press, see an edit as a marked-up change, see which thread a teammate is reading, and can undo a slip. NOTES.md has the rules.

## Starting it

    ADMIN_EMAIL=you@example.com ADMIN_PASSWORD=… stet run --watch

Open http://127.0.0.1:8081 and sign in with those. Then invite a second moderator under People, since a newcomer's post needs two. Anyone can join as a member, with a code that's mailed to them, and `stet run` prints the mail. It needs Node 22.15 or later.

Any admin can demote or disable any other.

## What's proved
`stet prove` shows these for every mutation, including any that's added later. It takes Stet's store on trust.

- A new or edited post starts with no checks.
- Only moderators give checks, and each gives or takes back only their own.
- Only a moderator hides or restores a post, and never their own.
- Only a moderator sets someone's standing by hand.
- Nobody posts in another's name or edits another's post, and no post or wording is ever lost or rewritten.
- An entry in the log never changes, except that its moderator can mark it undone.

It shows these of the functions that decide:

- A Clear that succeeds gives the moderator's check to each waiting post that it names by its current wording, and changes no other post.
- A cleared post has a check from someone other than its author, and a newcomer's has two from different people. No post needs more. This rests on a rule that's checked whenever a post is made or changed: it can't hold its author's check, or the same check twice.
- Editing an unchecked post doesn't restart its wait.
- There's one way to read a post's words, and it gives hidden or earlier ones only to their author and the moderators.

## What's only tested
- That the page names just the wordings that it has drawn, and everything else about the page.
- Who counts as a newcomer.
- The queue's order and counts, which are compared with a plain model in src/model.tests.
- Which posts Hide and Undo cover, that a fair press isn't refused, the charts, and who is reading what.
- That no reply gives away a hidden post or an email address, and that members are kept off the patrol screens.

Nothing limits how fast a member can post. A moderator can disable their account.

Run `stet prove --thorough` and `stet test --thorough --scripts` before a change lands.

## Reading the code
Begin with src/post.stet, which says when a post is cleared, and src/deciding.stet, which is a moderator's press. src/state.stet has the saved data and its rules, and src/access.stet says who may see and do what. The page starts in site/src/app.stet. After changing a saved type, run `stet accept`.

The page uses Stet's look, data_table, diff_view, dialog, menus, shortcuts, tabs, toasts and tooltips. The forum's threads and the patrol's queue are lists and not data tables, since each has one right order and nothing to sort by. Stet has no part for charts, so site/src/bar_chart.stet draws them.

## Putting it online
Stet's pages are experimental, and `stet doc KNOWN.pages` lists their known bugs.

For a hosting service, run `stet release --verify --target x86_64-linux-gnu` and then `stet deploy docker`, which adds a Dockerfile and out/backup. Ship everything in out/, and give it these settings. `stet doc DEPLOY BACKUPS` has the rest.
- HOST=0.0.0.0 serves other machines, and PORT is 8080 by default. HOSTS lists the names that people call it by, separated by commas, such as notes.example.com or a router's nas.lan or nas.fritz.box. The server refuses any other, apart from an address or a local name such as localhost.
- STET_BEHIND_PROXY=https says that a proxy in front of it handles TLS. With no proxy, as on a local network, set it to `none`. Passwords and cookies then travel unencrypted.
- DATA is the folder that it saves in, which has to be on a disk that lasts. After the first start, set DATA_THERE=1, so that it won't start empty if that disk is missing. Back it up with `out/backup --from FOLDER --to NEW_FOLDER`, and never with cp.
- ADMIN_EMAIL and ADMIN_PASSWORD add an admin. Use an address that's yours, since its mail can reset the password. If no admin can sign in, a new address adds another.
- SMTP is the mail relay's HOST:PORT, and SMTP_LOGIN is user:password@HOST if it needs a login. MAIL_FROM is the sender's address, and SITE_URL is where a mail's links lead.
