# Lantern

A forum whose moderators share one set of unread marks, so that every post gets looked at and little gets read twice.

Members start threads, reply, quote, edit and report posts. Moderators also get a patrol screen, which queues the threads by their oldest unchecked or reported post, or just those that are reported, and charts how far behind the team is. They clear or hide a run of posts with one press, and Clear dismisses the reports that are drawn in it. They see an edit as a marked-up change, see which thread a teammate is reading, and can undo a slip. Under People they see how each person's reports have turned out, and set standings and change names, which the Log records. NOTES.md has the rules.

## Starting it

    ADMIN_EMAIL=you@example.com ADMIN_PASSWORD=… stet run --watch

Open http://127.0.0.1:8081 and sign in with those. Then invite a second moderator under People, since a newcomer's post needs two. Anyone can join as a member, with a code that's mailed to them, and `stet run` prints the mail. It needs Node 22.15 or later.

Any admin can demote or disable any other.

## What counts as seen
A run's Clear and Hide wait until the end of each ticked post has been in the window, and until then a press scrolls. A post's end comes after its reports. An end counts once its last line has been drawn clear of the page's bars, with no dialog open and the tab showing. There are limits to what the page can tell:

- It can't tell that anyone read the post. One frame is enough, so a fast scroll counts.
- It only follows ends. A moderator who jumps to the end of a tall post can miss its middle, though paging down with C skips nothing, except in a tiny window. A marked edit ends after any struck-out words.
- It doesn't know what a toast, a menu or another window covers, or what a pinch zoom cuts off. With a screen reader, a post counts only if it's scrolled into the window.
- It forgets what was seen when the run is left or reloaded.
- The server takes the page's word, so a moderator's own script, or a tab that still has the last release, can clear unseen posts. A script can dismiss unseen reports too.

## How a post is drawn
None of this changes the text that's saved.

- **Long unbroken text** gets an invisible place to wrap after every 500 characters that have no space. A Thai letter counts as a quarter, and Chinese, Japanese, Korean and emoji wrap by themselves. A letter keeps its accents unless it has over 30, and a joined letter or emoji can wrap after every ten parts.
- **Over 200 lines** are run together, with a note that says so. That goes for any wording, quoted lines included, and for a report's note. The form for editing still has every line break.
- **A web address is a link** only if its site's name has nothing but ASCII letters, digits, hyphens and full stops, with or without a port. Any other is plain text, all of it. What follows the site's name may be in any script.

## Which edits are marked
In a run and under History, an edit's changes are marked unless more than 250 words were added or removed, where replacing a word does both. A punctuation mark, a line break or an emoji counts as a word, and so does each character of a script such as Chinese. For a larger edit, or if either wording has over 200 lines or long unbroken text, the whole new wording is drawn, with a note that its changes aren't marked.

So it is wherever marks could read differently from the thread. That's if the edit adds an invisible character, other than the joiners that emoji and some scripts are written with, or if the new wording has one of Unicode's direction controls. It's also if a line has right-to-left letters, and what's struck out has a tab or may be inside a number.

## What's proved
The proofs take Stet's store, its accounts and its page runtime on trust, and say nothing of a call that panics. A *wording* is one version of a post, and a *press* is one Clear, Hide or Restore.

**Every change to the saved data keeps these rules,** even one that's added later (src/state.stet). They limit what a change may do. They don't say that a fair one is accepted, or cover what an earlier release saved.

- A new or edited post starts with no checks. It takes its author's standing, which goes by their role, by what a moderator has set, or by whether they have five cleared posts that aren't hidden.
- A newcomer's wording needs two checks, and any other needs one. But a post that needs two goes on needing two until it has them, through any edits and promotions.
- What a wording needs never changes. So undoing a check after the post was edited doesn't make the new wording need more.
- Only moderators give checks, and each gives or takes back only their own. Each check is logged as a Clear of that very wording.
- A post's wait for checks begins when it's written, and begins again only if it's edited after being cleared.
- An earlier wording counts as cleared only if it was cleared, and stays so unless a check of it is undone.
- Only a moderator hides or restores a post, and never their own. A hidden post takes no edits, and a hidden thread no replies.
- Only someone of a higher role renames a person or sets their standing. That's logged for good, with who did it, to whom, their name until then, what was set and when.
- Nobody posts in another's name or edits another's post, and no post or wording is ever lost or rewritten.
- A member whose count has reached 300 posts and edits can add no more, and the same goes for 20 reports. That the counts start again at midnight UTC is only tested, and a restart forgets them.
- A report has its sender's name and the time that it was sent, and is about another's post that wasn't hidden then. It's never lost or rewritten.
- A report is only dismissed by a moderator other than the post's author, and not while the post is hidden. That takes a logged Clear of both the report and the post's current wording. Only undoing that Clear reopens it.
- A post counts as reported just while it has an open report, and since the oldest of those.
- Only moderators add to the Log. An entry never changes, except that its moderator can mark a press undone.
- The charts' saved figures change only for the present hour.

**Reporting a post** (src/reporting.stet):

- A report is accepted whenever the rules allow it and refused otherwise, whatever checks and other people's reports the post has. A repeat changes nothing.
- It's saved as it was sent. It changes nothing about any post but how long that has been reported, and no standing that was set by hand.

**A moderator's presses, and Undo** (src/press_specs.stet):

- Clear gives the moderator's check to each post that waits for it, if the press names that post's current wording.
- Clear dismisses just the open reports that it names, unless their post is hidden or has been edited since. Dismissing gives no check.
- Hide hides each post whose current wording it names. If the moderator insists, it also hides those that have been edited since.
- Restore brings back one post, if that's still hidden by the press that the moderator saw.
- Each press logs just the wordings that it covered, and the reports that it dismissed.
- Undoing a Clear takes back its checks and reopens its reports. Undoing a Hide brings back the posts that it still hides. A Restore can't be undone.
- None of these changes anything else about any post. Each is accepted whenever the rules allow it, and refused otherwise.
- A cleared post has a check from someone other than its author, and one that needs two has them from two different moderators (src/post.stet). This relies on a post never holding its author's check or the same check twice, which is checked as it runs.

**What moderators are sent** (src/patrol.stet and src/access.stet). That the screens draw it correctly is only tested.

- The queue has just the threads with an unchecked or reported post that isn't hidden, with the longest wait first. No open report of such a post has waited longer than the queue says its thread has.
- A run has just the posts that wait for that moderator's check, and other people's reported posts that aren't hidden. It takes up to 20, choosing the reported ones first, and lists them in the thread's order with their current wordings.
- Each report in a run is an open report of the post that it's under, with its own time, reason and note. None is about the moderator's own post. That the run has all of a post's ten oldest is only tested.
- Each person's reports are counted exactly, leaving out those of the reader's own posts. A report counts as dismissed just while it is, and as upheld just while its post is hidden and it isn't dismissed, so never as both. Members are refused the figures. That People gives each person their own figures is only tested.

**What members are sent of a post** (src/access.stet, src/privacy.stet and src/threads.stet). These proofs cover one post or title at a time. That no whole reply gives these things away is only tested, and so is that nothing leaks from the Log or from a standing that's set by hand.

- Only its author and the moderators can read a hidden post or an earlier wording. For anyone else, those words make no difference to any post or title.
- A member is sent the same post whatever checks it has had, wherever it is in the queue, whichever press hid it, and whether it was written as a newcomer or as a regular.
- It's also the same whoever else has reported it, and whether or not the reader's own report has been dismissed.
- A post's history comes at most ten wordings at a time.

**The page** (site/src/app.stet and site/src/queue_filter.stet):

- Only a run's screen sends Clear. It names only ticked wordings whose ends the page has noted as seen, and only the reports that the page holds under them. That those are the ones on the screen, and that their ends really were in the window, is only tested.
- The page doesn't insist on hiding an edited post until the moderator has said yes in a dialog. That it asks each time, and about the right posts, is only tested.
- The Reported only filter keeps just the threads that the server says are reported. That the screens use it, and list the oldest report first, is only tested.

## What's checked as it runs
- A post can't hold its author's check, the same check twice, or more than it needs.
- Each post is reported since its oldest open report. This is also checked of the rows that a new release starts with.
- Only a moderator sets someone else's name.
- A name or a standing is only removed along with its account.

## What's only tested
- That Clear covers all and only the posts that are drawn and ticked, and the reports under them, over generated sittings in src/run_screen.tests. The rest of the page has example scenes, including which posts its Hide names.
- That an unticked post stays out of a press, over generated mixes of links, Back, Forward, reloads and edits (src/unticking.tests). The ticks are kept in the tab's storage, so a browser that refuses the page any can't keep them.
- That Clear and Hide scroll until every ticked end has been in the window, and that a held key or a double click doesn't then decide (src/scrolling.tests, which needs Chromium).
- That a post which drops out of an open run stays out until the moderator asks, and that what the run says of its checks is up to date (src/teamwork.tests).
- That a report names the wording that was there when its form was opened (src/reporting.tests), and what the patrol's screens show of reports, including that Start patrolling and Next thread follow Reported only (src/reported_run.tests).
- That a saved press brings no warning on a reload (src/leaving.tests).
- That a member's text can't cover other text, make a link that reads as another, or swamp the page.
- That a wording of many lines is run together wherever it's drawn (src/many_lines.tests, which needs Chromium).
- That a run, a reported wording and History draw letters in the same order as the thread, over 300 generated edits (test/reading_order.mjs).
- Which edits are marked (site/src/member_text/edit_size.tests), and that a run of twenty of the longest opens within about two seconds (test/rewritten_posts.mjs). The worst that was tried took three, with every line break moved in posts made of two words.
- That the largest run opens, with 200 reports of the longest replaced wordings (test/many_reports.mjs). That took about a second, and two for one made of emoji. A long one is only laid out when it comes near the window.
- That twenty posts of long unbroken text open in about a second, and with 200 such reported wordings in about three (test/unbroken_text.mjs). The worst that was tried changes direction at every letter, and took three seconds, or six to nine with the reports.
- How the Reports column reads, sorts, follows changes and fits on a phone, and that its figures cost nobody their standing or their daily reports (src/report_figures.tests). People counts every report each time it's read, which took about 35 ms for 20,000 (test/report_figures.mjs, with REPORTS=20000).
- That only admins give out roles.
- That a fair renaming or standing is accepted, that an unchanged one logs nothing, and that the Log screen shows each entry.
- The queue's counts, titles and times of reports, who is named as a reporter and which wording, what an edit is compared with, the charts, the figures that People is sent, and that fair queries, posts and edits aren't refused. src/model.tests compares these with a plain model, over generated histories of posts, edits, reports, stale presses, undos, standings and roles.
- That no reply gives away a hidden thread or reply, an earlier wording or name, an email address, a check, who is a regular, another's report or a dismissal, or tells a moderator who reported their post or why, and that members are kept off the patrol screens (src/access.tests). Timing isn't compared.
- Races, crashes, who is reading what, and the upgrade of posts that the first release saved.

REVIEWS.md has cases that these tests miss, such as small edits that aren't marked, and lines that C skips at 400% zoom.

The daily limits are for each account, so someone with many email addresses can still fill the server or the patrol.

Run `stet prove --thorough` and `stet test --thorough --scripts` before a change lands.

## Reading the code
Begin with src/post.stet, which says when a post is cleared, and src/deciding.stet, which is a moderator's press. src/reporting.stet takes a report. src/state.stet has the saved data and its rules, and src/access.stet says who may see and do what. The page starts in site/src/app.stet, and site/src/member_text/drawing.stet draws what members write. After changing a saved type, run `stet accept`.

The page uses Stet's look, data_table, diff_view, dialog, menus, shortcuts, tabs, toasts and tooltips. The forum's threads and the patrol's queue are lists and not data tables, since each has one right order and nothing to sort by. Stet has no part for charts, so site/src/bar_chart.stet draws them.

## Putting it online
Stet's pages are experimental, and `stet doc KNOWN.pages` lists their known bugs.

For a hosting service, run `stet release --verify --target x86_64-linux-gnu` and then `stet deploy docker`, which adds a Dockerfile and out/backup. Ship everything in out/, and give it these settings. `stet doc DEPLOY BACKUPS` has the rest.
- HOST=0.0.0.0 serves other machines, and PORT is 8080 by default. HOSTS lists the names that people call it by, separated by commas, such as notes.example.com or a router's nas.lan or nas.fritz.box. The server refuses any other, apart from an address or a local name such as localhost.
- STET_BEHIND_PROXY=https says that a proxy in front of it handles TLS. With no proxy, as on a local network, set it to `none`. Passwords and cookies then travel unencrypted.
- DATA is the folder that it saves in, which has to be on a disk that lasts. After the first start, set DATA_THERE=1, so that it won't start empty if that disk is missing. Back it up with `out/backup --from FOLDER --to NEW_FOLDER`, and never with cp.
- ADMIN_EMAIL and ADMIN_PASSWORD add an admin. Use an address that's yours, since its mail can reset the password. If no admin can sign in, a new address adds another.
- SMTP is the mail relay's HOST:PORT, and SMTP_LOGIN is user:password@HOST if it needs a login. MAIL_FROM is the sender's address, and SITE_URL is where a mail's links lead.

This release opens the earlier ones' data, and each wording that they saved needs the checks that it did, and has no reports. Going back to one of them needs a backup from before this.
