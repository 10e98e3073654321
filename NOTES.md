# Notes

## Open questions
None.

## Rules that always hold
Who may see and do what:

1. A visitor can join or sign in, and sees nothing else. A member reads the forum, starts threads, replies, edits their own posts and reports others'.
2. A moderator also clears, hides and restores posts, dismisses reports, says who is a regular, and invites, renames or disables members. An admin also gives out roles, and can demote or disable any other admin.
3. Every renaming, and every standing that's set by hand, is done from a higher role and is in the Log.
4. Nobody posts in another's name, or edits another's post. No wording is ever lost or rewritten, since an edit adds a new one.
5. Only moderators and its author can read a hidden post, or a post's earlier wordings.
6. Members are never sent who is a newcomer or a regular, what has been checked, or how many presses the team has made. Everyone sees the Moderator badge.
7. A post's author never learns from the app who reported it, why or with what note, though a moderator may see that their own is reported. A member learns nothing of any report, except that they sent their own.

The patrol:

8. The team shares one set of marks. A post stays on the patrol until it's hidden, or is cleared and has no open report.
9. A wording needs two different moderators if its author is a newcomer, or if it replaces one that still needed two. Any other needs one, and what a wording needs never changes. So a newcomer's post is first cleared only by two, whatever edits, promotions, reports and dismissals come between.
10. A check is only ever given by the moderator whose name is on it. Nobody checks, hides or restores their own post.
11. Clearing covers only the wording that was on the moderator's screen, and never one whose end hasn't been in their window. Later replies and edits stay unchecked.
12. A run's press never clears or hides an unticked post, or dismisses its reports. It stays unticked through Back, Forward, a reload and an edit, for that account and tab, if the browser lets the page store that. Opening a run afresh ticks every post, even from its own row in the queue, and Back finds the earlier ticks.
13. The thread whose post has waited longest comes first, unless the moderator has chosen Reported only.
14. A report is open until a moderator other than the author dismisses it, with that report and the post's current wording on their screen. It never hides a post, or changes its checks or anyone's standing.
15. A report counts as dismissed or upheld only while it is, and never as both. Nobody is warned, limited or disabled because of those figures.

What's drawn:

16. A run and History show the words that members read, in the same order, title included.
17. Nothing that a member writes may freeze a run or a thread, and no letter is left out to that end.
18. A link leads to the site that it names.

README.md's known limits say where the program falls short of these.

## Other rules
People and posts:

- Five cleared posts that aren't hidden make a regular. One moderator can also make someone a regular early, or keep them a newcomer.
- Two accounts are two moderators, and a check still counts after its moderator has left the team. With one moderator, newcomers' posts and that moderator's own stay unchecked, and the patrol screen says why.
- The daily limits count from midnight UTC, and moderators have none. A refused or repeated report uses none of the 20.
- A name has up to 100 characters, a title or a search 120, a post 10,000, and a report's note 500. A blank name or title is refused, even one of zero-width spaces. Two people may have the same name.
- Names don't join the queue. After a renaming, members see only the new name, except in what others have quoted. Inviting someone again under another name is a renaming, so an invited admin keeps theirs.
- A thread's title is part of its opening post. Only a post's latest wording needs checking, and saving it unchanged does nothing.
- Everyone sees that a post was hidden, whose it was and why, and what others have quoted from it stays. Hiding an opening post takes the thread off other members' lists. Its replies can still be read by their links, and still need checking.

The queue:

- An unchecked post has waited since it was written, or since it was edited after being cleared. A reported one has waited since its oldest open report, unless it has been unchecked for longer. Restoring a post or undoing a press doesn't start a new wait.
- A post counts once in the queue and the charts, even if it's only reported, and as from a newcomer if its wording needs or needed two checks. The charts show the backlog at the end of each hour.
- Reported only lists just the threads with reported posts, by their oldest open report, until a reload.
- "Start patrolling", "Next thread" and the end of a run follow that list. They pass over threads with nothing for you, and leave one that a teammate is reading until there's no other.

A run:

- A run is in the thread's order, and takes the earliest posts that fit. It leaves out the moderator's own, and those that they've checked unless they're reported.
- An open run doesn't take in new replies, edits or reports, or a post that has left the patrol and come back, until its moderator asks or finishes it.
- Its Clear and Hide wait until the end of each ticked post, after its reports, has been in the window with no dialog open. Until then a press only scrolls, by a windowful at most. What was seen is forgotten when the run is left or reloaded.
- No press decides in the 0.7 seconds after a run is drawn or a press has scrolled it, and a held key acts once. A post's own Hide never waits.
- One moderator can hide any post. Hide leaves out one that has been edited since it was first drawn, and then offers to hide it anyway. The reason for hiding is kept until a reload.
- A saved press brings no warning on leaving the page. Any call that saves and is still unanswered does, even the one that tells teammates which thread is open.

Reports:

- A report has one of the five reasons for hiding, and names the wording that was on the screen when its form was opened. A hidden post can't be reported.
- Each person can report a wording once, and then sees "You reported this" on it. A repeat is accepted and changes nothing, even after a dismissal or when the day's reports are used up.
- A report outlasts an edit, and its reporter being disabled. It stops waiting while its post is hidden.
- Under a post, a run draws its ten oldest open reports: who, when, the reason, the note, and the wording reported if that has been replaced. The last two are plain text.
- Clear dismisses those reports for the whole team, and the screen says so first, unless the post has since been edited or hidden. One moderator is enough, even for their own report or a newcomer's post.
- Under People, Reports reads like "5 sent, 3 dismissed, 1 upheld", where upheld means that the report isn't dismissed and its post is hidden now. The screen says that it leaves out reports of the reader's own posts, so two moderators can see different figures.
- That column sorts by the number dismissed, and then by the number sent. Empty cells come last, and the search doesn't read it.

The Log:

- The Log has the team's latest 200 presses, and offers Undo for the reader's own Clears and Hides, as a press's toast does. It shows how many reports a Clear dismissed, and calls one that gave no check "Dismissed".
- Undo takes back only the checks that this press gave, and reopens only the reports that it dismissed. A post that has been edited since is compared with its last wording that's still cleared.
- The Log also has every renaming and standing, however old: who set it, for whom, to what and when, and the old name. Those have no Undo, and saving either unchanged logs nothing.

Members' text:

- An address is a link only if its site's name has nothing but ASCII letters, digits, hyphens and full stops, with or without a port, and its text has none of Unicode's direction controls. A post with about a hundred quotes or links is drawn as plain text.
- A wording or a note of over 200 lines is drawn with its lines run together, and says so. Text can wrap after 500 characters with no space, or 2,000 in Thai. Neither changes what's saved.
- An edit's changes are marked unless either wording has over 200 lines with its title, or has such unbroken text, or over 250 words were added or removed. A punctuation mark, a line break, an emoji or a Chinese character counts as a word.
- Nor are they marked if that could change how the edit reads, as with a direction control, an added invisible character, or a number that's split in a right-to-left line. An unmarked edit is drawn whole, with the first reason that applies.
