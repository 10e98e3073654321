# Notes

## Open questions
None.

## Rules that always hold
Who may see and do what:

- A visitor can join or sign in, and sees nothing else.
- A member reads the forum, starts threads, replies, edits their own posts and reports others'.
- A moderator also patrols: they clear, hide and restore posts, dismiss reports, say who is a regular, and invite, rename or disable members.
- An admin is a moderator who also gives out roles.
- Every renaming, and every standing that's set by hand, is done from a higher role and is in the Log. So nobody does either to themselves.

The patrol:

1. The team shares one set of marks. What's cleared for one moderator is cleared for them all.
2. A post stays on the patrol until it's hidden, or is cleared and has no open report.
3. A regular's post needs one moderator. A post written by a newcomer is first cleared only by two different ones, whatever edits and promotions come between.
4. No moderator's check counts on their own post. Nor can they hide or restore it.
5. Clearing covers only the wording that was on the moderator's screen, and never one whose end hasn't been in their window. Later replies and edits stay unchecked. A post that the moderator has unticked is never cleared or hidden with its run, nor are its reports dismissed, because they looked elsewhere and came back.
6. A check is only ever given by the moderator whose name is on it.
7. The thread whose post has waited longest comes first, unless the moderator has chosen Reported only.

The forum:

8. Nobody posts in another's name, or edits another's post.
9. No wording is ever lost or rewritten. An edit adds a new one.
10. Only moderators and its author can read a hidden post, or a post's earlier wordings.
11. Only moderators see, or are sent, whether someone is a newcomer or a regular. Everyone sees the Moderator badge.

Reports:

12. A report keeps its post on the patrol, unless that's hidden, until a moderator other than the author dismisses it with that report and the post's current wording on their screen.
13. Reporting and dismissing never let a wording be cleared with fewer checks than it needs. A report never hides a post, or changes its checks or anyone's standing.
14. A post's author never learns from the app who reported it, and no member learns of another's report.
15. A report counts as dismissed or upheld only while it is, and never as both.
16. Showing how people's reports have turned out changes no post, report, standing or daily limit. Nobody is warned, limited or disabled because of those figures.

What's drawn:

17. A run and History show the words that members read, in the same order, title included.
18. Nothing that a member writes can freeze a run or a thread, and no letter is left out to that end.
19. A link leads to the site that it names.

## Other rules
- Posts appear at once, without waiting for the patrol.
- Five cleared posts make a regular. One moderator can also make someone a regular early, or keep them a newcomer.
- One moderator can hide a post, even a newcomer's.
- Two accounts are two moderators, since admins are trusted.
- The rules don't bend for a small team. With one moderator, newcomers' posts and that moderator's own stay unchecked, and the patrol screen says why.
- Joining is open to anyone. Each member's account has 300 posts and edits a day, counted from midnight UTC or a restart. Moderators have no limit.
- A thread's title is part of its opening post, so changing it puts that post back on the patrol.
- A title or a search has up to 120 characters, and a post up to 10,000.
- A new thread or an edit is refused if its title would be blank as a name, as one of zero-width spaces is. A thread that already has such a title still opens, but an edit of its opening post has to give it another.
- A post with about a hundred quotes or links is drawn as plain text.
- Web addresses aren't made links in text that has Unicode's invisible direction controls, which can make one read as another.
- A moderator's post needs one other moderator, however new they are.
- When a post that needs two checks is edited before it's cleared, the new wording needs two as well, and the queue still counts it as from a newcomer. Other edits, and new posts, go by the author's present standing.
- Neither a change of standing nor an undo changes what a wording needs.
- Editing a cleared post puts it at the back of the queue, unless it's reported. Editing an unchecked one keeps its place, and drops any first check. Saving it unchanged does nothing.
- Only a post's latest wording needs checking. Moderators can read the others under History.
- A run has up to 20 posts of one thread, drawn in the thread's order. It leaves out the moderator's own, and those that they've checked unless they're reported. If more wait, it takes the reported ones first, and the earliest in the thread of each kind.
- An open run doesn't take in new replies, edits or reports, or a post that has left the patrol and come back, until its moderator asks or finishes it. It can't be cleared or hidden whole in its first 0.7 seconds.
- A run's Clear and Hide wait until the end of each ticked wording has been in the window. Until then the screen says so, and a press only scrolls toward the first that hasn't, by a windowful at most. No press decides in the 0.7 seconds after that, and a held key acts once. A post's own Hide doesn't wait.
- What a moderator has unticked stays unticked after Back, Forward or a reload, even if it has been edited. That's for their account and that tab alone. A run that's opened afresh has every post ticked, even from its own row in the queue beside it, and Back then finds the earlier one's posts still unticked.
- Hide leaves out a post that has been edited since it was first drawn, and then offers to hide it anyway.
- Everyone sees that a post was hidden, whose it was and why. It can't be edited, and doesn't count toward becoming a regular. What others have quoted from it stays.
- Hiding an opening post takes the thread off other members' lists, and closes it. Its replies can still be read by their links, and still need checking.
- A restored post goes back to its old place in the queue, unless it had been cleared and has no open report.
- A moderator can undo their own presses, and the log offers that for the team's latest 200. That never undoes a teammate's. If the post has been edited since, it keeps its new place in the queue, and is compared with the last wording that's still cleared.
- The Log has every renaming and every standing that has been set, however old: who did it, to whom, to what and when, and a renaming's old name. Those entries have no Undo, and saving either unchanged logs nothing.
- Inviting someone again under another name is a renaming. So an invited admin gets the new link, and keeps their name.
- A check still counts after its moderator has left the team.
- Members aren't shown what has been checked, or how many presses the team has made.
- "Start patrolling" and "Next thread" pass over threads with nothing for you, and leave one that a teammate is reading until there's no other. The queue's order doesn't change.
- The charts show the backlog at the end of each hour, so a post that came and was cleared within one hour isn't on them.
- Names don't join the queue. A moderator can rename anyone of a lower role, disabled or not. Members then see only the new name, though what others have quoted stays.
- A name has up to 100 characters and isn't blank. Two people may have the same one.
- Posts can't be deleted.
- A saved press brings no warning on leaving the page, or afterward. Its toast offers Undo, and after a reload the Log does. Leaving while any call that saves is unanswered still warns, and that includes the brief one that tells teammates which thread is open.

Reporting:

- Anyone who is signed in can report another's post that isn't hidden, with one of the five reasons for hiding and an optional note of up to 500 characters.
- A report names the wording that was on the screen when its form was opened, even if that has since been edited.
- Each person can report a wording once. A repeat changes nothing, even after a dismissal, and is accepted even when the day's reports are used up.
- A member has 20 reports a day, counted like posts but apart from them. Repeats and refusals use none, and moderators have no limit.
- A reporter sees "You reported this" on that wording, whether the report is open or dismissed. Members are sent nothing else about any report, and reporting doesn't reveal whether a post was checked.
- A moderator may see that their own post is reported, but never by whom, why or with what note.
- Reports stay when their reporter is disabled, and an edit closes none.

Answering reports:

- A reported post has waited since its oldest open report, or since its unchecked wording's wait began if that's earlier. It counts once in the queue and the charts. Even if it's cleared, it's among the Patrol screen's "Waiting posts", and the queue counts it as from a newcomer if it needed two checks.
- The queue shows how many posts in each thread are reported. Reported only lists just those threads, by their oldest open report. "Start patrolling", "Next thread" and the end of a run follow it. It's off again after a reload.
- Under a post, a run draws its ten oldest open reports: who, when, the reason, the note, and the wording reported if that has been replaced. The last two are plain text. The post's end comes after these, so it has to be seen again if they change.
- Clear also dismisses the reports that were drawn under each ticked post, for the whole team, and the screen says so before the press. It dismisses nothing of a post that has been edited or hidden since it was drawn.
- One moderator can dismiss a report, even their own or one of a newcomer's post. That's never an extra check.
- A hidden post's reports stop waiting, and come back as they were if it's restored or the hiding is undone.
- The Log shows how many reports a Clear dismissed, and calls one that gave no check "Dismissed". Undo reopens just those, with their old times, and takes back only the checks that this press gave.

How reports have turned out:

- Under People, Reports reads like "5 sent, 3 dismissed, 1 upheld", for moderators and disabled people too. It's empty if there's nothing to count.
- Sent counts a person's reports, however old, but not repeats or refusals. Dismissed counts those that a Clear has dismissed, unless that's undone. Upheld counts those that aren't dismissed and whose own post is hidden now, for any reason.
- No figure counts a report of the reader's own post, even once it's dismissed or upheld, since that would break rule 14. So two moderators can see different figures for one person. The screen always says that those are left out.
- The column sorts by the number dismissed, and then by the number sent. Empty cells come last in both directions, and the search doesn't read it.
