# Notes

## Open questions
There are none.

## Rules that always hold
Who may see and do what:

- A visitor can join or sign in, and sees nothing else.
- A member reads the forum, starts threads, replies, and edits their own posts.
- A moderator also patrols: they clear, hide and restore posts, say who is a regular, and invite, rename or disable members.
- An admin is a moderator who also gives out roles.
- Every renaming, and every standing that's set by hand, is done from a higher role and is in the Log. So nobody does either to themselves.

The patrol:

1. The team shares one set of marks. What's cleared for one moderator is cleared for them all.
2. A post stays on the patrol until it's cleared or hidden.
3. A regular's post needs one moderator. A post written by a newcomer is first cleared only by two different ones, whatever edits and promotions come between.
4. No moderator's check counts on their own post. Nor can they hide or restore it.
5. Clearing covers only the wording that was on the moderator's screen, and never one whose end hasn't been in their window. Later replies and edits stay unchecked.
6. A check is only ever given by the moderator whose name is on it.
7. The thread with the oldest unchecked post comes first.

The forum:

8. Nobody posts in another's name, or edits another's post.
9. No wording is ever lost or rewritten. An edit adds a new one.
10. Only moderators and its author can read a hidden post, or a post's earlier wordings.
11. Only moderators see, or are sent, whether someone is a newcomer or a regular. Everyone sees the Moderator badge.

## Other rules
- Posts appear at once, without waiting for the patrol.
- Five cleared posts make a regular. One moderator can also make someone a regular early, or keep them a newcomer.
- One moderator can hide a post, even a newcomer's.
- Two accounts are two moderators, since admins are trusted.
- The rules don't bend for a small team. With one moderator, newcomers' posts and that moderator's own stay unchecked, and the patrol screen says why.
- Joining is open to anyone. Each member's account has 300 posts and edits a day, counted from midnight UTC or a restart. Moderators have no limit.
- A thread's title is part of its opening post, so changing it puts that post back on the patrol.
- A title or a search has up to 120 characters, and a post up to 10,000.
- A post with about a hundred quotes or links is drawn as plain text.
- Web addresses aren't made links in text that has Unicode's invisible direction controls, which can make one read as another.
- A moderator's post needs one other moderator, however new they are.
- When a post that needs two checks is edited before it's cleared, the new wording needs two as well, and the queue still counts it as from a newcomer. Other edits, and new posts, go by the author's present standing.
- Neither a change of standing nor an undo changes what a wording needs.
- Editing a cleared post puts it at the back of the queue. Editing an unchecked one keeps its place, and drops any first check. Saving it unchanged does nothing.
- Only a post's latest wording needs checking. Moderators can read the others under History.
- A run has up to 20 posts of one thread. It leaves out the moderator's own, and those that they've checked.
- An open run doesn't take in new replies or edits, or a post that has left the patrol and come back, until its moderator asks or finishes it. It can't be cleared or hidden whole in its first 0.7 seconds.
- A run's Clear and Hide wait until the end of each ticked wording has been in the window. Until then the screen says so, and a press only scrolls toward the first that hasn't, by a windowful at most. No press decides in the 0.7 seconds after that, and a held key acts once. A post's own Hide doesn't wait.
- Hide leaves out a post that has been edited since it was first drawn, and then offers to hide it anyway.
- Everyone sees that a post was hidden, whose it was and why. It can't be edited, and doesn't count toward becoming a regular. What others have quoted from it stays.
- Hiding an opening post takes the thread off other members' lists, and closes it. Its replies can still be read by their links, and still need checking.
- A restored post goes back to its old place in the queue, unless it had been cleared.
- A moderator can undo their own presses, and the log offers that for the team's latest 200. That never undoes a teammate's. If the post has been edited since, it keeps its new place in the queue, and is compared with the last wording that's still cleared.
- The Log has every renaming and every standing that has been set, however old: who did it, to whom, to what and when, and a renaming's old name. Those entries have no Undo, and saving either unchanged logs nothing.
- Inviting someone again under another name is a renaming. So an invited admin gets the new link, and keeps their name.
- A check still counts after its moderator has left the team.
- Members aren't shown what has been checked, or how many presses the team has made.
- "Start patrolling" and "Next thread" pass over threads with nothing for you, and leave one that a teammate is reading until there's no other. The queue's order doesn't change.
- The charts show the backlog at the end of each hour, so a post that came and was cleared within one hour isn't on them.
- Names don't join the queue. A moderator can rename anyone of a lower role, disabled or not. Members then see only the new name, though what others have quoted stays.
- A name has up to 100 characters and isn't blank. Two people may have the same one.
- Posts can't be deleted.
