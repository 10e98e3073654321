# Notes

## Open questions
The brief doesn't settle these. Each says what the app does for now.

- **When does a newcomer become a regular?** Once five of their posts have been cleared. A moderator can also make someone a regular early, or keep them a newcomer.
- **What happens to waiting posts when their author's standing changes?** Nothing. A wording needs the checks that it needed when it was written. Otherwise one moderator could promote a newcomer, and then clear their post alone.
- **Does hiding a newcomer's post take two moderators as well?** No, one is enough, since spam shouldn't stay up until a second comes along.
- **Do posts wait for the patrol before they appear?** No. They appear at once, as in any forum.
- **What if the team is too small?** The rules don't bend. With one moderator, newcomers' posts and that moderator's own stay unchecked, and the patrol screen says why.

## Rules that always hold
Who may see and do what:

- A visitor can join or sign in, and sees nothing else.
- A member reads the forum, starts threads, replies, and edits their own posts.
- A moderator also patrols: they clear, hide and restore posts, say who is a regular, and invite or disable members.
- An admin is a moderator who also gives out roles.

The patrol:

1. The team shares one set of marks. What's cleared for one moderator is cleared for them all.
2. A post stays on the patrol until it's cleared or hidden.
3. A regular's post needs one moderator. A newcomer's needs two different ones.
4. No moderator's check counts on their own post. Nor can they hide or restore it.
5. Clearing covers only the wording that was on the moderator's screen. Later replies and edits stay unchecked.
6. A check is only ever given by the moderator whose name is on it.
7. The thread with the oldest unchecked post comes first.

The forum:

8. Nobody posts in another's name, or edits another's post.
9. No wording is ever lost or rewritten. An edit adds a new one.
10. Only moderators and its author can read a hidden post, or a post's earlier wordings.

## Other rules
