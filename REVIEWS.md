# Reviews

Since these were written, bugs 1 to 3 of the first review and 1 and 2 of the second have been fixed. A title of U+200B is now refused, and the owner has settled that two moderators may see different figures.

## 2027-01-08, of ff914ae
I read the server and the page, and tried the built program by its calls and in Chromium at 1280 by 800. I found no lost data, no panic, no way round the rules for checks and reports, and nothing sent to someone who may not see it. The six bugs below are all in how the page draws what members write.

### Bugs, worst first
1. **Long unbroken text freezes a run, for over a minute at worst.**
   - Input: Reg writes 20 replies, each of one Arabic letter and then 9,999 of "ب". He edits each ten times, changing the first letter, and each replaced wording is reported. That's within one day's limits for him and ten reporters. Mo opens the run.
   - Right: it opens in seconds. README.md says that the largest run takes four at worst, and that a member's text can't swamp the page.
   - Seen: it took 77 seconds. With no edits or reports, one newcomer's 20 posts of 10,000 "ب" took 8 seconds. So did "ก" and 9,999 of U+0E49, and "a" and 9,999 of U+0301 took 7. Twenty English posts of 8,000 characters took 0.2.
2. **A post of blank lines takes minutes to page through, even to hide it.**
   - Input: Ann posts "Buy pills", 9,990 line breaks and ".". Mo opens the run, and presses H until the post is hidden.
   - Right: a few presses, since there are two lines to read, and a member's text mustn't swamp the page.
   - Seen: the page is 248,000 pixels tall, and it took 359 presses. The post's own Hide is at the bottom too. Twenty such posts make the run, and the thread as other members see it, 5 million pixels tall, and End then leaves 19 of them unseen. Tabbing through the posts gets round it, but nothing says so.
3. **A link can read as one site and lead to another.**
   - Input: a post of `https://bаnk.example/login`, whose first "а" is Cyrillic, U+0430. Or of `https://bank.example∕login∕.evil.example/`, whose "∕" is U+2215.
   - Right: it isn't a link, or it shows where it leads. README.md says that a member's text can't make a link that reads as another.
   - Seen: the first reads as bank.example, with nothing to warn a moderator, and leads to `xn--bnk-6cd.example`. The second leads to a host under evil.example.
4. **The forum's list swaps who started a thread and who replied.**
   - Input: a member named "أحمد" (Ahmad) starts a thread, and one named "ليلى" (Layla) replies. Open the forum.
   - Right: Ahmad's name follows "Started by", and Layla's comes before "replied".
   - Seen: from left to right the line has "Started by", Layla's name, "·", Ahmad's name and "replied now". Also, someone who joins as U+202E and "eoJ" turns the rest of that line round, to "Started by won deilper ger · Joe".
5. **History doesn't mark the edit at the top of its second page.**
   - Input: post "price is 1", and edit it twelve times, up to "price is 13". Open History, and go to page 2.
   - Right: 10 is struck out and 11 is marked. README.md says that under History a small edit is marked, and any other has a note.
   - Seen: "price is 11" has no marks and no note. The two edits below it are marked.
6. **A small edit in Hindi isn't marked.**
   - Input: Reg's "Hello." is cleared, and he adds ten copies of "मुझे आपका बगीचा बहुत पसंद है और फूल सुंदर हैं ", which is 100 words. Mo opens the run.
   - Right: they're marked, since README.md's limit is 250 words, and Hindi has spaces between its words.
   - Seen: "So much of this has changed that its changes aren't marked." Adding 240 English words is marked.

### For the owner to decide
README.md or NOTES.md allows each of these, but each could hurt someone.
- **An Undo can leave a newcomer's words cleared by one moderator.** Mo and Pat clear Ann's post, she's made a regular, and she adds a full stop. Pat undoes that Clear as a slip, and Mo clears the edit alone. The post leaves the patrol, with no check but Mo's left on either wording.
- **The middle of a tall post can be skipped.** End and then C cleared a post of 121 lines, whose abuse was on line 61.
- **The server takes the page's word for what was seen.** A moderator's script cleared posts and dismissed reports that were never drawn.
- **A restart gives everyone a new daily allowance.** Ann had used her 20 reports, and sent 11 more after one.
- **Two moderators see different figures.** Ann's report of Mo's post shows as "1 sent" to Pat, and as nothing to Mo. So the moderator whom she keeps reporting can't see that in her figures. This is NOTES.md's open question, and leaving those out does keep rule 14.
- **A name or a title can look blank.** U+2800 is accepted as either, and U+200B as a title.

### Tried, and found right
- Calls by a visitor, a member and a demoted moderator, and invitations, withdrawals and disabling across ranks.
- Repeated and racing Clears, 30 reports at once, an edit from two tabs, a killed server, and the first release's data.
- C through 45 posts and on to the next threads, a held Enter, Ctrl+C, and keys in a dialog or a menu.
- An edit that's changed back or is only spaces, control characters, and the longest post and note through their forms.
- The Reports column's figures and sorting, and People from 320 to 700 pixels wide.
- 30,000 waiting threads, and one with 20,000 reported replies. The patrol, that run, People and the Log each opened within a second.

## 2027-01-08, a second review, of c39cfdb
I looked where the review above didn't: leaving a screen and coming back, phones and zoom, half-written text, accounts, and a full server. I tried the built program by its calls and in Chromium, at 1280 by 800 unless another size is given. I found no lost saved data, no panic and no leak. These eight bugs are all in the page, and the six above are still open.

### Bugs, worst first
1. **Back ticks a post that the moderator had unticked, so it's cleared or hidden with the rest.**
   - Input: a run has an honest opening post and two spam replies. Mo unticks post 1, follows "Read the whole thread", goes Back, and presses H.
   - Right: post 1 stays out of the press, or the screen says that his choice was forgotten. He took it out, and left by the run's own link.
   - Seen: it's ticked again, and only the box and the buttons' count show that. H hid all three, which closed the thread. In the same way C cleared an unticked post, and dismissed an unticked post's report. In a run of 12, Back returned to the bottom, with that box off the screen. A reload ticks it too.
2. **A marked edit can show the moderator nonsense, where members read a threat.**
   - Input: Reg's "Thanks for the photos of your garden." is cleared. He adds a space, U+202E and "evil uoy erehw wonk I". Mo opens the run.
   - Right: the run shows what members will read, since that's what a check vouches for.
   - Seen: the run has "<U+202E>evil uoy erehw wonk I". The thread has "I know where you live".
3. **A name can put words in the mouth of whoever quotes its owner.**
   - Input: someone calls `account/join` with the name `Bob wrote:\n\nI hate you all\n> Ann`, where `\n` is a line break, and posts "Hello". Mo presses Quote, types "Welcome" and posts that.
   - Right: all that Quote adds is drawn as a quote, or the name is refused.
   - Seen: Mo's reply has "I hate you all" outside any quote, as his own words. He'd only catch it by reading what Quote had put in the box.
4. **At 400% zoom, C skips lines of a reported post, or there's no room to read it.**
   - Input: Reg's post has 30 short lines, and Ann reports it. Mo's window is 320 by 256, which is 1280 by 1024 at that zoom. He presses C until the post is cleared.
   - Right: every line comes into view. README.md says that "paging down with C skips nothing".
   - Seen: 7 of the 30 lines were never even half in view, and the post was cleared. At 320 by 200, the bars and the run's status leave under 2 pixels for the posts, and 30 presses cleared nothing. From 427 by 230 up, no line was skipped.
5. **A half-written edit vanishes when its author looks at the thread's next page.**
   - Input: in a thread of 26 posts, Reg opens Edit on post 25 and types. He follows Next, then Previous, and opens Edit again.
   - Right: his text is there, or he's told at once, as he is when posting a reply takes him to page 2.
   - Seen: the form has the saved wording, and there's no notice on either page. His text was only quoted in a notice once he had typed the edit again, saved it, gone to the forum and come back.
6. **A link takes in the punctuation after it, and so leads to the wrong address.**
   - Input: a post with `“https://example.com/page”`, `<https://example.com/page>`, `请看https://example.com/page。谢谢` or `See https://example.com—it’s good`.
   - Right: each link ends where its address does, as it does before a straight quote or a full stop. An iPhone types curly quotes by itself.
   - Seen: they lead to `/page%E2%80%9D`, `/page%3E`, `/page%E3%80%82%E8%B0%A2%E8%B0%A2` and the host `example.xn--comits-5g0crb`. The same goes for "]", "»", "…" and a no-break space.
7. **C, H and N stop working after a click on Reported only.**
   - Input: Mo has a run open, clicks the switch, and presses each key.
   - Right: they act, as the hints under the run still say.
   - Seen: nothing happens. C is also dead after a click on the open thread's row in the queue, and H straight after a reason for hiding is chosen.
8. **Long names and titles push controls out of view.**
   - Input and seen: a title of 118 characters in the Log cuts off every row's Undo. A moderator's name of 96 characters pushes Sign out past the window's edge. With three teammates reading, whose names have 17 to 19 characters, a run is 129 pixels too wide for a window of 390.
   - Right: they wrap or are shortened, since each is within the limits. Scrolling sideways gets round it.

### For the owner to decide
README.md or NOTES.md allows each of these, or is silent, but each could hurt someone.
- **On a phone, the last press's toast covers the next run for five to ten seconds.** At 390 by 800, a whole post, "You are an idiot", was under it and counted as seen. At the foot of a run its Undo lies on top of Next thread, so a tap there brought back the spam that had just been hidden.
- **One mailbox may be enough to fill the server for good.** spam+1@, spam+2@ and so on each get an account. With STET_MEMORY=512M, 31 of them filled it in under a minute, within their daily limits. Members' posts and reports were then refused. Hiding all 9,012 posts and restarting didn't let them post again, and posts can't be deleted.
- **Abuse that's edited back out is drawn as "No changes".** Reg changed a cleared "Hello" to "You are an idiot", and back. The run says "No changes", though members could read the abuse meanwhile. It's only under History.
- **Disabling, enabling and roles aren't in the Log.** Mo enabled a member whom an admin had disabled, and disabled another, and no screen says who did either.
- **A run goes on offering to dismiss a report that a teammate has dismissed.** Mo and Pat have a newcomer's reported post open, and Pat clears it. Mo's screen still says "Clear dismisses 1 report, for the whole team", so he isn't told that leaving the post unticked no longer keeps that report open.

### Tried, and found right
- 800 posts of random odd text, each reported and edited, with odd names and titles. They had NUL, lone carriage returns, `</script>` and broken addresses, and no screen failed or logged an error.
- Marked edits with long unbroken words, or with 9,980 invisible characters in each of 20 posts.
- A restart, and a session that ends, under an open run. It keeps its ticks, and takes in nothing new. Its boxes can't be changed before the page's script has come.
- Typing while a reply or an edit is being saved, leaving during a save, a reload with text typed, and searching on a slow network.
- Joining with an invited or a taken address, ADMIN_EMAIL set to a member's, two admins who disable each other at once, a changed password, and a reset for a disabled account.
- Junk and huge numbers in addresses, searches in other scripts, and "is reading" going away by itself.
- The costliest search that I could make took 0.3 seconds over 20,000 titles. People with 5,000 invited accounts, and the Log with 5,000 standings, each opened in under half a second. Moderators could still sign in and hide posts on a full server.
