# Reviews

## 2027-01-08, of ff914ae
I read the server and the page, and tried the built program by its calls and in Chromium at 1280 by 800. I found no lost data, no panic, no way round the rules for checks and reports, and nothing sent to someone who may not see it. The six bugs below are all in how the page draws what members write.

### Bugs, worst first
1. **Long unbroken text freezes a run, for over a minute at worst.**
   - Input: Reg writes 20 replies, each of one Arabic letter and then 9,999 of "ب". He edits each ten times, changing the first letter, and each replaced wording is reported. That's within one day's limits for him and ten reporters. Mo opens the run.
   - Right: it opens in seconds. README.md says that the largest run takes four at worst, and that a member's text can't swamp the page.
   - Seen: it took 77 seconds. With no edits or reports, one newcomer's 20 posts of 10,000 "ب" took 8 seconds. So did "ก" and 9,999 of U+0E49, and "a" and 9,999 of U+0301 took 7. Twenty English posts of 8,000 characters took 0.2.
2. **A post of blank lines takes minutes to page through, even to hide it.**
   - Input: Ann posts "Buy pills", 9,990 line breaks and ".". Mo opens the run, and presses H until the post is hidden.
   - Right: a few presses, since there are two lines to read, and a member's text mustn't swamp the page.
   - Seen: the page is 248,000 pixels tall, and it took 359 presses. The post's own Hide is at the bottom too. Twenty such posts make the run, and the thread as other members see it, 5 million pixels tall, and End then leaves 19 of them unseen. Tabbing through the posts gets round it, but nothing says so.
3. **A link can read as one site and lead to another.**
   - Input: a post of `https://bаnk.example/login`, whose first "а" is Cyrillic, U+0430. Or of `https://bank.example∕login∕.evil.example/`, whose "∕" is U+2215.
   - Right: it isn't a link, or it shows where it leads. README.md says that a member's text can't make a link that reads as another.
   - Seen: the first reads as bank.example, with nothing to warn a moderator, and leads to `xn--bnk-6cd.example`. The second leads to a host under evil.example.
4. **The forum's list swaps who started a thread and who replied.**
   - Input: a member named "أحمد" (Ahmad) starts a thread, and one named "ليلى" (Layla) replies. Open the forum.
   - Right: Ahmad's name follows "Started by", and Layla's comes before "replied".
   - Seen: from left to right the line has "Started by", Layla's name, "·", Ahmad's name and "replied now". Also, someone who joins as U+202E and "eoJ" turns the rest of that line round, to "Started by won deilper ger · Joe".
5. **History doesn't mark the edit at the top of its second page.**
   - Input: post "price is 1", and edit it twelve times, up to "price is 13". Open History, and go to page 2.
   - Right: 10 is struck out and 11 is marked. README.md says that under History a small edit is marked, and any other has a note.
   - Seen: "price is 11" has no marks and no note. The two edits below it are marked.
6. **A small edit in Hindi isn't marked.**
   - Input: Reg's "Hello." is cleared, and he adds ten copies of "मुझे आपका बगीचा बहुत पसंद है और फूल सुंदर हैं ", which is 100 words. Mo opens the run.
   - Right: they're marked, since README.md's limit is 250 words, and Hindi has spaces between its words.
   - Seen: "So much of this has changed that its changes aren't marked." Adding 240 English words is marked.

### For the owner to decide
README.md or NOTES.md allows each of these, but each could hurt someone.
- **An Undo can leave a newcomer's words cleared by one moderator.** Mo and Pat clear Ann's post, she's made a regular, and she adds a full stop. Pat undoes that Clear as a slip, and Mo clears the edit alone. The post leaves the patrol, with no check but Mo's left on either wording.
- **The middle of a tall post can be skipped.** End and then C cleared a post of 121 lines, whose abuse was on line 61.
- **The server takes the page's word for what was seen.** A moderator's script cleared posts and dismissed reports that were never drawn.
- **A restart gives everyone a new daily allowance.** Ann had used her 20 reports, and sent 11 more after one.
- **Two moderators see different figures.** Ann's report of Mo's post shows as "1 sent" to Pat, and as nothing to Mo. So the moderator whom she keeps reporting can't see that in her figures. This is NOTES.md's open question, and leaving those out does keep rule 14.
- **A name or a title can look blank.** U+2800 is accepted as either, and U+200B as a title.

### Tried, and found right
- Calls by a visitor, a member and a demoted moderator, and invitations, withdrawals and disabling across ranks.
- Repeated and racing Clears, 30 reports at once, an edit from two tabs, a killed server, and the first release's data.
- C through 45 posts and on to the next threads, a held Enter, Ctrl+C, and keys in a dialog or a menu.
- An edit that's changed back or is only spaces, control characters, and the longest post and note through their forms.
- The Reports column's figures and sorting, and People from 320 to 700 pixels wide.
- 30,000 waiting threads, and one with 20,000 reported replies. The patrol, that run, People and the Log each opened within a second.
