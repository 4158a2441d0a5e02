# Reviews

## 9 January 2027, at bbe98ab

### What I tried
I ran the built server, with the page in Chromium. Apart from the bugs below, these were right:
- Calls by a visitor, a stranger, an admin and a guest team's athlete. 60 athletes each answering three times at once, with the server killed midway. Earlier totals leaving the data folder.
- Data saved by the builds from before the spreadsheet and before joint surveys, including the ticket's case 6.
- The file, with quotes, line breaks, control characters, 200 emoji and each of = + - @, and with 0 to 5, 7 and 10 to 14 yeses from 14.
- Ten teams of 100 answering 12 questions, and closing times in the years 9999 and 10000.
- Two coaches editing one draft. Double taps, Back, a restart, signing out and a change of account, all in the middle of answering. No answer was in the browser's local or session storage.

### Bugs
**1. Made-up accounts with invisible names can't be seen on a survey's list.**
- *Input.* The Otters have 13 real athletes. Their coach creates eleven accounts, each named with just the character U+200E (a left-to-right mark), lets them in, and opens three questions. The eleven answer, with five yeses to each, and leave. Ann then opens the survey.
- *Right answer.* Such a name is refused, as " " and U+200B are, or the list shows something for each account. The list is an athlete's only defence against made-up accounts: NOTES.md says that she can read all its names, and that athletes check the accounts against it.
- *What it did.* It accepted the names. Under "answer only if these are really your teammates", Ann saw her team's 13 real names and some empty space. The only other sign on that screen was a grey "24 names" beside the button. She answered yes, no, yes, the coach closed the survey, and `said_yes` was 6, 5, 6, which gives her answers. Joining also accepts the names U+00AD, U+2800 and U+3164.

**2. On a small phone, the question is hidden behind the top bar.**
- *Input.* "Mid-season check-in" asks 24 athletes the editor's first three suggestions. In a window of 375 by 553, about what a small iPhone's browser leaves, an athlete scrolls to the end of the names and presses "I have a die". For each question she scrolls down to the buttons, answers, and presses Next.
- *Right answer.* Each question is in view when it comes up, since she's about to answer it and can't take that back.
- *What it did.* The first question was wholly behind the bar, with "Question 1 of 3" above the screen. She saw only "Roll your die", the faces, and Yes and No. The next two showed only their last line. At 360 by 640, the second read "a coach or physio?" under half a line. She has to think of scrolling up each time. At 390 by 844 and 375 by 667, the questions were in view.

### For the owner to decide
README.md or NOTES.md names the first five. I tried each, and each could hurt someone.
1. **Eleven made-up accounts read one athlete's answers,** even with visible names. A host did it to a guest team's athlete. A coach can also remove her real teammates once the survey is open, so that they can't answer, and her list still shows them all.
2. **Anyone with a team's code can pose as another team.** Every athlete was given the code, to join with. One of them started a second "Seals" and invited the Otters, whose coach saw only "An invitation from Seals", with no coach's name or address. Accepting would allow item 1.
3. **Exact numbers help athletes who pool their answers.** With 3 yeses from 12, those three know that the other nine said no. The number is also published for a survey that was open before the upgrade, whose athletes were told that only the rate would be.
4. **One question can be asked twelve times,** by adding spaces inside it, which wears away the die's cover in item 1. And one person with two accounts answers twice.
5. **Whoever runs the server can read recent answers.** Just after two athletes had answered, its files had the totals from after each. A coach who has removed everyone else can also tell that the last athlete took part.
6. **Another team can put a formula in your file.** A guest named `x;=1+1;` gives the row `2027-01-09,…,Otters; x;=1+1;,…`, as the ticket's rules ask. Split at semicolons, as spreadsheets do in much of Europe, that has the cell `=1+1`. I had no spreadsheet to open it in.
7. **In a large group, "it may be nobody" can be too reassuring.** With 196 yeses from 1,000 and the usual die, the page says "The dice alone could account for the yeses". They would give that many less than once in 100 times. The range is rounded outward to 0% to 8%, and the sentence agrees with that.

## 9 January 2027, second review, at a54fb22
The code hasn't changed since the review above, so its two bugs are still open.

### What I tried
I ran the built server, with the page in Chromium, and looked where that review didn't. Apart from what's below, these were right:
- Joining with a wrong code, a second code and a short password. Resetting a password, a call from another site, and disabling or removing someone whose page is open.
- The editor: moving, removing and repeating questions, each way of leaving unsaved work, and two edits that together would leave no question, 13, a repeat or a die with no forced yes.
- Closing times that are half typed, removed, at a change of the clocks, or passed while the server was down. Answers racing a close, a closing time, an edit and a delete. Answers sent offline, and arriving too late.
- Accepting a draft that has just changed, earlier results of surveys closed out of order, markup in names, 64-bit question ids, a roster's second page, and both daily limits.
- A second server on one data folder, and a damaged file. An answer that a crash left half written was erased in seven minutes.
- 1,000 athletes answering within a minute, each following changes. The totals were exact, and the slowest answer took 59 ms.

I couldn't try a backup, since `stet deploy docker` doesn't run with this copy of the toolchain.

### Bugs
**1. A host can get a guest team's own result, which the invitation says there won't be.**
- *Input.* A coach starts the Otters, lets nobody in, and invites only the Seals, who have 16 athletes. Their coach accepts. The host opens it, 13 Seals answer, eight of them yes, and the host closes it.
- *Right answer.* The invitation says "There will be one result for everyone together, and none for your team alone", and NOTES.md's rule 24 says that nothing is given team by team. So the host gets no such result, or the Seals' coach isn't promised that.
- *What it did.* The host saw the Seals' own rate, "67%, likely 30% to 100%". Nothing warned either coach. The invitation didn't show that the host had no athletes, and once the list showed it, the Seals couldn't withdraw. Unlike the gaps that README.md names, this takes no made-up account, and nobody pools answers.
- *It can be hidden, too.* A host with 14 real athletes removed them just after opening. The list still had all 38 names, and the result, "24 of the 38", was the guest team's alone.

**2. A coach lets in someone whom she never saw.**
- *Input.* Twelve athletes are waiting. On a phone of 390 by 844, their coach has "Let all 12 in" in view. A stranger who has the team's code asks to join, and 0.3 seconds later she presses the button.
- *Right answer.* Only the twelve get in, or the press is stopped, as it is for Accept and for Open to athletes. Coaches vouch for each account, and src/roster.stet says that "a latecomer isn't let in unseen".
- *What it did.* It let in all 13, and the stranger downloaded the team's results. His row was a whole screen below the bottom of hers, and only the button's number had changed. It was the same after five seconds.
- *It happens with one person, too.* Ann and Bea are waiting, and the coach points at Ann's "Let in". A stranger whose account is older asks to join, and his row takes the place of Ann's. A click 0.2 seconds later let him in, and left Ann waiting.

**3. A stranger's address can look exactly like an athlete's.**
- *Input.* Someone joins under an athlete's name and address, but with the Cyrillic letter U+0430 for the "a" of `example.com`, and asks to join her team. The code is mailed to `xn--exmple-4nf.com`, so he has to own that domain. I read it from the printed mail.
- *Right answer.* The address is refused, or the coach can see that it's another. Anyone can choose any name, so the address is all that she has to go by, as src/state.stet says.
- *What it did.* "Waiting to join" showed the real Ann and the false one with the same name, and addresses that looked identical. Such an account, once let in, read the team's results. The same letter is also accepted before the @.

### For the owner to decide
1. **A past host can invite a team for ever.** NOTES.md says that Ask again works after a team's code has changed. I replaced the Seals' code, and the host then sent 98 invitations before reaching the daily limit. They filled twelve screens above everything else on the coach's home screen. Each is declined separately, and there's no way to block a team.
2. **Someone whom staff once invited can't create an account,** even six weeks later, when the link has long expired. They're told to ask to be invited again, though anyone else may join unasked, and their coach can't help.
3. **A data file that's cut short can reopen a closed survey.** I killed the server just after a close, and cut 100 bytes from the file, as an unfinished copy might. It started, said so in its log, and the survey was open again with its 12 answers. A second result could then be subtracted from the first (rule 9). After a clean stop, it refused such a file.
4. **With forced colors, as in Windows' high contrast mode, a result's bar isn't drawn.** Its scale is, and the figures are still given in words.
