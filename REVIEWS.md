# Reviews

## 9 January 2027, at bbe98ab

### What I tried
I ran the built server, with the page in Chromium. Apart from the bugs below, these were right:
- Calls by a visitor, a stranger, an admin and a guest team's athlete. 60 athletes each answering three times at once, with the server killed midway. Earlier totals leaving the data folder.
- Data saved by the builds from before the spreadsheet and before joint surveys, including the ticket's case 6.
- The file, with quotes, line breaks, control characters, 200 emoji and each of = + - @, and with 0 to 5, 7 and 10 to 14 yeses from 14.
- Ten teams of 100 answering 12 questions, and closing times in the years 9999 and 10000.
- Two coaches editing one draft. Double taps, Back, a restart, signing out and a change of account, all in the middle of answering. No answer was in the browser's local or session storage.

### Bugs
**1. Made-up accounts with invisible names can't be seen on a survey's list.**
- *Input.* The Otters have 13 real athletes. Their coach creates eleven accounts, each named with just the character U+200E (a left-to-right mark), lets them in, and opens three questions. The eleven answer, with five yeses to each, and leave. Ann then opens the survey.
- *Right answer.* Such a name is refused, as " " and U+200B are, or the list shows something for each account. The list is an athlete's only defence against made-up accounts: NOTES.md says that she can read all its names, and that athletes check the accounts against it.
- *What it did.* It accepted the names. Under "answer only if these are really your teammates", Ann saw her team's 13 real names and some empty space. The only other sign on that screen was a grey "24 names" beside the button. She answered yes, no, yes, the coach closed the survey, and `said_yes` was 6, 5, 6, which gives her answers. Joining also accepts the names U+00AD, U+2800 and U+3164.

**2. On a small phone, the question is hidden behind the top bar.**
- *Input.* "Mid-season check-in" asks 24 athletes the editor's first three suggestions. In a window of 375 by 553, about what a small iPhone's browser leaves, an athlete scrolls to the end of the names and presses "I have a die". For each question she scrolls down to the buttons, answers, and presses Next.
- *Right answer.* Each question is in view when it comes up, since she's about to answer it and can't take that back.
- *What it did.* The first question was wholly behind the bar, with "Question 1 of 3" above the screen. She saw only "Roll your die", the faces, and Yes and No. The next two showed only their last line. At 360 by 640, the second read "a coach or physio?" under half a line. She has to think of scrolling up each time. At 390 by 844 and 375 by 667, the questions were in view.

### For the owner to decide
README.md or NOTES.md names the first five. I tried each, and each could hurt someone.
1. **Eleven made-up accounts read one athlete's answers,** even with visible names. A host did it to a guest team's athlete. A coach can also remove her real teammates once the survey is open, so that they can't answer, and her list still shows them all.
2. **Anyone with a team's code can pose as another team.** Every athlete was given the code, to join with. One of them started a second "Seals" and invited the Otters, whose coach saw only "An invitation from Seals", with no coach's name or address. Accepting would allow item 1.
3. **Exact numbers help athletes who pool their answers.** With 3 yeses from 12, those three know that the other nine said no. The number is also published for a survey that was open before the upgrade, whose athletes were told that only the rate would be.
4. **One question can be asked twelve times,** by adding spaces inside it, which wears away the die's cover in item 1. And one person with two accounts answers twice.
5. **Whoever runs the server can read recent answers.** Just after two athletes had answered, its files had the totals from after each. A coach who has removed everyone else can also tell that the last athlete took part.
6. **Another team can put a formula in your file.** A guest named `x;=1+1;` gives the row `2027-01-09,…,Otters; x;=1+1;,…`, as the ticket's rules ask. Split at semicolons, as spreadsheets do in much of Europe, that has the cell `=1+1`. I had no spreadsheet to open it in.
7. **In a large group, "it may be nobody" can be too reassuring.** With 196 yeses from 1,000 and the usual die, the page says "The dice alone could account for the yeses". They would give that many less than once in 100 times. The range is rounded outward to 0% to 8%, and the sentence agrees with that.
