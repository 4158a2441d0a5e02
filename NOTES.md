# Notes

## Open questions
There are none.

## Who may see and do what
| Who | May see | May do |
|-|-|-|
| A visitor | How the method works | Create an account |
| Anyone signed in | The name of a team whose code they have | Start a team, or ask to join one |
| Someone waiting to join | The team's name | Withdraw |
| An athlete | Who is on the team, its open and closed surveys, who an open one asks, how many have answered, whether they have themselves, and the results | Answer an open survey whose list they're on, download the results, or leave |
| A coach | The same, and also drafts, the team's code, who is waiting, and email addresses | Write, open and close surveys. Let people in, remove them or make them coaches. Rename the team or replace its code. Invite other teams to a draft, or drop them |
| A coach of an invited team | The draft, its host, and the names of the other teams invited | Accept or decline, until it opens |
| Anyone on a team in a joint survey | That survey as if it were their team's, which teams take part, and nothing else of those teams | Answer, as in rule 2. Only the host's coaches run it |
| The site's staff and admins | The list of accounts, and nothing of a team that they aren't on | Invite and disable accounts |

## Rules that must always hold
A survey's teams are its host, whose draft it was, and any that had accepted when it opened.

1. Each athlete's account answers a survey once, however many of its teams it's on, and even if it
   leaves and comes back.
2. Only someone who is on a survey's list, is an athlete of at least one of its teams, and coaches
   none of them, answers it, and only while it's open.
3. The app shows nobody an individual's answers, not even that athlete once they're sent.
4. Nobody is told who else has answered, only how many have.
5. The roll is never asked for, and the app never rolls for an athlete.
6. The odds can't change after the first answer, and nor can the questions. A joint survey's can't
   change once it's open.
7. An answer counts only under the odds and the questions that its athlete was shown.
8. Every die has a face that forces a yes, one that forces a no, and one that calls for the truth.
9. Nothing about the answers is shown until the survey closes, and a closed survey never reopens or
   changes. Otherwise two results could be subtracted to find one athlete's answer.
10. A survey with fewer than 12 answers gets no estimate.
11. A published rate and its range lie between 0% and 100%, and the rate lies in the range.
12. A result never shows that everyone gave the same answer, which would give away each of them.
    Nor does it show an athlete that all the others did. That covers its number of yeses, and what
    can be told from that being left out.
13. Only a team's coaches change the team, its members or the surveys that it hosts, or reply to
    its invitations. Anyone but its last coach may leave.
14. A team always has a coach.
15. Nobody outside a team sees its people, its surveys or its results, except that an invited
    team's coaches see that draft, and a joint survey's teams all see it and its list.
16. A published figure comes from the answers that were sent to that question, and the survey's die.
17. A survey that has answers is never deleted or made a draft again. A team is never deleted while
    a survey that it took part in exists.
18. Answers are never logged, and are saved only as totals. Earlier totals are erased from the
    server's files within 15 minutes.
19. The size of a request doesn't depend on the answers in it, since encryption doesn't hide that.
20. A survey's list is its teams' athletes at the moment that it opens, each account once, and not
    those who are waiting or who coach any of those teams. Neither it nor the teams change afterwards.
21. The list tells nobody who has answered, and nobody outside the survey's teams sees it.
22. No page promises flatly that a coach can never learn an athlete's answers. The list, and How it
    works, say that someone who knew all the other answers could work them out.
23. A team's athletes are asked only what one of its own coaches opened or accepted, and their names
    go only to teams that this coach was shown.
24. What a person is shown never depends on which teams the other people's answers came from. There's
    one turnout and one result.
25. A downloaded file has only results that its reader may see.
26. Every figure in that file is exact, and its rates and ranges are those on the page.
27. Every account on a survey's list shows there as something that an athlete can read.
28. No page promises that one team's own result can't be learned. The invitation and How it works say
    that if few from other teams answer, the result is in effect one team's own, and every team sees it.
29. Nobody who asks to join while a coach's page is open gets in unless she chose them, or was told
    of them.

## Other rules
- A person's or a team's name needs a letter or digit that shows, in any script. One that was saved
  without any is shown as "(no name)" everywhere, the spreadsheet included.
- A team's code only puts someone on the waiting list, or lets a coach invite the team to a draft.
  A coach lets people in, and so can turn down an athlete's second account.
- Those who are waiting are listed in the order that they asked. Someone who withdraws or is turned
  down, and asks again, has asked afresh.
- If anyone who's waiting has asked since the coach opened the page, "Let all in" first names just
  those people, with their addresses, and she has to confirm. Whoever asks after she pressed stays
  waiting. Such a person's own "Let in" does the same if their row has moved up because someone above
  withdrew, or was dealt with elsewhere.
- A coach can't become an athlete again, except by leaving and being let back in.
- An athlete whose account is disabled is still on the team, and so on a new survey's list.
- Someone on a survey's list who leaves and is let back in may answer, if they haven't yet.
- A later athlete sees an open survey and then its result, is told that it opened before they
  joined, and isn't prompted to answer it.
- Before opening, a coach is told how many will be asked, and that nobody can be added later. They
  have to confirm if anyone is waiting, or if that's fewer than 12. If either number has changed
  since they were told, it doesn't open until they press again.
- While a survey is open, the team sees the names on its list as they were at opening, in
  alphabetical order and without addresses, under the warning. An athlete can read them all before
  the first question, and can start without scrolling past them. A closed survey shows only how many
  were asked.
- On starting, and after Next or Back, the question's number and the question are in view below the
  top bar. One that's too long for the screen shows from its first line. A notice that takes the
  questions' place is in view too.
- Editing an open, ordinary survey keeps its list. Ask again makes a new survey, which gets its own.
- A survey has 1 to 12 different questions. An athlete answers all or none, and rolls for each.
- Turnout, open or closed, is out of the list, as in "12 of the 14 who were asked". An answer still
  counts after its athlete has left the team.
- A coach is asked before leaving a survey that they haven't saved. It isn't kept for them.
- A survey may have a closing time. A coach can move that until it has passed.
- A team can be deleted once it hosts no surveys, has taken part in none that still exist, and has
  nobody but its last coach. Its invitations go with it, even those that it has accepted.
- A result is shown beside up to four earlier ones from exactly the same teams, whichever was host,
  if they asked the same words. It's only called higher or lower than the last if their ranges don't
  overlap.

### The spreadsheet
- Once a team has an estimate, its page offers its coaches and athletes "Download results", which
  saves results.csv. Its columns are closed, survey, teams, question, asked, answered, said_yes,
  yes_faces, no_faces, rate, low and high.
- It has a row for each question, in order, of each of the team's surveys that has estimates, joint
  ones too. The earliest closing comes first, by its time, and in a tie, the survey that was started
  first.
- `closed` is the date in UTC. `teams` has their present names, host first, joined by "; ".
- `said_yes` counts forced yeses too. It's empty unless at least three said yes and three said no, and
  for a survey that closed before these numbers were kept. A number that's left out isn't saved.
- An apostrophe goes directly before an =, +, - or @ that starts a cell's text, or that follows a
  semicolon, a tab or a line break (CR or LF) with at most spaces and double quotes between. Team
  names are joined first. Text with a comma, a double quote or a line break is then quoted, with its
  quotes doubled.
- The file is UTF-8 with a byte-order mark, which Excel needs to show accents. Rows end in CR LF.
- Before they answer, athletes are told that the number of yeses will be shown.

### Joint surveys
- A draft's coaches invite up to nine other teams, each by its code. One that has declined counts
  among the nine, and can't be invited again, until it's dropped.
- An invited team's coaches have the invitation on their home screen and their team's page until they
  decline, or the survey opens. Someone who coaches two invited teams replies for each.
- An invitation names every other team on the draft, and doesn't say how they have replied.
- Changing the draft or inviting another team takes back every acceptance, and the host is warned
  first. Dropping or renaming a team doesn't, and nor does saving the draft unchanged.
- An acceptance is refused if the draft or its teams aren't as the coach's page showed them.
- Before opening, the host's coach is told which teams take part, how many will be asked in all, and
  only the host's number of waiting people. They have to confirm that unanswered invitations will
  lapse. If any of that has changed since they were told, it doesn't open until they press again.
- It doesn't open if its list isn't empty and one of its teams has everyone on it as an athlete. The
  host's coach is told why, and the draft keeps its acceptances. One that's already open goes on.
- If no team has accepted, it opens as an ordinary survey.
- A joint list gives each name with its team or teams, named as they were at opening. It tells
  athletes to count only on the people they know. Elsewhere a team goes by its present name.
- Someone who isn't on a joint list is told that it opened before they joined, or while they coached
  one of its teams.
- A joint survey is on each team's page, and at most once on a home screen.
- Ask again invites the teams that took part, even if their codes have changed, and not those that
  declined or lapsed. Each has to accept again.

### Decided by the owner
The brief is silent on these.
- Fewer than 12 answers is too small a group, and a coach can't lower that. With 10 or 11, one
  athlete could sometimes work out all the others' answers (rule 12).
- `said_yes` is empty when fewer than three said yes, or fewer than three said no. A 0 would give away
  everyone's answer, and a 1 would give the others' away to the athlete who said yes. So would an empty
  cell that could only mean 0 or 1, which is why 2 is left out too (rule 12).
- A die needs a forced yes and a forced no, or one of the two answers would always be a confession.
- The rate is that of the athletes who answered. The range allows for the luck of the dice, and not
  for those who stayed away or ignored their die.
- A coach is whoever starts a team, and anyone whom its coaches make one.
- The whole team sees the results, as athletes have a right to know what's said of them.
- A survey with answers can't be deleted. But nothing makes a coach close it, or stops them from
  removing the athletes who would see its result.
- Coaches vouch that each account is one athlete, and athletes check that against a survey's list.
- If a team's only coach is disabled or has gone, nobody can run it, and a survey with no closing
  time stays open, with its totals.
- Two questions are the same if they differ only in case, or in spaces at either end. So a coach can
  ask one thing twelve ways, and an extra space inside a question hides its earlier results.
- The daily limits are those in README.md.
