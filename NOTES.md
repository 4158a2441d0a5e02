# Notes

A survey's *teams* are its host, whose draft it was, and any that had accepted when it opened. Its
*list* is the athletes whom it asks.

## Rules that must always hold

### Answering
1. Only someone who is on a survey's list, is an athlete of at least one of its teams, and coaches
   none of them, answers it, and only while it's open.
2. An account answers a survey once, however many of its teams it's on, and even if it leaves and
   comes back.
3. The roll is never asked for, and the app never rolls for an athlete.
4. Every die has a face that forces a yes, one that forces a no, and one that calls for the truth.
   Without both kinds of forced answer, one answer would always be a confession.
5. An answer counts only under the odds and the questions that its athlete was shown. Neither can
   change after the first answer, or once a joint survey is open.
6. A survey's list is its teams' athletes at the moment that it opens, and not those who are waiting
   or who coach any of those teams. Each account is on it once, as something that an athlete can
   read. Neither the list nor the teams change afterwards.

### Secrecy
7. The app shows nobody an individual's answers, not even that athlete once they're sent.
8. Nobody is told who else has answered, by the list or by anything else, only how many have. Nor
   does anything that they're shown depend on which teams those answers came from, so there's one
   turnout and one result.
9. Answers are never logged, and are saved only as totals. Earlier totals are erased from the
   server's files within 15 minutes.
10. The size of a request doesn't depend on the answers in it, since encryption doesn't hide that.
11. No page promises that a coach can never learn an athlete's answers, or that one team's own result
    can't be learned. The list and How it works say that someone who knew all the other answers could
    work out an athlete's. The invitation and How it works say that if few from other teams answer,
    the result is in effect one team's own, and every team sees it.

### Results
12. Nothing about the answers is shown until the survey closes, and a closed survey never reopens or
    changes. Otherwise two results could be subtracted to find one athlete's answer.
13. A result never shows that everyone gave the same answer, which would give away each of them. Nor
    does it show an athlete that all the others did. The owner has decided two things that follow:
    - Fewer than 12 answers get no estimate, and a coach can't lower that. With 10 or 11, one athlete
      could sometimes work out all the others' answers.
    - A number of yeses is neither shown nor saved unless at least three said yes and three said no.
      A 0 would give away everyone's answer, and a 1 would give the others' away to the athlete who
      said yes. So would a gap that could only mean 0 or 1, which is why 2 is left out too.
14. A published figure comes from the answers that were sent to that question, and the survey's die.
    A rate and its range lie between 0% and 100%, and the rate lies in the range.
15. A downloaded file has only results that its reader may see. Every figure in it is exact, and its
    rates and ranges are those on the page.
16. A survey that has answers is never deleted or made a draft again. A team is never deleted while
    a survey that it hosts or took part in exists.

### Teams
17. Only a team's coaches change the team, its members or the surveys that it hosts, or reply to its
    invitations. Anyone may leave but its last coach, so a team always has one.
18. Nobody outside a team sees its people, its surveys or its results, except that an invited team's
    coaches see that draft, and a joint survey's teams all see it and its list.
19. A team's athletes are asked only what one of its own coaches opened or accepted, and their names
    go only to teams that this coach was shown.
20. Nobody who asks to join while a coach's page is open gets in unless she chose them, or was told
    of them.

## Other rules
Those marked † look like gaps, but the owner has decided to leave them as they are.

### Who may see and do what
| Who | May see | May do |
|-|-|-|
| A visitor | How the method works | Create an account |
| Anyone signed in | The name of a team whose code they have | Start a team, or ask to join one |
| Someone waiting to join | The team's name | Withdraw |
| An athlete | Who is on the team, its open and closed surveys, who an open one asks, how many have answered, whether they have themselves, and the results | Answer, download the results, or leave |
| A coach | The same, and also drafts, the team's code, who is waiting, and email addresses | Write, open and close surveys. Let people in, turn them down, remove them or make them coaches. Rename the team or replace its code. Invite other teams to a draft, or drop them |
| A coach of an invited team | The draft, its host, and the names of the other teams invited, but not how they have replied | Accept or decline, until it opens |
| Anyone on a team in a joint survey | That survey as if it were their team's, which teams take part, and nothing else of those teams | Answer, as in rule 1. Only the host's coaches run it |
| The site's staff and admins | The list of accounts, and nothing of a team that they aren't on | Invite and disable accounts |

### Teams and people
- A person's or a team's name needs a letter or digit that shows, in any script. One that was saved
  without any is shown as "(no name)" everywhere, the spreadsheet included.
- A team's code only puts someone on the waiting list, or lets a coach invite the team to a draft.
- Those who are waiting are listed in the order that they asked. Someone who withdraws or is turned
  down, and asks again, has asked afresh.
- If anyone who's waiting has asked since the coach opened the page, "Let all in" first names just
  those people, with their addresses, and she has to confirm. Whoever asks after she pressed stays
  waiting. Such a person's own "Let in" does the same if their row has moved up because someone above
  withdrew, or was dealt with elsewhere.
- A coach can't become an athlete again, except by leaving and being let back in.
- Disabling an account leaves it on its teams, and so on a new survey's list. If that was a team's
  only coach, or its coach has gone, nobody can run the team, and a survey with no closing time stays
  open, with its totals. †
- A team can only be deleted once it has nobody but its last coach. Its invitations go with it, even
  those that it has accepted.

### Running a survey
- A survey has 1 to 12 different questions, and an athlete answers all or none. Two questions are the
  same if they differ only in case, or in spaces at either end. So a coach can ask one thing twelve
  ways, and an extra space inside a question hides its earlier results. †
- A coach is asked before leaving a survey that they haven't saved. It isn't kept for them.
- Before opening, a coach is told how many will be asked, and that nobody can be added later. They
  have to confirm if anyone is waiting, or if that's fewer than 12. If anything that they were told
  has changed since, it doesn't open until they press again.
- A survey may have a closing time, which a coach can move until it has passed. Nothing makes a coach
  close a survey, or stops them from removing the athletes who would see its result. †
- Ask again makes a new draft from a closed survey, which gets its own list.

### Answering a survey
- While a survey is open, its teams see the names on its list as they were at opening, in
  alphabetical order and without addresses, under the warning. An athlete can read them all before
  the first question, and can start without scrolling past them. A closed survey shows only how many
  were asked.
- Before they answer, athletes are told that the number of yeses will be shown.
- On starting, and after Next or Back, the question's number and the question are in view below the
  top bar. One that's too long for the screen shows from its first line. A notice that takes the
  questions' place is in view too.
- Someone on the list who leaves and is let back in may answer, if they haven't yet.
- An athlete who isn't on the list sees the survey and then its result, and isn't prompted to answer.
  They're told that it opened before they joined, or for a joint survey, that it did so or opened
  while they coached one of its teams.

### Reading a result
- Turnout, open or closed, is out of the list, as in "12 of the 14 who were asked". An answer still
  counts after its athlete has left the team.
- A result is shown beside up to four earlier ones from exactly the same teams, whichever was host,
  if they asked the same words. It's only called higher or lower than the last if their ranges don't
  overlap.

### The spreadsheet
- "Download results" is offered once a team has an estimate, and saves results.csv. Its columns are
  closed, survey, teams, question, asked, answered, said_yes, yes_faces, no_faces, rate, low and high.
- It has a row for each question, in order, of each of the team's surveys that has estimates, joint
  ones too. The earliest closing comes first, by its time, and in a tie, the survey that was started
  first.
- `closed` is the date in UTC. `teams` has their present names, host first, joined by "; ".
- `said_yes` counts forced yeses too. It's empty where rule 13 leaves it out, and for a survey that
  closed before these numbers were kept.
- An apostrophe goes directly before an =, +, - or @ that starts a cell's text, or that follows a
  semicolon, a tab or a line break (CR or LF) with at most spaces and double quotes between. Team
  names are joined first. Text with a comma, a double quote or a line break is then quoted, with its
  quotes doubled.
- The file is UTF-8 with a byte-order mark, which Excel needs to show accents. Rows end in CR LF.

### Joint surveys
- A team that has declined counts among the nine that a draft may invite, and can't be invited again,
  until it's dropped.
- An invited team's coaches have the invitation on their home screen and their team's page until they
  decline, or the survey opens. Someone who coaches two invited teams replies for each.
- Changing the draft or inviting another team takes back every acceptance, and the host is warned
  first. Dropping or renaming a team doesn't, and nor does saving the draft unchanged.
- An acceptance is refused if the draft or its teams aren't as the coach's page showed them.
- Before opening, the host's coach is also told which teams take part. The number who will be asked is
  for all of them, and the number who are waiting is only the host's. The coach has to confirm that
  unanswered invitations will lapse. If no team has accepted, it opens as an ordinary survey.
- It doesn't open if its list isn't empty and one of its teams has everyone on it as an athlete. The
  host's coach is told why, and the draft keeps its acceptances.
- A joint list gives each name with its team or teams, named as they were at opening. Elsewhere a team
  goes by its present name.
- A joint survey is on each team's page, and at most once on a home screen.
- Ask again invites the teams that took part, and not those that declined or lapsed. Each has to
  accept again.
