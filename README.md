# Dice Survey

Coaches want to know how many athletes train through injuries, but few would admit it. In this web app, a coach writes yes or no questions, and chooses which faces of a die force a yes, force a no or call for the truth. Each athlete rolls a real die in private and answers accordingly. When the survey closes, the team sees an estimated rate for each question with its range, beside what it was before. Its page also offers all its results as a spreadsheet, which adds each question's number of yeses.

One team's range is wide, so up to ten teams can answer a joint survey. A draft's coach invites the others by their codes, each team's own coaches accept or decline, and everyone gets one result. If few from other teams answer, the result is in effect one team's own, and every team sees it.

    stet run --watch    # serves it at http://127.0.0.1:8081, and prints the mail that it would send
    stet test           # needs Node 22.15 or later, and Chromium
    stet prove

Create an account with the code that's printed, start a team, and send its link to your athletes. Let them in before you open a survey, since it only asks those who are on the team at that moment. An estimate takes twelve answers, so to see one at once, try the made-up team at /how-it-works.

[NOTES.md](NOTES.md) has the rules, and who may do what. In the code, start with share/estimate.stet for the arithmetic, src/state.stet and src/rules.stet for the data, and src/access.stet for who sees what. The page is in site/.

## Daily limits
An account can start 100 teams and surveys in a day, by UTC, and make 2,000 changes on the page in 24 hours. Deleting gives nothing back.

## What's proved
Nearly all the proofs are about what the server saves and sends. That the page shows it rightly, and sends back what was shown and pressed, is only tested. Apart from sending answers, it's also only tested that a proper request isn't refused. The proofs take Stet's store and sign-in on trust, and don't cover rows that another release saved.

A survey's *list* is the athletes whom it asks. Its *totals* are each question's number of yeses so far.

**For every change that the server can make,** including any that's added later (src/rules.stet):
- Only a team's coaches change the team, let people in, or write, open and close the surveys that it hosts, though a closing time can close one too. A team keeps at least one coach, though staff can disable that coach's account.
- Only a team's own coach accepts or declines an invitation for it, and that's all that they can change in another team's survey. Changing the draft or inviting another team takes back every acceptance. A team that has declined stays out, unless it's dropped and invited afresh.
- A survey opens to just its host and the teams that have accepted, and those teams never change. A joint survey's questions and die are the ones that were accepted, and never change either.
- A survey's list has just the athletes of its teams at the moment that it opens, each account once, leaving out anyone who coaches one of them. A joint list also has each team's name and athletes. The list never changes, and is only deleted with its survey.
- A joint survey never opens to a list on which everyone is an athlete of the same team, unless that list is empty. That says nothing about who then answers.
- An account answers a survey at most once, however many of its teams it's on, and only while it's open. It has to be on the list, be an athlete of one of the teams, and coach none of them.
- Each athlete who answers adds one to the count of answers, and one or nothing to each total. Nothing else adds to them.
- After the first answer, the die and the questions can't change, and the survey can't be deleted or go back to a draft. A team can't be deleted while a survey that it hosts or took part in exists.
- Once its closing time has passed, a survey takes no more answers, and that time can't be moved. That it then closes by itself, and the date that a closed survey is given, are only tested.
- A closed survey never reopens or changes, though one that nobody answered can be deleted.
- Closing gives each question an estimate if twelve or more answered, and none if fewer did. Each is worked out from that question's own total, the survey's die and its count of answers.
- Beside each estimate, closing keeps the exact number of yeses if at least three said yes and three said no. Otherwise it keeps no number. The totals are then deleted.

**For sending answers** (src/answers.stet and src/privacy.stet):
- An athlete who may answer has their answers accepted exactly when there's one for each question, and they were given under the survey's present die and questions.
- Each yes adds one to its own question's total, and each no adds nothing. The totals are the same whoever gave which answers.
- What the athlete answered makes no difference to the reply, or to any of the app's rows but the totals.

**For accepting and opening** (src/invitations.stet and src/surveys.stet):
- A coach can't accept from an old page that has another version of the draft, or that lacks an invited team.
- Nor can a coach open a survey from an old page that has another version of the draft, or that lacks a team that will take part.

**For the arithmetic,** with any die and any number of answers, and so for each published figure (share/estimate.stet):
- The rate is the share of yeses once the expected forced answers are taken away, held between 0% and 100% and rounded to the nearest percent. It lies within its range, which also stays between 0% and 100%.
- The range takes in every true rate that the dice could plausibly have turned into these answers, which means to within two standard deviations and half an answer. That it isn't much wider, and is right 19 times in 20, is only tested.
- A result, with its number of yeses, never makes it certain that everyone gave the same answer, since it would be the same if one of them had said the opposite. Nor can an athlete, who knows their own answer, be certain that all the others said the same. It can still show that nearly everyone agreed, as when it's 0% and there were too few yeses to give their number.

**For today's queries about teams and surveys.** A new query, or a new field in a reply, needs a claim of its own.
- A team's roster goes only to its athletes and coaches. Its code, its members' addresses and who is waiting go only to its coaches. Outside these queries, the site's staff see every account's name and address.
- An open or closed survey, and its result, go only to the athletes and coaches of the teams that take part.
- A draft goes only to its host's coaches, and as an invitation to the coaches of an invited team that hasn't declined. Only the host's coaches are told how other teams have replied.
- A survey's die, questions, teams, count and result are sent as they're saved, and turnout is out of its list. A team's name, or one on a list, is only replaced if it has nothing to read. A team's page is sent all of its surveys that the reader may see.
- A result that's given for comparison is one that exactly the same teams published for the same words. That it's an earlier one, which ones are chosen there and on the home screen, and that each comes once, are only tested.
- While a survey is open, its teams are sent every name on its list and no other. Once it has closed they're sent none, and nobody outside them ever is.
- No query's reply depends on an open survey's totals, or on which other athletes have answered, and so on which teams the answers came from. For the home screen, that's proved of its parts, and tested of the whole.

**For the spreadsheet** (site/src/spreadsheet.stet). The page makes it from the surveys that a team's page is sent, so the rules above cover who can get its figures.
- Text that has been guarded never starts with =, +, - or @. Nor does one of those follow a semicolon, a tab or a line break in it with just spaces and double quotes between. That every cell of text is guarded, and is otherwise as it was written, is only tested.

## What the compiler checks
These are in package.stet, src/main.stet and site/src/answer_flow.stet.
- A query or a mutation can't read a table itself, and has to ask src/access.stet. Without that, it can only learn an account's name, or that a team has a coach.
- Only two functions in src/counting.stet and the rules can look inside the totals, and none of them returns anything. Only sending answers can add to them, and only closing a survey can turn them into a result.
- Only the code for mail can write to the log, and only main can print. That doesn't cover the server library's own lines, or the message of a panic.
- The screens for answering don't log or use the browser's storage. In the page's own code, only the question editor and the made-up team draw random numbers.

## What's checked as it runs
- Every die that's sent has a forced yes, a forced no and a truth.
- A survey has at most nine teams besides its host.
- A deleted team's invitations go with it.
- Only staff can set someone else's name.
- Every name that's entered, or that the page is sent, has a letter or digit that shows (share/names.stet). Which characters count is only tested.
- No account makes more than 100 teams and surveys in a day. Counting them is only tested.

## What's only tested
- That the range holds the true rate at least 19 times in 20. That's worked out exactly for every die, every group of 12 to 500, and every true count. For groups of up to 100,000, it's worked out for a sample of sizes and counts.
- That nothing which the server logs or saves depends on the answers, apart from the totals. That includes the library's record of each request.
- That the size of the request that sends an athlete's answers doesn't depend on them.
- That earlier totals leave the server's files within 15 minutes, even if it keeps crashing.
- That no mutation's reply gives away an answer or who has answered, and that no count or refusal gives away a team's questions, people or drafts. The tests try every route for those.
- The number of athletes that's shown beside a team. The numbers that a coach is told before opening, and that a survey doesn't open once they've changed.
- That a coach is told of whoever has asked to join since she opened the page before she lets them all in, and that a newcomer's row goes below the others.
- That a coach is shown each of their team's invitations, that the host is warned before taking acceptances back, and which teams Ask again invites.
- That a list shows the right name and teams for each account, and is shown in alphabetical order before the first question.
- That the spreadsheet has the right rows in the right order, with each figure in its column and its text quoted.
- That on a phone the warning comes before the names, and an athlete can start without scrolling past them. That each question then comes up in view, in windows from 320 by 300 to 1,200 by 900.
- That each face of a die is drawn with the right number of pips. An athlete's instructions are checked for all 540 dice.
- That no screen promises too much about answers, or about one team's result. The test picks out such sentences by their words, so it could miss a new way of putting it.
- Accounts, everything on the page, and races, lost replies, crashes and restarts.

## What it can't hide
- **From whoever runs the server.** It saves totals and not answers, but it receives each answer. Its files keep the last 15 minutes of changes, which tie answers to accounts, and so does a backup of them. A server that's stopped erases nothing. While a survey is open they also have its totals and who has answered, which gives away a lone or unanimous answer. Its log shows who answered.
- **From someone who knows all the other answers.** A coach who lets in eleven accounts of their own before opening a survey, answers from each, and closes it after one athlete's answer, can read each of that athlete's answers. So can eleven teammates who collude, if theirs are the only other answers. The accounts are on the list that the athlete is shown, even if they leave, and the page says to answer only if those are really teammates. But the app can't check that. Anyone can choose any name, including a real teammate's, and real teammates on the list give no cover unless they answer.
- **From another team's coach, in the same way.** A joint survey takes twelve answers in all, so a host with eleven made-up accounts can close it after one guest's answer, and read it. Accepting doesn't show a coach the other teams' athletes, and those can change until it opens. The list tells athletes to count only on the people they know. A team whose athletes pool what they answered can also subtract that, and learn the other teams' total.
- **A team's own result, from the other teams in a joint survey,** if few of theirs answer. They may stay away, or be removed once it's open. The app shows the result all the same, since holding it back would tell which teams the answers came from.
- **From athletes who pool their answers.** The number of yeses is exact, so they can subtract their own. If three who said yes see a 3, they know that everyone else said no. So do two who see it left out beside 0%.
- **That someone took part,** if the turnout shows that everyone on the list did, or everyone but whoever is reading it, if they're seen answering as the count goes up, or if a coach has taken everyone else off the team meanwhile.

In each case nobody can learn whether an answer was forced. That only covers an athlete for one answer, though. Someone who reads their answers to the same question several times, in other words or in other surveys, can be nearly sure of the truth.

Nor can the app tell that two accounts are one person. An athlete who has two on a survey's teams when it opens is on its list twice, and can answer from each. Nor does it check a team's name, so a coach should ask the host before accepting.

## Stet's parts
The page uses the starter's look, data_table, sortable, dialog, menus, tabs, toasts, avatar and icons. It leaves out relative_time, since a closing time is clearer as a date, and range_slider, since a result's range is a drawing and not a control. It leaves out drafts.Autosave, since with it the compiler can't show that the screens for answering store nothing. A survey's list is a plain list and not a data_table, since it has one column and has to show every name at once. A draft's invited teams are a plain list too, as there are at most nine, with nothing to sort or search. Newcomers are named in a dialog of the page's own, since `dialog.confirm` only takes plain text, in which a name could pass for an address. The spreadsheet is written by csv's `for_programs` with its own apostrophes, since `for_people` marks and quotes other cells than the owner asked for. There's no part for charts, so that bar is drawn by hand.

## Putting it online
Stet's pages are experimental, and `stet doc KNOWN.pages` lists their known bugs.

For a hosting service, run `stet release --verify --target x86_64-linux-gnu` and then `stet deploy docker`, which adds a Dockerfile and out/backup. Ship everything in out/, and give it these settings. `stet doc DEPLOY BACKUPS` has the rest.
- HOST=0.0.0.0 serves other machines, and PORT is 8080 by default. HOSTS lists the names that people call it by, separated by commas, such as notes.example.com or a router's nas.lan or nas.fritz.box. The server refuses any other, apart from an address or a local name such as localhost.
- STET_BEHIND_PROXY=https says that a proxy in front of it handles TLS. With no proxy, as on a local network, set it to `none`. Passwords and cookies then travel unencrypted.
- DATA is the folder that it saves in, which has to be on a disk that lasts. After the first start, set DATA_THERE=1, so that it won't start empty if that disk is missing. Back it up with `out/backup --from FOLDER --to NEW_FOLDER`, and never with cp.
- ADMIN_EMAIL and ADMIN_PASSWORD add an admin, which is optional. Admins invite and disable accounts, can demote or disable each other, and see nothing of a team that they aren't on. Use an address that's yours, since its mail can reset the password. If no admin can sign in, a new address adds another.
- SMTP is the mail relay's HOST:PORT, and SMTP_LOGIN is user:password@HOST if it needs a login. MAIL_FROM is the sender's address, and SITE_URL is where a mail's links lead. The server starts without these, but nobody can then join. To try a built server on your own machine, SMTP=log prints the mail.
