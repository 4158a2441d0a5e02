# Dice Survey

Coaches want to know how many athletes train through injuries, but few would admit it. In this web app, each athlete rolls a real die in private before answering a yes or no question. Some faces force a yes, some force a no, and the rest call for the truth, so no answer is a confession. When the survey closes, the app takes away the expected share of forced answers, and shows the whole team an estimated rate with its range.

## Running a survey
Start the app from this folder, and open http://127.0.0.1:8081. It saves in data/, and prints the mail that it would send.

    stet run --watch

1. Press **Create an account**, and enter the code that's printed in the terminal.
2. Press **Start a team**, which makes you its coach, and send its link to your athletes. To play one yourself, open the link in a private window.
3. Each athlete creates an account and presses **Ask to join**. Let them in on the **People** tab, one account each. Do that first, since a survey only asks those who are on the team when it opens.
4. On the **Surveys** tab, press **New survey**. Give it a title and questions, and choose what each face of the die says. Then press **Save draft** and **Open to athletes**.
5. Each athlete finds the survey on their home screen, rolls once for each question, and sends their answers. You only see how many have answered.
6. Press **Close survey**. If at least twelve answered, everyone sees the result, and can download it as a spreadsheet from the team's page.

To see a result without finding twelve athletes, paste this into a shell. It runs the real server and page with a simulated team of 24, of whom 12 say yes, and saves nothing.

```sh
stet eval src/main.stet <<'END'
otters = new_club("Otters"); athletes = otters.add_athletes(24)
  plan = plan_with(["Have you trained through an injury?"]); id = otters.add_open_survey(plan)
    answer_together(athletes, id, plan, [12]); tab = otters.coach.open_tab("/surveys/{id}")
      tab.click("Close survey"); tab.click("Close and publish")
        tab.texts(css(".rate, .range"))
END
```

It prints what each step changed, and ends with what the page says:

    tab.texts(css(".rate, .range")) => ["50% would truthfully say yes", "Likely 25% to 75%, or 6 to 18 of the 24 who answered."]

The usual die forces a yes on 1 and a no on 6, so about 4 of the 24 had to say yes, and 4 had to say no. That leaves 8 yeses from 16 truthful answers. The app's How it works page has a made-up team to experiment with.

One team's range is wide, so up to ten teams can answer a *joint survey*. The coach who writes it is the host, and invites the others by their codes before opening it. Each team's coaches accept or decline, and everyone gets one result.

## Working on it
[NOTES.md](NOTES.md) has the app's rules, and [AGENTS.md](AGENTS.md) shows the way around the code. Run the tests with `stet test`, which needs Node 22.15 or later and Chromium, and the proofs with `stet prove`.

## What's proved
The proofs are nearly all about what the server saves and sends. They take Stet's store and sign-in on trust, and don't cover rows that another release saved. A survey's *list* is the athletes whom it asks.

These hold for every change that the server can make, including any that's added later (src/rules.stet):
- Only a team's coaches change it, let people in, or run the surveys that it hosts, though a closing time can close one too. A team always has a coach, though staff can disable that account.
- A team only joins another's survey if its own coach accepted those questions and that die. A joint survey never opens to a list of just one team's athletes.
- A survey's list is its teams' athletes when it opens, leaving out their coaches, and it never changes. Only an athlete on it can answer, only once, and only while the survey is open. That adds one or nothing to each question's total of yeses.
- After the first answer, the die and the questions can't change, and neither the survey nor its teams can be deleted. A closed survey never reopens or changes.
- Closing gives each question an estimate from its own total if twelve or more answered, and none if fewer did. It keeps the number of yeses only if at least three said yes and three said no, and then deletes the totals.

These hold for the code as it is today:
- An athlete who may answer has a full set of answers accepted, if they were given under the present die and questions. Each yes goes to its own question's total. What they answered makes no difference to the reply, or to any of the app's other rows.
- A coach can't accept or open a draft from a page that shows another version of it, or leaves out a team that could take part.
- The queries about teams and surveys send a roster, a draft, a list or a result only to those who may see it, and send a result as it's saved. No reply depends on an open survey's totals, or on who else has answered. For the home screen, that last point is proved of its parts, and tested of the whole.
- A rate is the share of yeses once the expected forced answers are taken away, to the nearest percent. It lies within its range, and both lie between 0% and 100%. The range takes in every true rate that the dice could plausibly have turned into these answers.
- A result never makes it certain that everyone gave the same answer, nor shows an athlete that all the others did. It can still show that nearly everyone agreed.
- Text that the spreadsheet has guarded can't start a formula, even if it's split at semicolons, tabs or line breaks. That every cell of text is guarded is only tested.

The compiler also checks that a query or a mutation can't read a table itself, and that only answering, closing and the rules can look inside the totals. It checks that only the code for mail writes to the log, apart from the library's own lines and a panic's message, and that the screens for answering neither log nor use the browser's storage.

A few rules aren't proved, but are checked on every call. A die has all three kinds of face, a name that's entered or shown has a letter or digit, and only staff set someone else's name. A survey has at most ten teams, and a deleted team's invitations go with it. No account passes its daily limit of teams and surveys, though counting them is only tested.

## What's only tested
- Accounts and the page are only tested. That includes what the page shows and sends, how it fits a phone, the spreadsheet's rows, and the warnings that a coach gets before letting people in or opening a survey.
- So is the server's behavior under races, lost replies, crashes and restarts. So is accepting a proper request other than an athlete's answers, closing a survey on time, and choosing the earlier results to show beside a new one.
- Tests show that the range holds the true rate at least 19 times in 20, for every die and every group of 12 to 500, and for a sample of groups of up to 100,000. That it isn't much wider than it need be is only tested too.
- Tests look for leaks in every mutation's reply, the size of a request, the log and the server's files. They also check that earlier totals leave those files within 15 minutes.
- A test looks for sentences on the page that promise too much. It picks them out by their words, so it could miss a new way of putting it.

## Limits
An account can start 100 teams and surveys in a day, by UTC, and make 2,000 changes on the page in 24 hours. Deleting gives nothing back.

A rate is that of the athletes who answered. Its range allows for the luck of the dice, and not for those who stayed away or ignored their die.

### What it can't hide
- **Whoever runs the server can read answers.** It receives each one, and its files keep the last 15 minutes of changes, which tie answers to accounts. So does a backup, and a server that's stopped erases nothing. An open survey's saved totals give away a lone or unanimous answer, and the files and the log show who answered.
- **Someone who knows all the other answers can work out yours.** A coach can let in eleven made-up accounts, answer from each, and close the survey after one athlete's answer. Eleven teammates who collude can do the same. The page shows athletes the list, and tells them to count only on people they know. But anyone can choose any name, and real teammates give no cover unless they answer.
- **A joint survey's host can do that to another team's athlete,** since it takes twelve answers in all. Accepting doesn't show a coach the other teams' athletes, and those can change until it opens.
- **A joint result can be one team's own,** if the other teams' athletes stay away or are removed. Every team sees it all the same, since holding it back would tell where the answers came from.
- **Athletes who pool their answers can subtract them** from the number of yeses. If three who said yes see a 3, they know that everyone else said no. So do two who see it left out beside 0%. A whole team can learn the other teams' total that way.
- **Turnout can show that someone took part.** It does if everyone on the list answered, or everyone but the reader. It also does if they're seen answering as the count goes up, or if a coach has removed everyone else.

Even then, nobody learns whether an answer was forced. But someone who reads an athlete's answers to the same question several times can be nearly sure of the truth.

### What it can't check
- It can't tell that two accounts are one person, who can then answer from each. Coaches vouch for each account that they let in.
- A coach goes by a newcomer's address, but one address can look like another's, as with a Cyrillic "а" in place of a Latin one.
- Any team can take any name, so a coach should ask the host before accepting an invitation.

### Known faults
- A past host can keep inviting a team by Ask again, even after that team's code has changed.
- Someone whom staff have invited can't create an account by themselves while that invitation stands, even if its link has expired.
- A data file that's cut short after a crash can reopen a closed survey. A second result could then be subtracted from the first.
- In a large group, rounding can give "it may be nobody" when that's unlikely, as with 196 yeses from 1,000.
- With forced colors, as in Windows' high contrast mode, a result's bar isn't drawn. Its figures are still given in words.

## Putting it online
Stet's pages are experimental, and `stet doc KNOWN.pages` lists their known bugs.

For a hosting service, run `stet release --verify --target x86_64-linux-gnu` and then `stet deploy docker`, which adds a Dockerfile and out/backup. Ship everything in out/, and give it these settings. `stet doc DEPLOY BACKUPS` has the rest.
- HOST=0.0.0.0 serves other machines, and PORT is 8080 by default. HOSTS lists the names that people call it by, separated by commas, such as notes.example.com or a router's nas.lan or nas.fritz.box. The server refuses any other, apart from an address or a local name such as localhost.
- STET_BEHIND_PROXY=https says that a proxy in front of it handles TLS. With no proxy, as on a local network, set it to `none`. Passwords and cookies then travel unencrypted.
- DATA is the folder that it saves in, which has to be on a disk that lasts. After the first start, set DATA_THERE=1, so that it won't start empty if that disk is missing. Back it up with `out/backup --from FOLDER --to NEW_FOLDER`, and never with cp.
- ADMIN_EMAIL and ADMIN_PASSWORD add an admin, which is optional. Admins invite and disable accounts, can demote or disable each other, and see nothing of a team that they aren't on. Use an address that's yours, since its mail can reset the password. If no admin can sign in, a new address adds another.
- SMTP is the mail relay's HOST:PORT, and SMTP_LOGIN is user:password@HOST if it needs a login. MAIL_FROM is the sender's address, and SITE_URL is where a mail's links lead. The server starts without these, but nobody can then join. To try a built server on your own machine, SMTP=log prints the mail.

Take a backup before you upgrade. An earlier release, from before each request to join had an id, won't start once someone has asked to join under this one.

## Stet's parts
The page uses the starter's look, data_table, sortable, dialog, menus, tabs, toasts, avatar and icons. It leaves out these:
- It doesn't use relative_time, since a closing time is clearer as a date, or range_slider, since a result's range isn't a control. There's no part for charts, so that bar is drawn by hand.
- It doesn't use drafts.Autosave, since the compiler then can't show that the screens for answering store nothing.
- A survey's list and a draft's invited teams aren't data_tables. One has to show every name at once, and the other has at most nine rows.
- Newcomers aren't named by `dialog.confirm`, which only takes plain text, in which a name could pass for an address.
- The spreadsheet doesn't use csv's `for_people`, which marks and quotes other cells than the owner asked for.
