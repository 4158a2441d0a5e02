# Dice Survey

Coaches want to know how many athletes train through injuries, but few would admit it. In this web app, a coach writes yes or no questions, and chooses which faces of a die force a yes, force a no or call for the truth. Each athlete rolls a real die in private and answers accordingly. When the survey closes, the team sees an estimated rate for each question with its range, beside what it was before.

    stet run --watch    # serves it at http://127.0.0.1:8081, and prints the mail that it would send
    stet test           # needs Node 22.15 or later, and Chromium
    stet prove

Create an account with the code that's printed, start a team, and send its link to your athletes. An estimate takes ten answers, so to see one at once, try the made-up team at /how-it-works.

[NOTES.md](NOTES.md) has the rules, and who may do what. In the code, start with share/estimate.stet for the arithmetic, src/state.stet and src/rules.stet for the data, and src/access.stet for who sees what. The page is in site/.

## What's proved
For every change that the server can make:
- An account answers a survey at most once, only as one of the team's athletes, and only while it's open. The count of answers goes up by one for each, and never otherwise.
- The die and the questions can't change after the first answer, and the survey can't be deleted.
- A closed survey never reopens or changes. It has an estimate for each question if ten or more answered, and none if fewer did. Its totals are deleted.
- Only a team's coaches change the team, let people in, or write, open and close its surveys. A closing time can close one too.
- A team keeps at least one coach. The index that counts them is only tested.

For the arithmetic, with any die and any number of answers:
- The rate is the textbook estimate, held between 0% and 100% and rounded to the nearest percent. It lies within its range, which also stays between 0% and 100%.
- A unanimous group gets the same result as if one person had said the opposite, so a result never shows what everyone said.
- Adding an athlete's answers to the totals adds one for each yes, and the totals are the same whoever gave which answers.

The checks in src/access.stet pass just a team's members as members and its coaches as coaches, and give out a survey by its id just to them, or a draft just to the coaches. That each query uses those checks is only tested. The compiler checks that only two functions, which return nothing, can read a survey's totals. A die is checked for a forced yes, a forced no and a truth on every call.

## What's only tested
- That the answers which were sent are the ones that are added up, and that those totals are the ones that are published.
- That the range holds the true rate at least 19 times in 20. That's worked out exactly for every die, every group of 10 to 60, and every true count.
- That no reply gives away what someone answered or who has answered, and that every query keeps teams apart.
- That an answer is refused if the survey changed after its athlete read it.
- Everything on the page, and races, lost replies, crashes and restarts.

## What it can't hide
- **From whoever runs the server.** It saves totals and not answers, but it receives each answer. Its files keep the last 15 minutes of changes, which tie answers to accounts, and so does a backup of them. Its log shows who answered.
- **From people who collude.** A coach who fills a team with accounts of their own can subtract those answers. Athletes can see the list of members, but nothing prevents it.
- **That someone took part,** if everyone did, or if they're seen answering as the count goes up.

In each case the die still protects the athlete, since nobody can learn whether an answer was forced.

## Stet's parts
The page uses the starter's look, data_table, sortable, dialog, menus, tabs, toasts, avatar and icons. It leaves out relative_time, since a closing time is clearer as a date, and range_slider, since a result's range is a drawing and not a control. There's no part for charts, so that bar is drawn by hand.

## Putting it online
Stet's pages are experimental, and `stet doc KNOWN.pages` lists their known bugs.

For a hosting service, run `stet release --verify --target x86_64-linux-gnu` and then `stet deploy docker`, which adds a Dockerfile and out/backup. Ship everything in out/, and give it these settings. `stet doc DEPLOY BACKUPS` has the rest.
- HOST=0.0.0.0 serves other machines, and PORT is 8080 by default. HOSTS lists the names that people call it by, separated by commas, such as notes.example.com or a router's nas.lan or nas.fritz.box. The server refuses any other, apart from an address or a local name such as localhost.
- STET_BEHIND_PROXY=https says that a proxy in front of it handles TLS. With no proxy, as on a local network, set it to `none`. Passwords and cookies then travel unencrypted.
- DATA is the folder that it saves in, which has to be on a disk that lasts. After the first start, set DATA_THERE=1, so that it won't start empty if that disk is missing. Back it up with `out/backup --from FOLDER --to NEW_FOLDER`, and never with cp.
- ADMIN_EMAIL and ADMIN_PASSWORD add an admin, which is optional. Admins invite and disable accounts, can demote or disable each other, and see nothing of a team that they aren't on. Use an address that's yours, since its mail can reset the password. If no admin can sign in, a new address adds another.
- SMTP is the mail relay's HOST:PORT, and SMTP_LOGIN is user:password@HOST if it needs a login. MAIL_FROM is the sender's address, and SITE_URL is where a mail's links lead. The server starts without these, but nobody can then join. To try a built server on your own machine, SMTP=log prints the mail.
