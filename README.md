# Earned

A practice site where students earn solutions, and teachers find contest problems that few have seen.

- **Students** answer problems for points. Solving one, or giving up its points, unlocks its worked solution.
- **Teachers** write problems, with math in TeX, and group near-identical ones into families. For a contest they tick the entrants, and get the families ranked by how many have never opened a solution in them, with the names of those who have. They then pick the problems and print the paper.

NOTES.md has the rules, and the questions that the brief left open.

## Starting it

    ADMIN_EMAIL=you@example.com ADMIN_PASSWORD=… stet run --watch

Open http://127.0.0.1:8081 and sign in. The first screen offers sample problems. Students create their own accounts and wait to be let in under People, where you can also invite them, or other teachers. `stet run` prints the mail that it would send. The server starts with no settings too, but then there's nobody to let anyone in. Any admin can demote or disable another.

To check it, run `stet prove --thorough` and `stet test --thorough --scripts`. The tests need Node 22.15 or later, and Chromium.

## What's proved, and what's tested

Proved for every change that the server can save:
- A student's solving or giving up is never changed or removed. So forfeited points stay forfeited, and nobody solves a problem twice.
- A problem is only saved as solved, and for its own points, if the marker accepts the answer. The marker itself is only tested.
- A solution is only opened by someone who has solved that problem or given it up.
- Whoever has opened a solution is exposed to the family that its problem is in now, and no exposure is ever removed.
- Only a student answers, gives up or opens, and only for themselves. Only a teacher changes a family, a problem, a class or a contest.

Proved of single functions:
- The query behind a student's problem screen includes the solution only if they've finished the problem and their opening is saved. Opening is never refused to a student who has finished a posted problem.
- The ranking has each family that it's given once, the freshest first. It names exactly the entrants who are exposed to each, and counts the rest as fresh. Gathering the entrants and families, numbering the places and showing them are only tested.

The compiler checks that only three functions in src/access.stet can look inside a solution or a contest. That nobody is exposed without an opening is checked on every call.

Only tested:
- No other reply leaks a solution, a hidden problem, a contest, or a classmate's giving up. The tests compare every route's replies in two worlds that differ by that secret.
- A merge also carries along those who were exposed by a problem that has since left.
- Totals, standings, the pause between guesses, accounts, races, restarts, and everything on the page.

## Reading the code

Start with src/rows.stet and src/state.stet, which have the data and its rules, and src/access.stet, which says who sees what. src/practice.stet is a student's side, and src/ranking.stet ranks the families. The screens are in site/src/.

The page uses Stet's look, data tables, sortable list, dialogs, menus, toasts and combobox. It leaves out three parts that might have fitted:
- MultiSelect, since a teacher ticking entrants needs to see a whole class at once.
- A sortable board of families, since a move exposes students for good, and so shouldn't happen by a slip of the mouse.
- Panes, since the editor and its preview scroll as one page, and stack on a phone.

Stet has no part for math, so site/src/tex.stet reads a little TeX, which is shown as MathML.

## Putting it online
Stet's pages are experimental, and `stet doc KNOWN.pages` lists their known bugs.

For a hosting service, run `stet release --verify --target x86_64-linux-gnu` and then `stet deploy docker`, which adds a Dockerfile and out/backup. Ship everything in out/, and give it these settings. `stet doc DEPLOY BACKUPS` has the rest.
- HOST=0.0.0.0 serves other machines, and PORT is 8080 by default. HOSTS lists the names that people call it by, separated by commas, such as notes.example.com or a router's nas.lan or nas.fritz.box. The server refuses any other, apart from an address or a local name such as localhost.
- STET_BEHIND_PROXY=https says that a proxy in front of it handles TLS. With no proxy, as on a local network, set it to `none`. Passwords and cookies then travel unencrypted.
- DATA is the folder that it saves in, which has to be on a disk that lasts. After the first start, set DATA_THERE=1, so that it won't start empty if that disk is missing. Back it up with `out/backup --from FOLDER --to NEW_FOLDER`, and never with cp.
- ADMIN_EMAIL and ADMIN_PASSWORD add an admin. Use an address that's yours, since its mail can reset the password. If no admin can sign in, a new address adds another.
- SMTP is the mail relay's HOST:PORT, and SMTP_LOGIN is user:password@HOST if it needs a login. MAIL_FROM is the sender's address, and SITE_URL is where a mail's links lead.
