# Earned

A practice site where students earn solutions, and teachers find contest problems that few have seen.

- **Students** answer problems for points. Solving one, or giving up its points, unlocks its worked solution.
- **Teachers** write problems, with math in TeX, and group near-identical ones into families. For a contest they tick the entrants, and get the families ranked by how many have never opened a solution in them, with the names of those who have. They then pick the problems and print the paper.

NOTES.md has the rules.

**Teachers, sign out when you leave a shared computer.** The editor keeps an unsaved problem on the device, with its answer and solution, so that a reload doesn't lose it. Signing out erases that, but closing the browser doesn't.

## Starting it

    ADMIN_EMAIL=you@example.com ADMIN_PASSWORD=… stet run --watch

Open http://127.0.0.1:8081 and sign in. The first screen offers sample problems. Students create their own accounts and wait to be let in under People, where you can also invite them, or other teachers. `stet run` prints the mail that it would send. The server starts with no settings too, but then there's nobody to let anyone in. Any admin can demote or disable another.

To check it, run `stet prove --thorough` and `stet test --thorough --scripts`. The tests need Node 22.15 or later, and Chromium.

## What's proved, and what's tested

The proofs are about the server, and about calls that don't panic. They trust Stet's libraries for the store and for who is signed in, and say nothing of timing.

Proved for every change that the server can save:
- A student's solving or giving up is never changed or removed. So forfeited points stay forfeited, and nobody solves a problem twice.
- A problem is only saved as solved, and for its own points, if the marker accepts the answer. The marker itself is only tested.
- A student's count of wrong answers to a problem is never lowered or removed.
- The version of a problem's answers goes up just when its answer or its other accepted answers are edited.
- Only a teacher changes a name that's been saved, and nobody is taken off the list of former teachers.
- A solution is only opened by someone who has solved that problem or given it up.
- Whoever has opened a solution is exposed to the family that its problem is in now, and no exposure is ever removed.
- A student only becomes exposed to a family if they've opened a solution that's in it, or were exposed to one that's merged into it. To this rule, a merge is any change that removes a family and puts all its problems in the other, so it can't tell where an empty family went.
- Only a student answers, gives up or opens, and only for themselves. Only a teacher changes a family, a problem, a class or a contest, or makes a change that exposes someone else.

Proved of a student's calls:
- The problem screen's query includes a solution just when the problem is posted, they've finished it, and their opening is saved. It's that problem's own.
- An answer or a giving up is accepted just when a student sends it for a posted problem that they haven't finished, and whose statement and points are as they saw them. An answer also has to wait out any pause. A right one is saved with the points that were shown, a wrong one is counted, and a giving up is saved. None of those exposes anyone.
- A miss is saved with the version of the answers that it was marked against. The problem screen's query lists no try at an older version as a miss, and has the notice just when their last try was at one and they haven't finished. That it lists the earlier tries apart is only tested.
- Opening is accepted and saved just when a student has finished a posted problem.
- A student's total, on their own screen and in the standings, is just the points saved for what they solved. The standings list each current student who has points once, and nobody else. Their order and places are only tested.
- The problem screen, the list of problems and the standings get the same reply or refusal, whatever is in a solution that the student hasn't opened, in a contest, or in a classmate's guesses, openings and exposures. So they don't show whether an earlier try matches a changed answer.
- A hidden problem makes no difference to the problem screen or the standings. The list has only posted problems, and no family without one. That it has them all is only tested.

Proved of a teacher's calls:
- A new problem is saved as it was written, posted or hidden, with its answers and working in the secret part. An edit is saved in the same way, and touches no other problem, and nobody's tries or results. That it takes in what the teacher typed is only tested.
- Nobody is made a student who is a teacher or an admin and has accepted their invitation, or who is on the list of former teachers. Any other change to such a person's role puts them on that list. That everyone else can be made a student is only tested.
- A renaming changes one current student's name, and nothing else. That it's accepted, and takes in what the teacher typed, is only tested.
- Ticking or unticking students sets their ticks in that contest, and no other tick.
- A contest's plan has each ticked current student once, and each family that has a problem once, the freshest first and with the right place. It names exactly the entrants who are exposed to each, and counts the rest as fresh. So an entrant who has opened a problem's solution is always named beside that problem.
- A move or a merge is accepted just when its families exist, what the teacher saw is up to date, and a family isn't merged into itself. It moves just the problems that were asked for, and changes only their family. A move exposes nobody but that problem's openers, and a merge keeps everyone who was exposed to either family.
- The query for a move's warning names just the current students who are exposed to the old family and wouldn't be to the new one. A move is only saved if it comes with just those students.

Checked by the compiler:
- Only three functions in src/access.stet can look inside a solution or a contest.
- Only `practice.answer` and the rules can ask whether an answer is right.
- Only `people.give_role` can change a role.

Checked at run time, and not proved:
- On every change, that only a teacher sets someone else's name, that a teacher gives no role but student, that nobody on the list of former teachers is made a student, and that the list of current students follows each change of role.
- When a new release starts on saved rows, that each opening was earned and exposes its student. The other rules only see changes.

Only tested:
- Nothing else leaks a solution, a hidden problem, a contest, or a classmate's giving up or email address. The tests compare every route's replies in two worlds that differ by that secret.
- The list of current students follows an account that's disabled or withdrawn.
- Which names read the same, and that teachers get an address beside each of those.
- Who has unlocked a solution without opening it, the order of families that tie, and a paper's counts. For those and the whole ranking, the server is compared with a plain model on generated histories of openings, moves, merges, deletions, changes of role and restarts.
- Teachers' records, accounts, crashes, and everything on the page. Races are tested too, but in only a dozen orders or so each.

## Reading the code

Start with src/rows.stet and src/state.stet, which have the data and its rules, and src/access.stet, which says who sees what. src/practice.stet is a student's side, and src/planning.stet and src/ranking.stet rank the families. src/privacy.stet proves that secrets are kept, and src/school_model.tests is the plain model. The screens are in site/src/.

The page uses Stet's look, data tables, sortable list, dialogs, menus, toasts and combobox. It leaves out three parts that might have fitted:
- MultiSelect, since a teacher ticking entrants needs to see a whole class at once.
- A sortable board of families, since a move exposes students for good, and so shouldn't happen by a slip of the mouse.
- Panes, since the editor and its preview scroll as one page, and stack on a phone.

Stet has no part for math, so site/src/tex.stet reads a little TeX, which is shown as MathML.

## Putting it online
Stet's pages are experimental, and `stet doc KNOWN.pages` lists their known bugs.

For a hosting service, run `stet release --verify --target x86_64-linux-gnu` and then `stet deploy docker`, which adds a Dockerfile and out/backup. Ship everything in out/, and give it these settings. `stet doc DEPLOY BACKUPS` has the rest.
- HOST=0.0.0.0 serves other machines, and PORT is 8080 by default. HOSTS lists the names that people call it by, separated by commas, such as notes.example.com or a router's nas.lan or nas.fritz.box. The server refuses any other, apart from an address or a local name such as localhost.
- STET_BEHIND_PROXY=https says that a proxy in front of it handles TLS. With no proxy, as on a local network, set it to `none`. Passwords and cookies then travel unencrypted.
- DATA is the folder that it saves in, which has to be on a disk that lasts. After the first start, set DATA_THERE=1, so that it won't start empty if that disk is missing. Back it up with `out/backup --from FOLDER --to NEW_FOLDER`, and never with cp.
- ADMIN_EMAIL and ADMIN_PASSWORD add an admin. Use an address that's yours, since its mail can reset the password. If no admin can sign in, a new address adds another.
- SMTP is the mail relay's HOST:PORT, and SMTP_LOGIN is user:password@HOST if it needs a login. MAIL_FROM is the sender's address, and SITE_URL is where a mail's links lead.
