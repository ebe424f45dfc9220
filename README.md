# Earned

Earned is a practice site where students earn solutions, and teachers find contest problems that few have seen.

- **Students** answer problems for points. Solving one, or giving up its points, unlocks its worked solution.
- **Teachers** write problems, with math in TeX, and group near-identical ones into families. For a contest they tick the entrants, and get the families ranked by how many have never opened a solution in them, with the names of those who have. They then pick the problems.
- **Contests** are held on the site, where entrants answer against the clock and teachers check the marks and publish them, or else printed and recorded as held on paper. Either way, later rankings name the students who have sat each family. Publishing also counts each right answer to a posted problem as solved in practice.

SPEC.md is the owner's brief, and NOTES.md has the rules that this page doesn't give.

## Trying it

This example starts with an empty site, and needs no mail relay. Run this in the project's folder, which starts the server with you as its admin, and saves in data/:

    ADMIN_EMAIL=tess@example.com ADMIN_PASSWORD=chalk-and-slate stet run

1. Open http://127.0.0.1:8080, and sign in with that address and password. Press **Add some sample problems**, and five families appear.
2. Open the same address in a private window, to be a student. Press **Create an account**, enter ann@example.com, the name Ann and the password pencil-and-paper, and press **Join**.
3. The server prints its mail in place of sending it, among the other lines in your terminal. Copy the code from the line after "Your code to join", enter it, and press **Join** again. Ann's window says "Nearly there".
4. In your own window, go to **People** and press **Let in**. Ann's window moves on to Practice.
5. As Ann, choose **A polite party**, under Handshakes. Press **Give up** and **Give up for good**, and then **Open the solution** and **Open it**.
6. In your own window, go to **Contests** and press **Plan a contest**. Enter the title Spring round, press **Start planning**, and tick **Ann**.

The ranking then has four families in first place, each with "1 of 1 fresh". Handshakes comes last, with "0 of 1 fresh" and "Seen by Ann". Press a problem's title there to put it on the paper.

Anyone may make an account, but waits to be let in, since a student with two could give up in one and solve in the other. Under People you can also invite students or other teachers, and any admin can demote or disable another. The server starts with no settings too, but then there's nobody to let anyone in.

## What's proved, and what's only tested

Stet's compiler proves these things of the server, for every call that doesn't panic:
- A student can only open a solution after solving its problem or giving it up, and what they're sent to read doesn't depend on one that they haven't opened.
- A problem's points are only earned by an answer that's marked right, and only once. Giving up is for good.
- Whoever has opened a solution counts as exposed to the family that its problem is in, for good. A contest's ranking puts the freshest families first, and names exactly the entrants who are exposed to each.
- A contest never goes back a stage. Its entrants can't practice while it runs, their answers can't change after it ends, and its marks can't change once they're published.

Other things are only tested. They include whether a typed answer is marked right, whether a disabled student drops off the lists, and all that the page shows or asks. They also include accounts, crashes and races, and that the reply to something that a student does gives no secret away. [The proofs in full](#the-proofs-in-full) lists all that's proved, and just where each proof stops.

To check it all, run `stet prove --thorough` and then `stet test --thorough --scripts`. The tests need Node 22.15 or later, and Chromium.

## Known faults

These four faults are known, and haven't been fixed.

1. A tick that arrives just after a contest's start, as on a slow connection, enters latecomers without the question. They can't be unticked.
2. With a search typed in Find a student, ticking a class ticks only those who match, though the question about latecomers says "everyone".
3. Inviting an invited student again, as a teacher, skips the question that says it can't be undone.
4. A right-to-left override (U+202E) in a student's name garbles the names after it in a list, such as the ranking's "Seen by".

## Writing a problem

**Dollars.** Math goes between dollars, or between `$$` for a line of its own. A single dollar opens a formula only if the next unescaped dollar in its paragraph can close it. That one can't if it follows a space (which includes a tab and a no-break space), a line break or "(", or comes before a digit, and the first is then shown as a dollar. The rule has a limit: a price is still taken for the start of a formula if the next dollar follows anything else, as in `$5/$n$` or `$5 for "$n$"`. Write `\$`, which always gives a dollar sign, and check the preview.

**Long formulas** are broken across lines, on paper and on a screen, after a sign or a comma where that's possible. One piece is never broken: a fraction, a root, a binomial, something with its exponent or subscript, a word, or a run of digits. If one is wider than the page by itself, it scrolls on a screen, but in print it can shrink the page or be cut off, with no warning. So look at the print preview if you have one. Put a space after each comma of a list, since "100,107" is kept together as one number for as long as it fits on a line.

**Answers** aren't TeX. Write one as a student would type it, such as 1/2, and put any other forms under Also accept.

**Teachers, sign out when you leave a shared computer.** The editor keeps an unsaved problem on the device, with its answer and solution, until you save it, press Cancel or sign out. Closing the browser doesn't erase it, and nor does a session that runs out. No other account is shown it, but someone at that computer could dig it out of the browser's storage. A draft expires six months (at least 180 days) after it was last changed, and goes sooner if the browser clears the site's data, as a private window does.

## The proofs in full

The proofs are about the server, and about calls that don't panic. They trust Stet's libraries for the store and for who is signed in, and say nothing of how long a call takes. Three things that many of the rules below rely on aren't proved:
- **The marker,** which decides whether what was typed matches a problem's answers. A "right" answer here is one that it accepts. It's only tested.
- **The list of current students,** which the standings and rankings go by. That it follows a change of role is checked on every change, and that it follows a disabled or withdrawn account is only tested.
- **The page.** The proofs stop at what the server saves and sends. How that's shown, including the math, and the questions that the page asks first, are only tested.

A student has *finished* a problem once they've solved it or given it up. A *credit* is the practice points that a right contest answer earns, and it's *paid* when the problem is saved as solved.

These are proved for every change that the server can save:
- A student's solving or giving up is never changed or removed. So forfeited points stay forfeited, and nobody solves a problem twice.
- A problem is only saved as solved for a right answer, with the problem's points, or to pay a credit, with the credit's points.
- A credit is only given as its contest is published, for the student's own saved answer to that problem, marked right. The problem has to be posted, and one that they haven't finished. The credit has the points that the problem is then worth in practice, and never changes.
- Every credit is paid in full, unless it's waiting for a contest that its student is in, and that's still saved as running. That a contest is saved as ended once its time is up is only tested.
- A student's count of wrong answers to a problem is never lowered or removed.
- A problem's answers count as changed just when its answer or its other accepted answers are edited.
- No new or changed Answer is in TeX. Telling TeX by its backslash or its dollars is only tested, and so is that other answers are accepted, and that one from an earlier release can stay.
- Only a teacher changes a name that's been saved, and nobody is taken off the list of former teachers.
- A solution is only opened by someone who has finished that problem.
- Whoever has opened a solution is exposed to the family that its problem is in now, and no exposure is ever removed.
- A student only becomes exposed to a family if they've opened a solution that's in it, or were exposed to one that's merged into it. For a family with no problems left, this rule doesn't check which family it's merged into.
- Only a student answers, gives up or opens, and only for themselves, though anyone's change may pay a credit. Only a teacher changes a family, a problem, a class or a contest, or makes a change that exposes someone else.
- A contest never goes back a stage. Only a teacher moves it on, except that it ends when its time is up.
- Once a contest is no longer planned, its paper doesn't change, nobody is unticked, and nobody is ticked unless it's running.
- A student is only recorded as having sat a contest by their own call, as its entrant and while it runs, or as it's recorded as held on paper. That's never removed, and nor is the contest.
- A contest answer is only saved, changed or cleared by the student who sat it, and while it runs. Marks and places are only saved as it's published, and never change.
- While a contest runs, none of its entrants tries or finishes a practice problem, or opens a solution.

These are proved of a student's calls in practice:
- The problem screen, the list of problems, answering, giving up and opening are all refused while a contest that they're in is running. The next four points apply at all other times.
- They're sent a problem's solution just when it's posted, they've finished it, and their opening is saved. It's that problem's own.
- An answer or a giving up is accepted just when a student sends it for a posted problem that they haven't finished or been credited for, and whose statement and points are as they saw them. An answer also has to wait out any pause. A right one is saved with the points that were shown, a wrong one is counted, and a giving up is saved. None of those exposes anyone.
- A try from before a problem's answers changed is never sent to them as a wrong one. They get the notice of the change just when their last try was before it and they haven't finished. That the earlier tries are listed apart is only tested.
- Opening is accepted and saved just when a student has finished a posted problem.
- A student's total, on their own screen and in the standings, is just the points saved for what they solved. The standings list each current student who has points once, and nobody else. Their order and places are only tested.
- The list of problems has only posted ones, and no family without one. That it has them all is only tested.

These are proved of a student's calls about contests:
- Their list has just the contests that they're ticked for and that have been started on the site. They can read just those, and open the paper of just the ones that are running, which records that they've sat it.
- They're sent a paper just when they're recorded as having sat it, and it's running or none of their contests is. It has the fixed statements and points, and their own saved answers.
- They're sent marks, a score and a place just when theirs have been published and none of their contests is running, and those are the ones that were saved. The number who sat, and the practice points that were added, are only tested.
- Saving an answer changes only that one answer of theirs, and opening a paper only their sitting. That a save is accepted, and takes in what they typed, is only tested.

It's proved that what a student is sent to read, in practice, in their contests and in the standings, doesn't depend on any of these secrets:
- A solution that they haven't opened. So it doesn't show whether an earlier try matches a changed answer.
- A hidden problem, apart from its statement and points on a paper that they've sat. For the list of problems, what's proved is just that it's left out.
- A paper that they haven't sat, or the title, date, ticks and problems of a contest that's planned, held on paper or not theirs.
- A classmate's guesses, openings, exposures, contest answers, saved marks or unpaid credits. A paid credit does show in the standings, so a classmate's jump at publishing can give away which answers they got right.
- Any solution, published mark or unpaid credit, even their own, while one of their contests is running.

These don't cover the reply to something that a student does, such as saving a contest answer. That those replies keep the secrets too is only tested, and so is that they can't tell when someone else's contest starts.

These are proved of a teacher's calls:
- A new problem is saved as it was written, posted or hidden, with its answers and working in the secret part. An edit is saved in the same way, and touches no other problem, and nobody's tries or results. That it takes in what the teacher typed is only tested.
- Nobody is made a student who is a teacher or an admin and has accepted their invitation, or who is on the list of former teachers. Any other change to such a person's role puts them on that list. That everyone else can be made a student is only tested.
- A renaming changes one current student's name, and nothing else. That it's accepted, and takes in what the teacher typed, is only tested.
- Ticking or unticking students sets their ticks in that contest, and no other tick.
- A contest's plan has each ticked current student once, and each family that has a problem once, the freshest first and with the right place. It names exactly the entrants who are exposed to each, and counts the rest as fresh. So an entrant who has opened a problem's solution is always named beside that problem.
- A plan also names, once each, just the fresh entrants who have sat a problem that's now in each family. Of two equally fresh families, the one with fewer of those comes first.
- A contest is only started, or recorded as held on paper, if it's planned and has a problem and a current entrant. Its paper is then fixed with the chosen problems in order, as they're written. A start gives it just the minutes asked for, and a recording makes just its entrants sitters. That these, ending and publishing are accepted is only tested.
- Publishing saves a result for everyone who sat. Each saved answer is marked by the problem's answers as they are just then, the score adds up the fixed points, and the place is one more than the number who scored higher. From then on, the marks, scores and places in the teachers' table are the saved ones. That it has everyone, its order, and what it shows before publishing are only tested.
- Publishing gives a credit for each right answer to a posted problem that its student hasn't finished or been credited for, and pays it at once unless they're in a running contest. It changes nobody's tries, openings or exposure.
- A move or a merge is accepted just when its families exist, what the teacher saw is up to date, and a family isn't merged into itself. It moves just the problems that were asked for, and changes only their family. A move exposes nobody but that problem's openers, and a merge keeps everyone who was exposed to either family.
- A move's warning names just the current students who are exposed to the old family and wouldn't be to the new one. A move is only saved if it comes with just those students.

The compiler checks these:
- Only five functions in src/access.stet can look inside a solution, a contest or a fixed paper.
- Only `practice.answer` and the rules can ask whether an answer is right without being able to read its solution. A contest is marked as the teacher who asks.
- Only `people.give_role` can change a role.

These are checked at run time, and not proved:
- Every change is checked to see that only a teacher sets someone else's name, that a teacher gives no role but student, and that nobody on the list of former teachers is made a student.
- When a new release starts on saved rows, it checks that each opening was earned and exposes its student. The other rules only see changes.

These are only tested:
- Nothing else leaks a solution, a hidden problem, a contest, or a classmate's giving up or email address. The tests compare every route's replies in two worlds that differ by that secret. One of those is whether a classmate's points came from a contest.
- An unsaved problem is kept and discarded when it should be, and a formula is printed whole. The tests measure the printed page at A4's width, in Chromium.
- A topic's spellings count as one, and choosing it lists just its families.
- Teachers get an address beside each of the names that read the same.
- A ranking names those who have unlocked a solution without opening it, families that still tie are in the right order, and a paper's counts are right. For those, the whole ranking and every contest's results, the server is compared with a plain model on generated histories of openings, moves, merges, deletions, contests, corrected answers, changes of role and restarts.
- A clock that's set back can't reopen a contest whose time ran out.
- Teachers' records, accounts and crashes have tests. So do races, but in only a dozen orders or so each.

## Reading the code

The server is in src/, the page is in site/src/, and both use share/.
- Start with src/rows.stet and src/state.stet, which have the data, and src/access.stet, which says who sees what. The rules that every change has to follow are in src/rules/, with a file for each subject.
- src/practice.stet is a student's side of a problem. src/planning.stet and src/ranking.stet rank the families, by src/exposure.stet and by src/past_papers.stet, which says who has sat each.
- src/stages.stet starts and ends a contest, and src/sitting.stet is an entrant's side. src/contest_marks.stet marks it, src/results.stet is the teachers' table, src/publishing.stet publishes it, and src/credits.stet counts its right answers in practice.
- src/privacy.stet proves that secrets are kept, and src/school_model.tests is the plain model. src/contest_story.tests follows three contests through, and src/credits_story.tests follows one into practice. The tests' shared helpers are in src/helpers.tests.
- site/src/app.stet lists the screens, and site/src/problem_drafts.stet tells the life of an unsaved problem. With `--watch`, `stet run` serves the page at http://127.0.0.1:8081 and follows your edits.

The page uses Stet's look, data tables, sortable list, dialogs, menus, toasts and combobox. It leaves out four parts that might have fitted:
- MultiSelect, since a teacher ticking entrants needs to see a whole class at once.
- A sortable board of families, since a move exposes students for good, and so shouldn't happen by a slip of the mouse.
- Relative time, since a contest's countdown needs seconds, and mustn't go by the device's clock.
- Panes, since the editor and its preview scroll as one page, and stack on a phone.

Stet has no part for math, so site/src/tex.stet reads a little TeX, which is shown as MathML, and site/src/line_breaks.stet says where a long formula may break.

## Putting it online

Stet's pages are experimental, and `stet doc KNOWN.pages` lists their known bugs.

For a hosting service, run `stet release --verify --target x86_64-linux-gnu` and then `stet deploy docker`, which adds a Dockerfile and out/backup. Ship everything in out/, and give it these settings. `stet doc DEPLOY BACKUPS` has the rest.
- HOST=0.0.0.0 serves other machines, and PORT is 8080 by default. HOSTS lists the names that people call it by, separated by commas, such as notes.example.com or a router's nas.lan or nas.fritz.box. The server refuses any other, apart from an address or a local name such as localhost.
- STET_BEHIND_PROXY=https says that a proxy in front of it handles TLS. With no proxy, as on a local network, set it to `none`. Passwords and cookies then travel unencrypted.
- DATA is the folder that it saves in, which has to be on a disk that lasts. After the first start, set DATA_THERE=1, so that it won't start empty if that disk is missing. Back it up with `out/backup --from FOLDER --to NEW_FOLDER`, and never with cp.
- ADMIN_EMAIL and ADMIN_PASSWORD add an admin. Use an address that's yours, since its mail can reset the password. If no admin can sign in, a new address adds another.
- SMTP is the mail relay's HOST:PORT, and SMTP_LOGIN is user:password@HOST if it needs a login. MAIL_FROM is the sender's address, and SITE_URL is where a mail's links lead.
