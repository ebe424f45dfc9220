# Notes

These are the rules that must always hold, and then the others that neither SPEC.md nor README.md gives. A numbered fault is one of README.md's [known faults](README.md#known-faults).

## Rules that must always hold

Who may do what:
- A visitor, or someone who is waiting to be let in, sees no problems and no people.
- A student sees the posted problems, their own work, and other students' names, points and numbers of problems solved. They never see another's email address, who else gave up or opened a solution, or a hidden problem, apart from its statement and points on a paper that they've sat. They learn nothing of a contest unless they're its entrant and it has been started on the site, though the standings show the practice points that it adds, like any others.
- A teacher sees everything. Only a teacher changes a family, a problem or a contest, or renames anyone, which changes nothing but the name. An admin is a teacher who also gives out roles.
- Only a student answers, gives up, opens a solution or opens a paper, and only for themselves.
- Nobody who could read solutions as a teacher or an admin becomes a student afterwards, by any series of steps.

Solutions and points:
- A student never sees a problem's solution or its answer before solving it or giving up, and never sees a solution without that being recorded.
- Only the right answer earns a problem's points, and only once, whether it's given in practice or in a contest. A student's total is just the points of the problems that they solved.
- Giving up forfeits the problem's points for good. Not even an admin can undo it, and nor can a right answer in a contest.
- Every wrong answer stays counted.
- A try from before a problem's answers changed is always shown apart, and never struck out or called wrong. Until the student answers again, nothing that they're sent shows whether it matches the changed answer, short of the solution itself if they give up and open it, or a published mark for the same answer in a contest.
- A contest only adds practice points once it's published, and only for a student's own answers that were published as right. It's never a try in practice, and its marks, scores and places don't depend on practice.

Exposure:
- Whoever has opened a solution counts as exposed to that problem's whole family, once, however many of its solutions they open. That's never taken back, however the problems are regrouped.
- Nobody counts as exposed to a family without having opened a solution whose problem is or was in it, or in a family that was merged into it. So a contest exposes nobody.
- In a contest's ranking, every family that has a problem is ranked, and never comes after one that fewer entrants are new to. Each ticked current student counts once.
- Each ranked family names exactly the entrants who are exposed to it. It names apart, once each, just the fresh entrants who have sat a problem that's now in it. Fault 4 can garble how those names are shown.

Contests:
- A contest is planned, running, ended and then published, or else planned and then held on paper. It never goes back, and it ends when its time is up, even if the server is down.
- Once it's no longer planned, its paper's problems, order, statements and points are fixed, and nobody is unticked. A latecomer can only be ticked while it runs.
- A student sees a paper only as its entrant, after the start, and never without being recorded as having sat it. That record is never removed, so a contest that anyone has sat can't be deleted.
- While a contest runs, its entrants can't get a solution or learn how an answer is marked. Practice and their earlier contests' results are closed to them, whether or not they open the paper, and their practice points don't change.
- No contest answer changes after the end, and no mark or place after publishing.
- A contest never shows a student a problem's title, family, answer or solution, or another's results, and shows their own marks only once it's published.

Writing, printing and finding problems:
- A formula is printed whole, unless one piece of it is wider than the page by itself.
- An unsaved problem stays on its teacher's device until they save it, cancel or sign out, or until six months after they last changed it, and no other account is shown it. There's one such draft for each family's new problem and for each problem's edit. One that's open in another tab is offered, with Continue here. One whose family or problem has gone is shown at the editor's address, to copy or discard, and the Families screen links to it.
- Choosing a topic lists all of its ranked families and no others, with the order and places that they have in the whole ranking.

## Other rules that a user would notice

People:
- The page asks before making a student or a newcomer a teacher or an admin, and says that it can't be undone. Fault 3 breaks this rule. The refusal to make them a student again says that they can be disabled instead. Someone who hasn't accepted their invitation has read nothing, so their role can still be corrected. In data from releases that kept no history of roles, it goes by each person's present role.
- A teacher may rename any current student, with the same limits as on joining.
- Two students may have one name. While two current students' names read the same, compared as family names are, teachers see each one's email address beside the name, in every list and record of students.
- Someone who is disabled or stops being a student drops out of the standings, the entrants and the lists of names, and comes back with their record if that's undone. The Problems table's counts still include them, and so do the results of a contest that they sat.

Answers:
- Capitals, invisible characters and spaces don't matter in an answer, apart from a space between two digits. A hyphen, an en dash and a minus sign are the same. Numbers match by exact value, so 1/2, 0.5 and 2/4 are one answer, and so are 5,040 and 5040. With a space beside its comma, "10, 100" is a list, which matches 10,100 but not 10100. A teacher has to list forms such as 1 1/2, 1/-2 and 50% under Also accept.
- A new or changed Answer is refused if it has a backslash, or both starts and ends with a dollar, ignoring spaces around it. Also accept may hold anything. An Answer that an earlier release saved that way is marked as it's written, and can stay while the other fields are edited.
- A wrong answer costs no points. The third on a problem brings a pause of a minute, and each later one a minute more, up to ten. Teachers see a student's last five.
- Correcting or rewriting a problem marks no practice answer again, so those who finished it keep their result, their points and its solution. An edit to the text of its answer, or of its other accepted answers, puts a notice on its screen for each student who has tried it and not finished. The notice stays until their next try, even if the old answer is put back, and doesn't end a pause. To tell students of an edit from a release that didn't record them, edit the accepted answers again.

Problems and families:
- Hiding a problem takes it and its solution out of every student's practice. Their points and exposure stay.
- A problem can't be deleted once a student has tried it, or while it's on a contest's paper, which is for good once anyone has sat that. A family can only be deleted when it's empty.
- No two families have names that differ only in capitals, extra spaces, the kind of dash or invisible characters. Topics that differ only in those ways are one topic in every menu, filter and search of topics, and have one color. A menu shows one of the spellings, and each family keeps its own.
- Once a teacher has picked a problem's new family, a warning names the current students who are exposed to the old one and still wouldn't be exposed to the new one, if there are any. If that list hasn't arrived yet, or changes meanwhile, the teacher is asked to check it and press again.

Planning a contest:
- Unlocking a solution without opening it isn't exposure. The ranking names those students apart, because they could open it at any time.
- Families that are equally fresh share a place. Of those, the one that fewer fresh entrants have sat is listed first, then the one that fewer have unlocked, and then they go by name.
- A ranking always shows today's exposure and sittings, even after the contest's date, and counts that contest's own sittings too. A paper's cautions count every entrant who has sat the problem's family, fresh or not. Putting a problem on a paper doesn't hide it.
- A contest's title and date can be edited at any stage. A fixed paper is printed with its fixed statements and points, and the problems' present solutions.

Holding a contest:
- A contest runs for 1 to 300 minutes. A start or a recording is refused if the contest has just been changed, and publishing if a problem's answers or title have, and the teacher presses again.
- The page asks before each of a contest's steps, and before ticking a latecomer. Fault 1 breaks this rule, and fault 2 makes the question about a class untrue.
- A contest that's recorded as held on paper has no results. Anyone who is ticked but isn't a student just then is left out of it for good.
- An entrant saves one answer to each problem, of up to 100 characters. A blank one clears it, and one that's typed but not saved at the end doesn't count.
- Between the end and publishing, those who sat a contest can read its paper and their saved answers, with no marks. While they're in another contest that's running, they can't. They may sit two at once, and the standings stay open.
- Contest answers are marked as in practice, for full points or none, by the problems' present answers until publishing. Teachers' results go by place and then name. Equal scores share a place, and entrants who haven't sat it come last, as absent.
- After publishing, a student who sat it sees the paper, their answers, marks and score, and their place out of how many sat. An absent entrant sees only its title.
- The credits that publishing gives, which README.md describes, go to everyone who sat, even if they're paused, disabled or no longer a student. A credit that's waiting for another contest to end doesn't show in teachers' records or rankings, any more than in the standings. The question before publishing says that right answers will count in practice, and a student's results say how many practice points were added in all, if any.
