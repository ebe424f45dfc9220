# Notes

## Open questions
None.

## Rules that must always hold
Who may do what:
- A visitor, or someone who is waiting to be let in, sees no problems and no people.
- A student sees the posted problems, their own work, and other students' names, points and numbers of problems solved. They never see another's email address, who else gave up or opened a solution, or a hidden problem, apart from its statement and points on a paper that they've sat. They learn nothing of a contest unless they're its entrant and it has been started on the site, though the standings show the practice points that it adds, like any others.
- A teacher sees everything, and may change any family, problem or contest. Nobody else may change those.
- Only a student answers, gives up, opens a solution or opens a paper, and only for themselves.
- Only a teacher renames anyone, and renaming a student changes nothing but their name.
- An admin is a teacher who also gives out roles.
- Nobody who could read solutions as a teacher or an admin becomes a student afterwards, by any series of steps.

Solutions and points:
- A student never sees a problem's solution or its answer before solving it or giving up.
- A student never sees a solution without that being recorded.
- Only the right answer earns a problem's points, and only once, whether it's given in practice or in a contest.
- Every wrong answer stays counted.
- A try from before a problem's answers changed is always shown apart, and never struck out or called wrong.
- Until a student answers again, nothing that they're sent shows whether an earlier try matches the changed answer, short of the solution itself if they give up and open it, or a published mark for the same answer in a contest.
- A student's total is just the points of the problems that they solved.
- Giving up forfeits the problem's points for good. Not even an admin can undo it, and nor can a right answer in a contest.

Exposure:
- Whoever has opened a solution counts as exposed to that problem's whole family.
- Exposure is never taken back, however the problems are regrouped.
- Nobody counts as exposed to a family without having opened a solution whose problem is or was in it, or in a family that was merged into it.
- Each student is counted once for each family, however many of its solutions they open.
- In a contest's ranking, a family never comes after one that fewer entrants are new to, and it names exactly the entrants who are exposed to it. Each ticked current student counts once, and every family that has a problem is ranked.
- Sitting a contest isn't exposure. Each family names apart, once each, just the fresh entrants who have sat a problem that's now in it.

Contests:
- A contest is planned, running, ended and then published, or else planned and then held on paper. It never goes back, and it ends when its time is up, even if the server is down.
- Once it's no longer planned, its paper's problems, order, statements and points are fixed, and nobody is unticked. A latecomer can only be ticked while it runs.
- A student sees a paper only as its entrant, after the start, and never without being recorded as having sat it. That record is never removed, so a contest that anyone has sat can't be deleted.
- While a contest runs, its entrants can't get a solution or learn how an answer is marked. Practice and their earlier contests' results are closed to them, whether or not they open the paper, and their practice points don't change.
- No contest answer changes after the end, and no mark or place after publishing.
- A contest never shows a student a problem's title, family, answer or solution, or another's results, and shows their own marks only once it's published.
- A contest adds no practice points before it's published.
- A contest only gives a student practice points for their own answers that were published as right.
- A contest is never a try in practice, and exposes nobody. Its marks, scores and places don't depend on practice.

Writing, printing and finding problems:
- A formula is printed whole, unless one piece of it is wider than the page by itself.
- An unsaved problem stays on its teacher's device until they save it, cancel or sign out, or until six months after they last changed it. No other account is shown it.
- Choosing a topic lists all of its ranked families and no others, with the order and places that they have in the whole ranking.

## Other rules that a user would notice
- Anyone may make an account, but waits until a teacher lets them in, since a student with two could give up in one and solve in the other.
- The page asks before making a student or a newcomer a teacher or an admin, and says that it can't be undone. They can be disabled instead, and the refusal to make them a student says so. Someone who hasn't accepted their invitation has read nothing, so their role can still be corrected. Earlier releases kept no history of roles, so in their data it goes by each person's present role.
- A teacher may rename any current student, with the same limits as on joining.
- Two students may have one name. While two current students' names read the same, compared as family names are, teachers see each one's email address beside the name, in every list and record of students.
- Capitals, invisible characters and spaces don't matter in an answer, apart from a space between two digits. A hyphen, an en dash and a minus sign are the same. Numbers match by exact value, so 1/2, 0.5 and 2/4 are one answer, and so are 5,040 and 5040. With a space beside its comma, "10, 100" is a list, which matches 10,100 but not 10100. A teacher can list other answers to accept, and has to for forms such as 1 1/2, 1/-2 and 50%.
- A new or changed Answer is refused if it has a backslash, or both starts and ends with a dollar, ignoring spaces around it. Also accept may hold anything. An Answer that an earlier release saved that way is marked as it's written, and can stay while the other fields are edited.
- A wrong answer costs no points. The third on a problem brings a pause of a minute, and each later one a minute more, up to ten. Teachers see a student's last five.
- A student keeps the points that a problem had when they solved it. Correcting an answer marks nothing again, and gives back nothing that was given up.
- Any edit to the text of a problem's answer, or of its other accepted answers, puts a notice on that problem's screen for each student who has tried it and not finished. It stays until their next try, even if the old answer is put back. Their count of tries and their pause stay, and other edits bring no notice. Earlier releases didn't record such edits, so to tell students of one, edit the accepted answers again.
- A tab or a no-break space before a dollar counts as a space, so that dollar can't close a formula.
- Rewriting a problem leaves its results and its solution with those who finished it.
- The editor has a draft for each family's new problem and for each problem's edit, and signing out discards them all. A draft that's open in another tab is offered, with Continue here.
- If a draft's family is merged or deleted, or its problem is deleted, what was typed is still shown at the editor's address, to copy or discard. The Families screen links to it.
- Hiding a problem takes it and its solution out of every student's practice. Their points and exposure stay.
- A problem can't be deleted once a student has tried it, or while it's on a contest's paper, which is for good once anyone has sat that. A family can only be deleted when it's empty, and no two have names that differ only in capitals, extra spaces, the kind of dash or invisible characters.
- Topics that would count as the same family name are one topic in every menu, filter and search of topics, and have one color. A menu shows one of the spellings, and each family keeps its own.
- Unlocking a solution without opening it isn't exposure. The ranking names those students apart, because they could open it at any time.
- When a problem moves, those who opened its solution count as exposed to its new family, and stay exposed to the old one. Those who opened only another solution in the old family don't follow it. When two families are merged, everyone who was exposed to either is exposed to the result.
- Once a teacher has picked a problem's new family, a warning names the current students who are exposed to the old one and still wouldn't be exposed to the new one, if there are any. If that list hasn't arrived yet, or changes meanwhile, the teacher is asked to check it and press again.
- Families that are equally fresh share a place. Of those, the one that fewer fresh entrants have sat is listed first, then the one that fewer have unlocked, and then they go by name. An empty family isn't ranked.
- A ranking always shows today's exposure and sittings, even after the contest's date, and counts that contest's own sittings too. A paper's cautions count every entrant who has sat the problem's family, fresh or not. Putting a problem on a paper neither hides it nor exposes anyone.
- Someone who is disabled or stops being a student drops out of the standings, the entrants and the lists of names, and comes back with their record if that's undone. The Problems table's counts still include them, and so do the results of a contest that they sat.
- The standings leave out students who have no points.
- A contest needs an entrant and a problem to be started, for 1 to 300 minutes, or to be recorded as held on paper. The page asks before each step, and before ticking a latecomer. A start or a recording is refused if the contest has just been changed, and publishing if a problem's answers or title have, and the teacher presses again.
- An entrant saves one answer to each problem, of up to 100 characters. A blank one clears it, and one that's typed but not saved at the end doesn't count.
- Between the end and publishing, those who sat a contest can read its paper and their saved answers, with no marks. While they're in another contest that's running, they can't. They may sit two at once, and the standings stay open.
- Contest answers are marked as in practice, for full points or none, by the problems' present answers until publishing. Teachers' results go by place and then name. Equal scores share a place, and entrants who haven't sat it come last, as absent.
- After publishing, a student who sat it sees the paper, their answers, marks and score, and their place out of how many sat. An absent entrant sees only its title.
- Publishing counts each right answer as solving its problem in practice, if that's posted just then, for the points that it's then worth in practice. That goes for everyone who sat, even if they're paused, disabled or no longer a student, but not for a problem that they've already solved or given up. Posting a problem later adds nothing, and nor does a contest that an earlier release published.
- Someone who is an entrant of a running contest at publishing gets those points once none of theirs is running, since the standings would tell them how their answers were marked. What they'll get is fixed at publishing. Until then, teachers' records and rankings don't show it either.
- The question before publishing says that right answers will count in practice. A student's results say how many practice points the contest added in all, if any.
- Everyone who is an entrant when a contest is recorded as held on paper has sat it. Anyone who is ticked but isn't a student just then is left out of it for good. It has no results.
- A contest's title and date can be edited at any stage. A fixed paper is printed with its fixed statements and points, and the problems' present solutions.
