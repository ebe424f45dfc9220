# Notes

## Open questions
The brief is silent on these. Each has the answer that the app gives today.

1. **Who may join?** A student with a second account could give up there and solve here. So anyone may make an account, but sees nothing until a teacher lets them in.
2. **What does regrouping do to exposure?** When a problem moves, those who opened its solution count as exposed to its new family, and stay exposed to the old one. Those who opened only another solution in the old family don't follow it. When two families are merged, everyone who was exposed to either is exposed to the result.
3. **Is a student exposed if they solve or give up, but never open the solution?** No, since the brief counts openings. The ranking names them apart, because they could open it at any time.
4. **What about a teacher who is later made a student?** What teachers read isn't recorded, so it doesn't count as exposure.

## Rules that must always hold
Who may do what:
- A visitor, or someone who is waiting to be let in, sees no problems and no people.
- A student sees the posted problems, their own work, and other students' names, points and numbers of problems solved. They never see who else gave up or opened a solution, a hidden problem, or anything about a contest.
- A teacher sees everything, and may change any family, problem or contest. Nobody else may change those.
- Only a student answers, gives up or opens a solution, and only for themselves.
- An admin is a teacher who also gives out roles.

Solutions and points:
- A student never sees a problem's solution or its answer before solving it or giving up.
- A student never sees a solution without that being recorded.
- Only the right answer earns a problem's points, and only once.
- Every wrong answer stays counted.
- A student's total is just the points of the problems that they solved.
- Giving up forfeits the problem's points for good. Not even an admin can undo it.

Exposure:
- Whoever has opened a solution counts as exposed to that problem's whole family.
- Exposure is never taken back, however the problems are regrouped.
- Nobody counts as exposed to a family without having opened a solution whose problem is or was in it, or in a family that was merged into it.
- Each student is counted once for each family, however many of its solutions they open.
- In a contest's ranking, a family never comes after one that fewer entrants are new to, and it names exactly the entrants who are exposed to it. Each ticked current student counts once, and every family that has a problem is ranked.

## Other rules that a user would notice
- Capitals, invisible characters and spaces don't matter in an answer, apart from a space between two digits. A hyphen, an en dash and a minus sign are the same. Numbers match by exact value, so 1/2, 0.5 and 2/4 are one answer, and so are 5,040 and 5040. With a space beside its comma, "10, 100" is a list, which matches 10,100 but not 10100. A teacher can list other answers to accept, and has to for forms such as 1 1/2, 1/-2 and 50%.
- A wrong answer costs no points. The third on a problem brings a pause of a minute, and each later one a minute more, up to ten. Teachers see a student's last five.
- A student keeps the points that a problem had when they solved it. Correcting an answer marks nothing again, and gives back nothing that was given up.
- Hiding a problem takes it and its solution away from every student. Their points and exposure stay.
- A problem can't be deleted once a student has tried it, or while it's on a contest's paper. A family can only be deleted when it's empty, and no two have names that differ only in capitals, extra spaces, the kind of dash or invisible characters.
- Families that are equally fresh share a place. Of those, the one that fewer entrants have unlocked is listed first, and then they go by name. An empty family isn't ranked.
- A ranking always shows today's exposure, even after the contest's date. Putting a problem on a paper neither hides it nor exposes anyone.
- Someone who is disabled or stops being a student drops out of the standings, the entrants and the lists of names, and comes back with their record if that's undone. The Problems table's counts still include them.
- The standings leave out students who have no points.
