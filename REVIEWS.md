# Reviews

## 2027-01-08, at 9633bba

I found four bugs, all on the page, and none in points, exposure or who may read a solution.

**What I tried**
- **The built server,** with 492 students, 800 problems and about 74,000 opened solutions. All of them sat a contest of 30 problems, which I published while 400 were in a second one. I killed the server, and restarted it after the second had ended. Every student's points rose by just what their results said. Publishing took 0.1 s, and the ranking 0.3 s. A visitor and a student were refused the seven teachers' routes that I called.
- **The page, in scenes:** two contests at once, one student in two tabs, lost replies, slow and offline saves, a save across the end, a restart during a save, blank and over-long answers, publishing while a student is giving up, an entrant who becomes a teacher, the editor's drafts, math beside prices, and random clicks.
- **Not tried:** hundreds of pages open at once, a real printer, and an earlier release's data.

### Bugs, worst first

**1. The editor loses an unsaved problem without a word.**
- Input: a teacher opens Add a problem, fills in the title, problem, answer and worked solution, and doesn't save, cancel or sign out. Then they do one of these, and open that screen again:
  - (a) close the tab, and come back 25 hours later
  - (b) leave the tab in the background for 25 hours, and reload it
  - (c) click Problems in the menu, close the tab, and come back at once
- Right answer: the draft is there. NOTES.md says "The editor keeps its unsaved draft on the device, until it's saved or the teacher signs out."
- What it did: each time the form was empty, with no notice. With 23 hours in (a), the draft came back. Edit a problem loses its changes in (a) too. Going to another screen and returning by links also empties the form, though a notice then quotes the four fields run together.

**2. A price on the line before a formula changes the problem that students read.**
- Input: this statement.

      A ticket costs $5.
      $$2x + 3 = 13$$
      Find $x$.
- Right answer: "A ticket costs $5.", and then 2x + 3 = 13 on its own line, as the editor's hint says of `$$`. A bare price is meant to work: `Ann has $12. $n$ friends share it.` is shown rightly.
- What it did: the student's screen read "A ticket costs 5.2x + 3 = 13$", which is a different equation, and nothing was marked in red. The printed paper does the same. With a new line after `$12.`, the other example reads "Ann has 12.n$ friends share it." On one line, `Tickets cost $5 each ($n$ of them).` reads "Tickets cost 5each(n$ of them)." Writing `\$` avoids it, but the editor doesn't say so.

**3. A tick that arrives just after the start enters latecomers for good, without asking.**
- Input: Autumn is planned. Tom ticks the class 9B on a slow connection, where his request takes 2 seconds, and Tess starts Autumn meanwhile. Being offline for a moment does the same.
- Right answer: Tom is asked, or his tick is refused. NOTES.md says that the page asks "before ticking a latecomer", and he made a tick that could be taken back.
- What it did: all of 9B became entrants of the running contest, with no question or notice. They can't be unticked, and their practice was closed.

**4. "Enter everyone in “9B” late?" doesn't enter everyone in 9B.**
- Input: bo, bob and cy are in 9B, and a contest is running without them. The teacher types "bo" in Find a student, ticks 9B, and answers that question with Enter them.
- Right answer: all three are entered, or the question names just the two who will be.
- What it did: it left cy out, and showed 9B as wholly ticked while the search stayed.

### For the owner to decide

I saw each of these. They follow NOTES.md or the ticket, but could hurt someone.
1. **Rewriting a problem before publishing marks the old paper by the new answer.** The paper asked about ten people, and Ann saved 45 and Bo 55. After the end, the teacher rewrote it for eleven people, with the answer 55. Bo came first and got the practice points, for good, and the paper prints "ten people" with "Answer: 55". The editor doesn't say that the problem is on an unpublished paper, and the results don't say that its statement has changed. Should either warn?
2. **The standings give away a classmate's marks.** With problems worth 1, 2 and 4, Ann saw Bo go from nothing to 5 points from 2 problems at publishing, which says just which answers were right. Is that acceptable beside "A contest never shows a student … another's results"?
3. **A problem that's hidden at publishing never earns its points, and the results screen doesn't say which are hidden.** I hid one while the question before publishing was open. Publishing went through, and Ann's right answer added nothing. Should the question name the problems that will count?
4. **Giving up between the end and publishing forfeits a right contest answer's points.** Ann saved 45, and gave the problem up after the end. Her results said Right, and nothing about the missing points. The ticket says that each right answer counts, and SPEC.md that giving up is for good. Should her results say why?
5. **Points that wait for another contest are invisible to teachers.** After publishing, Ann's record said "0 points" and "They haven't tried a problem yet" until her other contest ended. The ticket has them arrive at publishing. Should the record show that they're waiting?
6. **Capitals never matter, even in a formula.** "2r + R" was marked right for the answer "2R + r", and a teacher can't turn that off. Should they be able to?
