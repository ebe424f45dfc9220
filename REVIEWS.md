# Reviews

Still open are bugs 3 and 4 of the first review, and bugs 3 and 5 of the second. The other bugs have been fixed. An answer in TeX is now refused, and on the other questions the owner keeps the rules as they are.

## 2027-01-08, at 9633bba

I found four bugs, all on the page, and none in points, exposure or who may read a solution.

**What I tried**
- **The built server,** with 492 students, 800 problems and about 74,000 opened solutions. All of them sat a contest of 30 problems, which I published while 400 were in a second one. I killed the server, and restarted it after the second had ended. Every student's points rose by just what their results said. Publishing took 0.1 s, and the ranking 0.3 s. A visitor and a student were refused the seven teachers' routes that I called.
- **The page, in scenes:** two contests at once, one student in two tabs, lost replies, slow and offline saves, a save across the end, a restart during a save, blank and over-long answers, publishing while a student is giving up, an entrant who becomes a teacher, the editor's drafts, math beside prices, and random clicks.
- **Not tried:** hundreds of pages open at once, a real printer, and an earlier release's data.

### Bugs, worst first

**1. The editor loses an unsaved problem without a word.**
- Input: a teacher opens Add a problem, fills in the title, problem, answer and worked solution, and doesn't save, cancel or sign out. Then they do one of these, and open that screen again:
  - (a) close the tab, and come back 25 hours later
  - (b) leave the tab in the background for 25 hours, and reload it
  - (c) click Problems in the menu, close the tab, and come back at once
- Right answer: the draft is there. NOTES.md says "The editor keeps its unsaved draft on the device, until it's saved or the teacher signs out."
- What it did: each time the form was empty, with no notice. With 23 hours in (a), the draft came back. Edit a problem loses its changes in (a) too. Going to another screen and returning by links also empties the form, though a notice then quotes the four fields run together.

**2. A price on the line before a formula changes the problem that students read.**
- Input: this statement.

      A ticket costs $5.
      $$2x + 3 = 13$$
      Find $x$.
- Right answer: "A ticket costs $5.", and then 2x + 3 = 13 on its own line, as the editor's hint says of `$$`. A bare price is meant to work: `Ann has $12. $n$ friends share it.` is shown rightly.
- What it did: the student's screen read "A ticket costs 5.2x + 3 = 13$", which is a different equation, and nothing was marked in red. The printed paper does the same. With a new line after `$12.`, the other example reads "Ann has 12.n$ friends share it." On one line, `Tickets cost $5 each ($n$ of them).` reads "Tickets cost 5each(n$ of them)." Writing `\$` avoids it, but the editor doesn't say so.

**3. A tick that arrives just after the start enters latecomers for good, without asking.**
- Input: Autumn is planned. Tom ticks the class 9B on a slow connection, where his request takes 2 seconds, and Tess starts Autumn meanwhile. Being offline for a moment does the same.
- Right answer: Tom is asked, or his tick is refused. NOTES.md says that the page asks "before ticking a latecomer", and he made a tick that could be taken back.
- What it did: all of 9B became entrants of the running contest, with no question or notice. They can't be unticked, and their practice was closed.

**4. "Enter everyone in “9B” late?" doesn't enter everyone in 9B.**
- Input: bo, bob and cy are in 9B, and a contest is running without them. The teacher types "bo" in Find a student, ticks 9B, and answers that question with Enter them.
- Right answer: all three are entered, or the question names just the two who will be.
- What it did: it left cy out, and showed 9B as wholly ticked while the search stayed.

### For the owner to decide

I saw each of these. They follow NOTES.md or the ticket, but could hurt someone.
1. **Rewriting a problem before publishing marks the old paper by the new answer.** The paper asked about ten people, and Ann saved 45 and Bo 55. After the end, the teacher rewrote it for eleven people, with the answer 55. Bo came first and got the practice points, for good, and the paper prints "ten people" with "Answer: 55". The editor doesn't say that the problem is on an unpublished paper, and the results don't say that its statement has changed. Should either warn?
2. **The standings give away a classmate's marks.** With problems worth 1, 2 and 4, Ann saw Bo go from nothing to 5 points from 2 problems at publishing, which says just which answers were right. Is that acceptable beside "A contest never shows a student … another's results"?
3. **A problem that's hidden at publishing never earns its points, and the results screen doesn't say which are hidden.** I hid one while the question before publishing was open. Publishing went through, and Ann's right answer added nothing. Should the question name the problems that will count?
4. **Giving up between the end and publishing forfeits a right contest answer's points.** Ann saved 45, and gave the problem up after the end. Her results said Right, and nothing about the missing points. The ticket says that each right answer counts, and SPEC.md that giving up is for good. Should her results say why?
5. **Points that wait for another contest are invisible to teachers.** After publishing, Ann's record said "0 points" and "They haven't tried a problem yet" until her other contest ended. The ticket has them arrive at publishing. Should the record show that they're waiting?
6. **Capitals never matter, even in a formula.** "2r + R" was marked right for the answer "2R + r", and a teacher can't turn that off. Should they be able to?

## 2027-01-08, a second review, at 33055ca

I looked where the review above didn't, and found five more bugs, all on the page. I found none in points, exposure, who may read a solution, or upgrading. The code hasn't changed since that review, so its bugs and questions are still open.

**What I tried,** all on the built server
- **Earlier releases' data.** I built 60eba5f, 08b7e76 and 2ebb42c, saved a small school with each, and started today's server on it. The standings, students, problems, people and ranking were unchanged. A contest published after the upgrade added its points, and one published before added none.
- **400 students at once,** with 450 problems and 24,000 opened solutions. A script asked for each one's screen every two seconds, as the page does, on a paper of 30 problems, in practice and in the standings. No answer took more than 0.08 s, and all 1,160 contest answers were kept.
- **The page, in Chromium:** printing to PDF, with solutions, in dark mode and with a notice showing; a phone's width; a shared computer, and Back after signing out; being disabled during a contest; double clicks; leaving with a question open; two teachers editing one problem; moves; and odd names, topics and answers.
- **Accounts:** inviting twice, withdrawing, a teacher acting on an admin or an invited teacher, and ADMIN_EMAIL set to a student's address.
- **Not tried:** other browsers, a real phone, printer or mail relay, and the steps for deploying and backing up.

### Bugs, worst first

**1. The printed paper cuts off a long formula, and so asks a different question.**
- Input: put either statement on a paper, and print it on A4.
  - (a) `Find the mean of $100, 107, 114, 121, 128, 135, 142, 149, 156, 163, 170, 177, 184, 191, 198, 205, 212, 219, 226, 233, 240, 247, 254, 261, 268, 275, 282, 289, 296, 303$.`
  - (b) `Find the product of the roots of $$(x+1)(x+2)(x+3)(x+4)(x+5)(x+6)(x+7)(x+8)(x+9)(x+10)(x+11)(x+12) = 5040.$$`
- Right answer: the whole statement is printed, since a student can't scroll a sheet of paper.
- What it did: (a) shrank the whole page, and still ended at "261, 268, 2", with the full stop on the next line. That looks like a complete list, and has a different mean. (b) ended at "(x + 11)(x +", with a scroll bar printed under it and no right-hand side. Neither brought a warning. On a screen 390 pixels wide, (a)'s kind of formula also runs out of its card and widens the whole contest page, though a student can pan to it.

**2. When another teacher merges a family, a problem that's being written for it is thrown away.**
- Input: Tess opens Add a problem in the family Twin, and fills in every field. Before she saves, Tom merges Twin into Sums.
- Right answer: she still has her draft. NOTES.md says "The editor keeps its unsaved draft on the device, until it's saved or the teacher signs out."
- What it did: within three seconds, and with no click of hers, the editor was replaced by "That family has been deleted, or merged into another." A notice quoted the six fields run together. After a reload that was gone too, and Add a problem in Sums was empty. This breaks the same rule as bug 1 of the review above, but takes no wait and no leaving.

**3. One student's name can garble the others' names in the ranking.**
- Input: a student joins as "Abe" followed by U+202E, the invisible right-to-left override, and is let in. Abe, Ann and Noel open a solution in Sums, and are a contest's entrants.
- Right answer: "Seen by Abe, Ann, Noel". SPEC.md has the ranking name those who have opened a solution, and a student shouldn't be able to change how a classmate is named.
- What it did: the line read "Seen by AbeleoN ,nnA ,". His name looks like a plain "Abe" in the waiting list, in People and among the entrants, so the teacher can't see anything wrong with it. The page's text is in the right order, so this only shows in a picture.

**4. The ranking's topic filter leaves out a family of that topic.**
- Input: in New family, give Circles the topic "Geometry", and Angles "Geometry " with a space after it, as a phone's keyboard adds. Ann opens a solution in Circles. In a contest for Ann and Bo, choose the first Geometry under Topic.
- Right answer: Angles and then Circles. Both badges read "Geometry", and such a space doesn't matter in a class's name, or when families' names are compared.
- What it did: it listed only Circles, with 1 of 2 fresh, and left out Angles, with 2 of 2. The menu had two entries that both read "Geometry", and a third once another family had "geometry".

**5. Inviting a student again can make them a teacher without the question.**
- Input: Cy has been invited as a student, and hasn't accepted. Under Invite someone, an admin enters Cy's address with the role teacher, and presses Invite. Cy then accepts.
- Right answer: the admin is asked first. NOTES.md says "The page asks before making a student or a newcomer a teacher or an admin, and says that it can't be undone", and Make teacher in Cy's menu does ask.
- What it did: it said only "The invitation is on its way." Cy became a teacher, and making her a student again was refused.

### For the owner to decide

I saw each of these. They follow NOTES.md, but could hurt someone.
1. **A latecomer can read the paper's solutions during the contest, and then be entered.** While it ran, Bo gave up its only problem in practice and opened the solution. "Enter bo late?" didn't mention that, and nor did the results, where he came first. The ranking only counts him once he's ticked, which can't be undone. Should the question say what he has seen of the paper?
2. **Correcting an invited student's address loses what they've sat.** Cy was invited at a mistyped address, and was recorded as having sat a printed contest. The only way to correct an address is to withdraw the invitation, which asks nothing, and invite her again. The next ranking didn't name her as having sat the family, and she couldn't be added to that contest. Should withdrawing warn, or an invitation's address be editable?
3. **Some answers that read the same are marked wrong.** "Pascal’s", with the curly apostrophe that phones type, was wrong for "Pascal's". So were the full-width "４５" for 45, and "½" for 1/2. A teacher can list these, but would hardly think to, and a student who is refused may give up for good. Should they match?
4. **The editor accepts an answer in TeX, which the plain answer then doesn't match.** With the answer `$\frac{1}{2}$`, 1/2 was wrong. The hint just above the Answer field says to put math between dollars, and gives that very formula. Should the editor warn of dollars or a backslash in an answer?
