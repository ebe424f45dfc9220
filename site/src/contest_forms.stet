// The dialogs that add a contest and edit one.
import editing { Draft }
import router
import widgets/dialog { Dialog }
import ../../src/contests { Heading, Summary }
import ./layout { Field }

pub view NewContestDialog(on.close) {
  <Dialog aria-label="New contest" on.close={on.close()}>
    <form
      on.submit={
        id = await Server.contests.add(form)
        router.push("/contests/{id}")
      }
    >
      <h2>"New contest"</h2>
      <Field label="Title" name="title" required autofocus autocomplete="off"/>
      <Field label="Date, if you know it" name="date" type="date"/>
      <footer>
        <button type="button" on.click={on.close()}>"Cancel"</button>
        <button class="primary">"Start planning"</button>
      </footer>
    </form>
  </Dialog>
}

pub view EditContestDialog(contest: Summary, on.close) {
  var draft = Draft.of(contest.heading)

  <Dialog aria-label="Edit this contest" on.close={on.close()}>
    <form
      edits={edit @draft}
      key={contest.id}
      on.submit={
        await Server.contests.update(contest.id, form)
        await on.close()
      }
    >
      <h2>"Edit this contest"</h2>
      <Field label="Title" value={edit @draft.title} required autofocus autocomplete="off"/>
      <Field label="Date, if you know it" value={edit @draft.date} type="date"/>
      <footer>
        <button type="button" on.click={on.close()}>"Cancel"</button>
        <button class="primary">"Save"</button>
      </footer>
    </form>
  </Dialog>
}
