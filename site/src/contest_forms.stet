// The dialogs that add a contest and edit one.
import editing { Draft }
import router
import ../../src/contests { Summary }
import ./form_dialog { FormDialog }
import ./layout { Field }

pub view NewContestDialog(on.close) {
  <FormDialog
    label="New contest"
    accept="Start planning"
    on.submit={
      id = await Server.contests.add(form)
      router.push("/contests/{id}")
    }
    on.close={on.close()}
  >
    <h2>"New contest"</h2>
    <Field label="Title" name="title" required autofocus autocomplete="off"/>
    <Field label="Date, if you know it" name="date" type="date"/>
  </FormDialog>
}

pub view EditContestDialog(contest: Summary, on.close) {
  var draft = Draft.of(contest.heading)

  <FormDialog
    label="Edit this contest"
    accept="Save"
    edits={edit @draft}
    key={contest.id}
    on.submit={
      await Server.contests.update(contest.id, form)
      await on.close()
    }
    on.close={on.close()}
  >
    <h2>"Edit this contest"</h2>
    <Field label="Title" value={edit @draft.title} required autofocus autocomplete="off"/>
    <Field label="Date, if you know it" value={edit @draft.date} type="date"/>
  </FormDialog>
}
