// Writing a problem and editing one, with a preview beside the fields. problem_drafts.stet says
// what becomes of one that isn't saved.
import drafts
import editing { Draft }
import router
import ../../src/families
import ../../src/problems { Content }
import ./layout { Field }
import ./parts { WorkedSolution }
import ./problem_drafts { CancelDraft }
import ./prose { Prose }
import ./shell { Shell }

view NewProblem(family_id: Text) at "/families/{family_id}/new-problem" in Shell {
  live family = await Server.families.one(family_id)
  var draft = Draft<Content>.blank().preset((edit new) => new.is_posted.set(true))

  <title>"New problem"</title>
  <h1>"New problem in {@family.details.name}"</h1>
  <form
    class="full-width"
    edits={edit @draft}
    key={family_id}
    on.submit={
      id = await Server.problems.add(family_id, form)
      router.push("/problems/{id}")
    }
  >
    <drafts.Autosave name="problem"/>
    <ContentFields content={edit @draft} on.cancel={router.push("/families/{family_id}")}/>
  </form>
}

view EditProblem(id: Text) at "/problems/{id}/edit" in Shell {
  live problem = await Server.problems.one(id)
  var draft = Draft.of(@problem.content)

  <title>"Edit a problem"</title>
  <hgroup>
    <h1>"Edit a problem"</h1>
    <p>
      "Those who have finished it keep their result and its solution. For a new variant, add another problem to the family."
    </p>
  </hgroup>
  <form
    class="full-width"
    edits={edit @draft}
    key={id}
    on.submit={
      await Server.problems.update(id, form)
      router.push("/problems/{id}")
    }
  >
    <drafts.Autosave name="problem"/>
    <ContentFields content={edit @draft} on.cancel={router.push("/problems/{id}")}/>
  </form>
}

const math_hint = `Put math between dollars, as in $x^2$, $\frac{1}{2}$ or $\sqrt{n}$. Use $$ for a line of its own. \$ always gives a dollar sign.`

view ContentFields(edit content: Draft<Content>, on.cancel) {
  <div class="columns editor">
    <div class="stack">
      <Field label="Title" value={edit @content.title} required autocomplete="off"/>
      <LongField label="Problem" hint={math_hint} value={edit @content.statement} required/>
      <div class="pair">
        <Field label="Answer" value={edit @content.answer} required autocomplete="off"/>
        <Field label="Points" type="number" value={edit @content.points} required/>
      </div>
      <LongField
        label="Also accept"
        hint="One on each line. Capitals don't matter, and 1/2 already matches 0.5."
        value={edit @content.also_accepted}
      />
      <LongField label="Worked solution" value={edit @content.working} required/>
      <label>
        <input type="checkbox" role="switch" checked={edit @content.is_posted}/>
        "Post it for practice"
      </label>
      <small class="muted">
        "Turn that off to hide a draft, or a variant that you're saving for a contest."
      </small>
      <div class="row">
        <button class="primary">"Save"</button>
        <CancelDraft on.cancel={on.cancel()}/>
      </div>
    </div>
    <aside class="stack" aria-label="Preview">
      <p class="muted">"Preview"</p>
      <div class="card stack statement">
        <h2>{@content.title.value() else "Untitled"}</h2>
        <Prose text={@content.statement.text()}/>
      </div>
      <WorkedSolution answer={@content.answer.text()} working={@content.working.text()}/>
    </aside>
  </div>
}

view LongField(label: Str, hint: Str = "", ...textarea) {
  <div>
    <label>{label} <textarea ...></textarea></label>
    if not hint.is_empty() { <small class="muted">{hint}</small> }
  </div>
}
