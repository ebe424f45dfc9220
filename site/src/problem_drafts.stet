// The whole life of an unsaved problem, which is the only kind of draft that the page keeps.
//
// It begins with `drafts.Autosave`, which has to be in each of problem_editor.stet's two forms.
// That stores what's typed on the device, under the teacher's account and the editor's address, and
// puts it back when that editor is next opened. It's erased once it's saved, or after six months.
// The rest is below: Cancel and signing out erase it too, and it can still be read if a colleague
// takes its editor away.
import calls
import drafts
import ../../src/families { ListedFamily }

// ## In the editor

// Without the reset, the draft would be back when the editor is next opened.
pub view CancelDraft(on.cancel) {
  <button
    type="button"
    on.click={
      form.reset()
      on.cancel()
    }
  >
    "Cancel"
  </button>
}

// ## Once its family or its problem has gone

// The editor's query is then refused, so the error page shows what was typed, to copy or discard.
pub view DraftWithoutEditor() { <drafts.UnsavedDrafts/> }

// No other link leads to such an editor's address, so the Families screen has these.
pub view StrandedDrafts(listed: [ListedFamily]) {
  for draft in drafts.on_other_screens() key draft.id {
    if not has_editor(draft.path, listed) and safe_href(draft.path) is some(address) {
      <p class="alert warning">
        "You have an unsaved draft whose family or problem has gone."
        <a href={address}>"Read the draft"</a>
      </p>
    }
  }
}

// A draft's path is /families/ID/new-problem or /problems/ID/edit, and its editor works for as long
// as that id exists. Ids are long and random, so no other id can turn up in the path by chance.
fn has_editor(path: Str, listed: [ListedFamily]) -> Bool {
  listed.any(family => path.contains(family.id) or family.problems.any(it => path.contains(it.id)))
}

// ## At sign-out

// The setting `erase_unsent_at_sign_out` isn't used, since it also erases the drafts when a session
// runs out.
pub fn discard_all() {
  for draft in drafts.all { drafts.discard(draft) }
}

// `discard` leaves a draft whose save is still on its way. Drafts are all that this area holds.
task erase_drafts_being_sent {
  await calls.at_sign_out(() => {
    for key in Storage.keys(:unsent) { _ = Storage.set(:unsent, key, none) }
  })
}
