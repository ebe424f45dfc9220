// The dialogs that add a family and rename one, and the field that picks one.
import editing { Draft }
import text_search
import widgets/combobox { SearchableSelect }
import ../../share/topics
import ../../src/families { Details, ListedFamily }
import ./form_dialog { FormDialog }
import ./layout { Field }

pub view NewFamilyDialog(on.add: Text, on.close) {
  var draft = Draft<Details>.blank()

  <FormDialog
    label="New family"
    accept="Add family"
    edits={edit @draft}
    key={1}
    on.submit={
      id = await Server.families.add(form)
      await on.add(id)
    }
    on.close={on.close()}
  >
    <h2>"New family"</h2>
    <FamilyFields details={edit @draft}/>
  </FormDialog>
}

pub view RenameDialog(family: ListedFamily, on.close) {
  var draft = Draft.of(family.details)

  <FormDialog
    label="Rename this family"
    accept="Save"
    edits={edit @draft}
    key={family.id}
    on.submit={
      await Server.families.update(family.id, form)
      await on.close()
    }
    on.close={on.close()}
  >
    <h2>"Rename this family"</h2>
    <FamilyFields details={edit @draft}/>
  </FormDialog>
}

view FamilyFields(edit details: Draft<Details>) {
  live listed = Server.families.list()
  live choices = topics.choices((@listed else []).map(family => family.details.topic))

  <div>
    <label>
      "Name"
      <input aria-label="Name" value={edit @details.name} required autofocus autocomplete="off"/>
      <small>"Students see this, so don't give the method away."</small>
    </label>
  </div>
  <Field
    label="Topic"
    value={edit @details.topic}
    list="topics"
    placeholder="Such as Geometry"
    required
  />
  <datalist id="topics">
    for choice in @choices { <option value={choice.label}></option> }
  </datalist>
}

// `on.pick` gets the id of the family that's named in the field, or none if no family is.
pub view FamilyPicker(name: HtmlName, label: Str, except_id: Str = "", on.pick: Text?) {
  var typed = ""
  live listed = Server.families.list()
  live options = @listed.map(all => {
    all
      .filter(
        family => family.id != except_id and text_search.contains(family.details.name, @typed)
      )
      .map(family => combobox.Option { value: family.id, label: family.details.name })
  })

  fn id_of(words: Str) -> Text? {
    (try @listed).first_where(family => family.id != except_id and family.details.name == words)?.id
  }

  <div>
    <label>
      {label} <SearchableSelect
        name={name}
        options={@options}
        on.search={
          @typed = value
          on.pick(id_of(value))
        }
        on.change={on.pick(id_of(value))}
        placeholder="Type a family's name"
        required
      />
    </label>
  </div>
}
