import page
import text_search
import unicode
import widgets/combobox { MultiSelect, Option }
import ../rules/document { Basis }
import ../rules/draft { Draft, Feature, FeatureId, GroupId }
import ./form_dialog { FormDialog, delete_from_draft, save_to_draft }

// One of the basis's features, or a new one for one of its groups.
pub type Subject = existing(FeatureId) | new_in(GroupId)

pub view FeatureForm(basis: Basis, subject: Subject, on.close) {
  var feature = match subject {
    :existing(id) => Feature { ..basis.draft.features[id], needs: basis.draft.needs_of(id) }
    :new_in(group) => Feature { name: "", group }
  }

  var search = ""
  var problem: Text? = none
  live existing: FeatureId? = if subject is :existing(id) { id } else { none }
  live others = basis.draft.features.keys().filter(other => other != @existing)

  fn save() {
    if not @search.is_blank() {
      @problem = "Pick “{@search}” from the list of needs, or clear it."
      return
    }

    id = @existing else page.uuid()
    typed = Feature {
      ..@feature,
      name: unicode.trim(@feature.name),
      clause: unicode.trim(@feature.clause),
    }

    @problem = save_to_draft(basis, (edit draft) => draft.put_feature(id, typed), () => on.close())
  }

  fn delete() {
    id = @existing else panic("a new feature has no Delete button")
    what = basis.draft.features[id].name
    delete_from_draft(basis, what, (edit draft) => draft.remove_feature(id), () => on.close())
  }

  <FormDialog
    title={if @existing is none { "New feature" } else { "Edit feature" }}
    problem={@problem}
    basis={basis}
    can_delete={@existing is not none}
    on.save={save()}
    on.delete={delete()}
    on.close={on.close()}
  >
    <label>"Name" <input autofocus value={edit @feature.name}/></label>
    <label>"Clause" <input value={edit @feature.clause}/></label>
    <label>"Note" <input value={edit @feature.note}/></label>
    <NeedsField
      draft={basis.draft}
      needs={edit @feature.needs}
      search={edit @search}
      candidates={@others}
    />
  </FormDialog>
}

view NeedsField(
  draft: Draft,
  edit needs: List<FeatureId>,
  edit search: Text,
  candidates: [FeatureId],
) {
  live options = candidates.map(id => Option { value: id, label: draft.features[id].name })

  <div class="field">
    <label for="needs">"Needs"</label>
    <MultiSelect
      id="needs"
      chosen={@needs.filter_map(id => @options.first_where(option => option.value == id))}
      options={@options.filter(option => text_search.contains(option.label, @search))}
      on.search={@search = value}
      on.change={@needs = value.map(option => option.value)}
    />
    <small class="muted">"A product can’t have this feature without all of those."</small>
  </div>
}
