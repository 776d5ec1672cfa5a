import text_search
import unicode
import widgets/combobox { MultiSelect, Option }
import widgets/toasts
import ../rules/document { Basis }
import ../rules/draft { Draft, Feature, FeatureId }
import ../workspace
import ./form_dialog { FormDialog }

pub view FeatureForm(basis: Basis, id: FeatureId, start: Feature, on.close) {
  var feature = Feature { ..start, needs: if basis.draft.features.has(id) { basis.draft.needs_of(id) } else { [] } }
  var search = ""
  var problem: Text? = none
  live exists = basis.draft.features.has(id)
  live others = basis.draft.features.keys().filter(other => other != id)

  fn save() {
    if not @search.is_blank() {
      @problem = "Pick “{@search}” from the list of needs, or clear it."
      return
    }

    var draft = copy basis.draft
    draft.put_feature(id, Feature {
      ..@feature,
      name: unicode.trim(@feature.name),
      clause: unicode.trim(@feature.clause),
    }) catch refusal {
      @problem = refusal.sentence()
      return
    }

    if workspace.redraft(basis, draft) { on.close() }
  }

  fn delete() {
    var draft = copy basis.draft
    draft.remove_feature(id)
    if not workspace.redraft(basis, draft) { return }
    toasts.show("Deleted {start.name}. Undo brings it back.")
    on.close()
  }

  <FormDialog
    title={if @exists { "Edit feature" } else { "New feature" }}
    problem={@problem}
    basis={basis}
    can_delete={@exists}
    on.save={save()}
    on.delete={delete()}
    on.close={on.close()}
  >
    <label>"Name" <input autofocus value={edit @feature.name}/></label>
    <label>"Clause" <input value={edit @feature.clause}/></label>
    <label>"Note" <input value={edit @feature.note}/></label>
    <NeedsField
      draft={basis.draft}
      needs={edit @feature.needs}
      search={edit @search}
      candidates={@others}
    />
  </FormDialog>
}

view NeedsField(
  draft: Draft,
  edit needs: List<FeatureId>,
  edit search: Text,
  candidates: [FeatureId],
) {
  live options = candidates.map(id => Option { value: id, label: draft.features[id].name })

  <div class="field">
    <label for="needs">"Needs"</label>
    <MultiSelect
      id="needs"
      chosen={@needs.filter_map(id => @options.first_where(option => option.value == id))}
      options={@options.filter(option => text_search.contains(option.label, @search))}
      on.search={@search = value}
      on.change={@needs = value.map(option => option.value)}
    />
    <small class="muted">"A product can’t have this feature without all of those."</small>
  </div>
}
