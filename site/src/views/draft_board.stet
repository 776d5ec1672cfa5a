// The screen where a working group enters its own draft standard.
import icons { Icon }
import extra/sortable
import widgets/toasts
import ../documents
import ../rules/document { Basis }
import ../rules/draft { Feature, FeatureId, Group, GroupId, max_group_size }
import ../rules/wording { listing }
import ../workspace
import ./feature_form { FeatureForm, Subject }
import ./group_form { GroupForm }
import ./import_dialog { ImportDialog }
import ./title_form { TitleForm }

// A form keeps what it was opened on. An import isn't tied to a draft until its preview.
type Dialog = titles(Basis) | group(Basis, existing: GroupId?) | feature(Basis, Subject) | sheet

data Line { id: FeatureId, feature: Feature }

var dialog: Dialog? = none

fn open_titles() { @dialog = :titles(workspace.document.basis()) }
fn open_group(existing: GroupId?) { @dialog = :group(workspace.document.basis(), existing) }
fn open_feature(subject: Subject) { @dialog = :feature(workspace.document.basis(), subject) }

fn move_feature(move: sortable.Move<FeatureId>) {
  basis = workspace.document.basis()
  var draft = copy basis.draft
  group = draft.groups.keys()[move.to.list]
  draft.move_feature(move.id, group, move.before) catch refusal {
    toasts.show(refusal.sentence(), kind: :warning)
    return
  }

  _ = workspace.redraft(basis, draft)  // The basis was taken just now, so it can't be outdated.
}

pub view DraftBoard() {
  live lists = workspace.draft.groups.keys().map(group => {
    workspace.draft.members(group).map(id => Line { id, feature: workspace.draft.features[id] })
  })

  live board =
    sortable.board(@lists, line => line.id, line => line.feature.name, on.move: move_feature(value))

  <div class="intro">
    <p class="muted">
      "List what the draft standard offers. Put alternatives in one group, and say what each one needs."
    </p>
    <div class="row">
      <button on.click={@dialog = :sheet}><Icon name={icons.upload}/>"Import draft"</button>
      <button on.click={documents.download_draft()}>
        <Icon name={icons.download}/>"Download draft"
      </button>
      <button on.click={open_titles()}>"Edit titles"</button>
      <button class="primary" on.click={open_group(none)}>
        <Icon name={icons.plus}/>"Add group"
      </button>
    </div>
  </div>
  if workspace.draft.groups.is_empty() {
    <p class="empty">"There are no groups yet. Encoding and Transport are often the first two."</p>
  }
  <div class="board" tabindex="-1">
    for index, id in workspace.draft.groups.keys() key id {
      group = workspace.draft.groups[id]
      <GroupColumn id={id} group={group}>
        <sortable.Column board={@board} index={index} label="Features of {group.name}">
          view row(line) { <FeatureLine id={line.id} feature={line.feature}/> }
        </sortable.Column>
      </GroupColumn>
    }
  </div>
  match @dialog {
    some(:titles(basis)) => <TitleForm basis={basis} on.close={@dialog = none}/>
    some(:group(basis, existing)) => <GroupForm
      basis={basis}
      existing={existing}
      on.close={@dialog = none}
    />
    some(:feature(basis, subject)) => <FeatureForm
      basis={basis}
      subject={subject}
      on.close={@dialog = none}
    />
    some(:sheet) => <ImportDialog on.close={@dialog = none}/>
    none => {}
  }
}

view GroupColumn(id: GroupId, group: Group, children: view()) {
  <section class="sheet" aria-label={group.name}>
    <header>
      <h2>{group.name}</h2>
      <span class="badge">
        if group.is_essential { "Essential" } else { "Not essential" }
      </span>
      <EditButton label="Edit group {group.name}" on.click={open_group(id)}/>
    </header>
    children()
    if workspace.draft.members(id).size < max_group_size {
      <button
        class="ghost add"
        aria-label="Add feature to {group.name}"
        on.click={open_feature(:new_in(id))}
      >
        <Icon name={icons.plus}/>"Add feature"
      </button>
    } else {
      <small class="muted add">"This group is full, at {max_group_size} features."</small>
    }
  </section>
}

view FeatureLine(id: FeatureId, feature: Feature) {
  needs = workspace.draft.need_names(id)

  <div class="line">
    <span>
      <strong>{feature.name}</strong>
      if not needs.is_empty() {
        " "
        <small class="muted">"needs {listing(needs)}"</small>
      }
    </span>
    <EditButton label="Edit {feature.name}" on.click={open_feature(:existing(id))}/>
  </div>
}

view EditButton(label: Str, ...button) {
  <button class="ghost icon small pencil" aria-label={label} data-tip="Edit" ...>
    <Icon name={icons.pencil}/>
  </button>
}
