// One group of features, with the buttons that set their statuses.
import ../rules/draft { Feature, FeatureId, Group, GroupId }
import ../rules/profile { Decision, Role, Status }
import ../rules/wording { listing, reason }
import ../workspace
import ./bench
import ./shapes { ShapeIcon }

pub view GroupCard(id: GroupId, group: Group) {
  <section class="group sheet" aria-label={group.name}>
    <header>
      <div class="heading"><h2>{group.name}</h2><GroupBadge id={id} group={group}/></div>
      for role in Role.all { <span class="role role-{role.name}">{role.plural}</span> }
    </header>
    for feature_id, feature in workspace.draft.features key feature_id {
      if feature.group == id { <FeatureRow id={feature_id} feature={feature}/> }
    }
  </section>
}

view GroupBadge(id: GroupId, group: Group) {
  if not group.is_essential {
    <span class="badge">"Not essential"</span>
  } else if workspace.verdict.has_gap_in(id) {
    <button class="plain" aria-label="Has a gap: show {group.name}" on.click={bench.show_gap(id)}>
      <span class="badge danger">"Has a gap"</span>
    </button>
  } else if workspace.verdict is not :unbuildable(_) {
    <span class="badge success">"Always fits"</span>
  }
}

view FeatureRow(id: FeatureId, feature: Feature) {
  needs = workspace.draft.need_names(id)

  <div class="feature">
    <div class="about">
      <h3><ShapeIcon draft={workspace.draft} id={id}/>{feature.name}</h3>
      if not needs.is_empty() {
        <span class="needs">"needs {listing(needs)}"</span>
      }
      <p>{feature.note}</p>
    </div>
    for role in Role.all {
      <StatusSwitch role={role} id={id} name={feature.name}/>
    }
  </div>
}

view StatusSwitch(role: Role, id: FeatureId, name: Str) {
  live current = workspace.profile.status(role, id)
  live why = reason(workspace.profile, role, id)
  live is_implied = @current != :optional and not workspace.profile.causes(role, id).has(id)

  <div class="setting">
    <span class="role role-{role.name}">{role.plural}</span>
    <div
      class="switch"
      class.implied={@is_implied}
      role="group"
      aria-label="{name} for {role.plural}"
    >
      for status in Status.all {
        <button
          class="plain is-{status.name}"
          aria-label="{name}: {status.name} for {role.plural}"
          aria-pressed={status == @current}
          on.click={workspace.propose(Decision { role, feature: id, status })}
        >
          {status.title}
        </button>
      }
    </div>
    if not @why.is_empty() { <small class="reason">{@why}</small> }
  </div>
}
