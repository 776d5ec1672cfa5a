// A checklist for each role. An implementer ticks what their product has, and sees if it conforms.
import ../rules/checklist { Item, checklist }
import ../rules/product { Product, is_conforming }
import ../rules/profile { Role }
import ../rules/wording { listing }
import ../workspace
import ./report { Report }
import ./trial_panel { TrialPanel }

pub view Checklists() {
  <Report title="Checklist for implementers">
    view buttons() {
      <button on.click={workspace.clear_ticks()}>"Clear ticks"</button>
    }
    <p>"Tick each feature that your product implements, and leave the rest empty."</p>
    <div class="roles">
      for role in Role.all { <RoleChecklist role={role}/> }
    </div>
    <TrialPanel/>
  </Report>
}

view RoleChecklist(role: Role) {
  live sections = checklist(workspace.profile, role)
  live ticked = workspace.document.ticked(role)
  live faults = @sections.sum(section => section.count_faults(workspace.draft, @ticked))

  <section class="checklist role-{role.name}" aria-label="{role.title} checklist">
    <header>
      <h3>{role.title}</h3>
      <span role="status">
        if is_conforming(workspace.profile, role, @ticked) {
          <span class="badge success">"Conforms"</span>
        } else {
          <span class="badge warning">"{@faults.with_noun("thing", "things")} to settle"</span>
        }
      </span>
    </header>
    for section in @sections {
      <fieldset>
        <legend>
          {workspace.draft.groups[section.group].name}
          if section.awaits_choice(workspace.draft, @ticked) {
            " " <small>"Choose at least one"</small>
          }
        </legend>
        for item in section.items { <Line role={role} item={item} ticked={@ticked}/> }
      </fieldset>
    }
  </section>
}

view Line(role: Role, item: Item, ticked: Product) {
  feature = workspace.draft.features[item.feature]
  needs = workspace.draft.need_names(item.feature)

  <label>
    <input
      type="checkbox"
      aria-label="{role.title} {item.status.keyword} have {feature.name}"
      checked={ticked.has(item.feature)}
      on.change={workspace.tick(role, item.feature, checked)}
    />
    <span class="keyword is-{item.status.name}">{item.status.keyword}</span>
    <strong>{feature.name}</strong>
    if feature.clause != "" { <span class="citation">{feature.clause}</span> }
    match item.fault(workspace.draft, ticked) {
      some(:not_allowed) => <small class="fault">"Take this out"</small>
      some(:lacks(unmet)) => <small class="fault">
        "Still needs {listing(workspace.draft.names(unmet))}"
      </small>
      some(:missing) => <small class="pending">"To do"</small>
      none => if not needs.is_empty() { <small>"Needs {listing(needs)}"</small> }
    }
  </label>
}
