import icons { Icon }
import extra/data_table { FilterOption, column }
import ../rules/profile { Role, Status }
import ../rules/requirements { Requirement, requirements, requirements_csv }
import ../rules/wording { conformance_clause, reason }
import ../workspace
import ./report { Report }

const keywords =
  Status.all.map(status => FilterOption { value: status.name, label: status.keyword })

pub view RequirementsTable() {
  live rows = requirements(workspace.profile)
  live columns = [
    column("clause", "Clause", width: 90, cell_class: "card-top wrap"),
    column("feature", "Feature", cell_class: "card-top wrap"),
    column("group", "Group", filter: true, cell_class: "wrap"),
    column("sender", "Sender", options: keywords, cell_class: "wrap"),
    column("receiver", "Receiver", options: keywords, cell_class: "wrap"),
    column("needs", "Needs", cell_class: "wrap"),
  ]
  live table = data_table.table(@rows, row => row.id, @columns, is_paged: false)

  <Report title="Requirements">
    view buttons() {
      <button on.click={workspace.download(requirements_csv(workspace.profile), "csv")}>
        <Icon name={icons.download}/>"Download CSV"
      </button>
    }
    <p class="clause">{conformance_clause(workspace.draft)}</p>
    <data_table.Toolbar table={@table} class="screen-only"/>
    if @table.total is some(shown) and shown < @rows.size {
      <p class="muted">"Showing only {shown} of {@rows.size.with_noun("feature", "features")}."</p>
    }
    <data_table.Table table={@table} label="Requirements" empty="The draft has no features yet.">
      view cell(row, field) {
        match field {
          "feature" => <strong>{row.feature}</strong>
          "sender" => <StatusCell row={row} role={:sender} status={row.sender}/>
          "receiver" => <StatusCell row={row} role={:receiver} status={row.receiver}/>
          else => "{@table.cell_text(row, field)}"
        }
      }
    </data_table.Table>
  </Report>
}

view StatusCell(row: Requirement, role: Role, status: Status) {
  <span>
    <span class="keyword is-{status.name}">{status.keyword}</span>
    " "
    <small class="muted" style.display="inline-block">
      {reason(workspace.profile, role, row.id)}
    </small>
  </span>
}
