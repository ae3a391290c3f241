// The first screen, with every contract that this person may see.
import icons { Icon }
import extra/data_table { DataTable, FilterOption }
import widgets/relative_time { RelativeTime }
import ../../src/account
import ../../src/overview { Status, Summary }
import ./layout { Shell }
import ./standings { status_label, status_tone }

view ContractsScreen() at "/" in Shell {
  live contracts = await Server.overview.list()
  live is_lawyer = await Server.account.is_lawyer()

  <title>"Contracts"</title>
  <header>
    <h1>
      if @is_lawyer { "All contracts" } else { "Your contracts" }
    </h1>
    <a class="button primary" href="/new"><Icon name={icons.plus}/>"Check a contract"</a>
  </header>
  if @contracts.is_empty() {
    <div class="empty">
      <Icon name={icons.file_text}/>
      <p>"There are no contracts yet. Paste one in, and see at once what needs a lawyer."</p>
    </div>
  } else {
    <dl class="stats">
      for status in Status.all if status is not :dropped {
        <div>
          <dt><span class="status {status_tone(status)}">{status_label(status)}</span></dt>
          <dd>"{@contracts.count(it => it.status == status)}"</dd>
        </div>
      }
    </dl>
    <ContractTable contracts={@contracts} shows_owner={@is_lawyer}/>
  }
}

view ContractTable(contracts: List<Summary>, shows_owner: Bool) {
  live statuses = Status.all.map(it => FilterOption { value: it.name, label: status_label(it) })
  live columns = [
    data_table.column("customer", "Contract", cell_class: "wrap", also_shows: ["title"]),
    data_table.column("status", "Status", options: @statuses),
    data_table.column("blockers", "Blocking", has_data: false),
    data_table.column("owner", "Salesperson", filter: shows_owner, hidden: not shows_owner),
    data_table.column("pasted_at", "Latest draft"),
  ]
  live table = data_table.table(contracts, it => it.id, @columns, default_sort: "status,-pasted_at")

  <DataTable table={@table} label="Contracts">
    view cell(contract, field) {
      match field {
        "customer" => <div class="subject">
          <a class="row-link" href="/contracts/{contract.id}">{contract.customer}</a>
          <small class="muted">{contract.title}</small>
        </div>
        "status" => <span class="badge {status_tone(contract.status)}">
          {status_label(contract.status)}
        </span>
        "blockers" => <span class="blocking">{blocking(contract)}</span>
        "pasted_at" => <span>
          "Draft {contract.draft_number}, " <RelativeTime at={contract.pasted_at} is_past={true}/>
        </span>
        else => "{@table.cell_text(contract, field)}"
      }
    }
  </DataTable>
}

fn blocking(contract: Summary) -> Text {
  match (contract.refused, contract.waiting) {
    (0, 0) => "—"
    (refused, 0) => "{refused} refused"
    (0, waiting) => "{waiting} waiting"
    (refused, waiting) => "{refused} refused, {waiting} waiting"
  }
}
