// The calves on an animal's page that are waiting for a decision.
import locale
import extra/data_table { column }
import ../../src/waiting_calves { WaitingCalf, WaitingCalves }
import ./marker_table { marker_list }

pub view WaitingTable(calves: WaitingCalves, is_registrar: Bool) {
  live table = data_table.table(calves.first, calf => calf.id, columns())
  live unlisted = calves.count - calves.first.size

  <div class="card stack no-print waiting-calves">
    <h2>
      if is_registrar {
        "Calves waiting for a decision "
      } else {
        "Your calves waiting for a decision "
      }
      <span class="count">{calves.count.with_commas()}</span>
    </h2>
    <data_table.Table table={@table} label="Waiting calves" cell={Cell}/>
    if @unlisted > 0 { <p class="muted">"And {@unlisted.with_commas()} more."</p> }
  </div>
}

// The rows stay in the queue's order, since the page has only the first of them.
fn columns() -> List<data_table.Column> {
  [
    column("name", "Calf", sortable: false, cell_class: "wrap"),
    column("tag", "Ear tag", sortable: false, cell_class: "wrap"),
    column("born", "Born", sortable: false),
    column("other_parent", "Other parent", sortable: false, cell_class: "wrap"),
    column("breeder", "Breeder", sortable: false, cell_class: "wrap"),
    column("failing", "Parentage", sortable: false, cell_class: "wrap"),
  ]
}

view Cell(calf: WaitingCalf, field: Text) {
  match field {
    "name" => <a class="row-link" href="/applications/{calf.id}">{calf.name}</a>
    "tag" => "{calf.tag}"
    "born" => "{locale.date(calf.born)}"
    "other_parent" => "{calf.other_parent}"
    "breeder" => "{calf.breeder}"
    "failing" if calf.failing.is_empty() => <span class="status success">"Passes"</span>
    else => <span class="status danger">"Fails at {marker_list(calf.failing)}"</span>
  }
}
