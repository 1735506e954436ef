// The herd book, as a table that the server searches, sorts and pages.
import extra/data_table { DataTable, Query, column }
import ../../share/cattle { Sex }
import ../../src/book
import ./layout { Shell }

view BookScreen(
  edit search: Text = "",
  edit filter: Text = "",
  edit sort: Text = "",
  edit page: Int = 1,
  edit page_size: Int = 25,
) at "/" in Shell {
  live query = Query {
    search: @search,
    filter: @filter,
    sort: @sort,
    page: @page,
    page_size: @page_size,
  }

  live found = await Server.book.list(Query {
    search: @search,
    filter: @filter,
    sort: @sort,
    page: @page,
    page_size: @page_size,
  })

  live table = data_table.table(
    @found.rows,
    animal => "{animal.number}",
    columns(),
    @query,
    default_sort: "-number",
    server_total: @found.total,
    is_loading: @found.query != @query,
    on.query: (@search, @filter, @sort, @page, @page_size) = value.parts(),
  )

  <title>"The herd book"</title>
  <header>
    <hgroup>
      <h1>"The herd book"</h1>
      <p>"Every founder, and every calf that has been admitted."</p>
    </hgroup>
  </header>
  <DataTable table={@table} label="Animals" empty="The book has no animals yet.">
    view cell(animal, field) {
      match field {
        "number" => "{cattle.book_number(animal.number)}"
        "sex" => "{animal.sex.label}"
        else => "{@table.cell_text(animal, field)}"
      }
    }
  </DataTable>
}

fn columns() -> List<data_table.Column> {
  sexes = Sex.all.map(sex => data_table.FilterOption { value: sex.name, label: sex.label })
  [
    column("name", "Name"),
    column("number", "Number"),
    column("tag", "Ear tag"),
    column("sex", "Sex", options: sexes),
    column("born", "Born"),
    column("estancia", "Estancia"),
  ]
}
