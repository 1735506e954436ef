// The herd book, as a table that the server searches, sorts and pages.
import extra/data_table { DataTable, Query }
import ../../src/account
import ../../src/book
import ./animal_table { AnimalCell, animal_columns }
import ./layout { Shell }

view BookScreen(
  edit search: Text = "",
  edit filter: Text = "",
  edit sort: Text = "",
  edit page: Int = 1,
  edit page_size: Int = 25,
) at "/book" in Shell {
  live me = await Server.account.me()
  live query = Query {
    search: @search,
    filter: @filter,
    sort: @sort,
    page: @page,
    page_size: @page_size,
  }

  live found = await Server.book.list(Query {
    search: @search,
    filter: @filter,
    sort: @sort,
    page: @page,
    page_size: @page_size,
  })

  live table = data_table.table(
    @found.rows,
    animal => "{animal.number}",
    animal_columns(),
    @query,
    default_sort: "-number",
    server_total: @found.total,
    is_loading: @found.query != @query,
    on.query: (@search, @filter, @sort, @page, @page_size) = value.parts(),
  )

  <title>"The herd book"</title>
  <header>
    <hgroup>
      <h1>"The herd book"</h1>
      <p>"Every founder, and every calf that has been admitted."</p>
    </hgroup>
    if @me.is_registrar {
      <a class="button primary" href="/book/new-founder">"Enter a founder"</a>
    }
  </header>
  <DataTable table={@table} label="Animals" empty="The book has no animals yet." cell={AnimalCell}/>
}
