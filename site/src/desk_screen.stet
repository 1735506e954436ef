// The first screen, which lists a breeder's own applications, or everyone's for a registrar.
import icons { Icon }
import locale
import extra/data_table { Query, column }
import widgets/tabs
import ../../share/applying { Tray }
import ../../src/account
import ../../src/desk { Row }
import ./facts { StatusBadge }
import ./layout { Shell }
import ./share_meter { ShareMeter }

view DeskScreen(
  edit tray: Tray? = none,
  edit search: Text = "",
  edit sort: Text = "",
  edit page: Int = 1,
  edit page_size: Int = 25,
) at "/" in Shell {
  live me = await Server.account.me()
  live query = Query { search: @search, sort: @sort, page: @page, page_size: @page_size }
  live found = await Server.desk.list(@tray, Query {
    search: @search,
    sort: @sort,
    page: @page,
    page_size: @page_size,
  })

  live table = data_table.table(
    @found.page.rows,
    row => row.id,
    columns(@me.is_registrar),
    @query,
    default_sort: @found.tray.usual_order,
    server_total: @found.page.total,
    is_loading: @found.page.query != @query,
    on.query: (@search, @sort, @page, @page_size) =
      (value.search, value.sort, value.page, value.page_size),
  )

  <title>"Applications"</title>
  if @found.is_book_empty {
    <EmptyBook is_registrar={@me.is_registrar}/>
    return
  }

  <header>
    <hgroup>
      if @me.is_registrar {
        <h1>"Applications"</h1>
        <p>"Open one to see its checks, and to admit or refuse the calf."</p>
      } else {
        <h1>"Your applications"</h1>
        <p>"You can change one until its calf is admitted."</p>
      }
    </hgroup>
    <a class="button" class.primary={not @me.is_registrar} href="/applications/new">
      "Apply for a calf"
    </a>
  </header>
  <tabs.Tabs
    id="trays"
    aria-label="Status"
    items={Tray.all}
    selected={@found.tray}
    on.select={(@tray, @page) = (value, 1)}
  >
    view label(item) {
      "{item.label} "
      <span class="count">"{@found.counts.first_where(it => it.tray == item)?.count else 0}"</span>
    }
  </tabs.Tabs>
  <tabs.Panel id="trays" class="stack">
    <data_table.Search table={@table}/>
    <data_table.Table
      table={@table}
      label="Applications"
      empty="There are no applications here."
      cell={Cell}
    />
    <data_table.Footer table={@table}/>
  </tabs.Panel>
}

view EmptyBook(is_registrar: Bool) {
  <div class="empty">
    <Icon name={icons.book_open}/>
    <h1>"The book has no founders yet"</h1>
    if is_registrar {
      <p>
        "Every calf's parents have to be in the book, so it begins with the animals that you enter."
      </p>
      <a class="button primary" href="/book/new-founder">"Enter a founder"</a>
    } else {
      <p>"You can apply for a calf once the registrar has entered its parents."</p>
    }
  </div>
}

fn columns(is_registrar: Bool) -> List<data_table.Column> {
  [
    column("name", "Calf"),
    column("status", "Status", sortable: false, cell_class: "card-top"),
    column("tag", "Ear tag", sortable: false),
    column("breeder", "Breeder", hidden: not is_registrar),
    column("parents", "Sire × dam", sortable: false, cell_class: "wrap"),
    column("passes", "Parentage"),
    column("share", "Share", sortable: false),
    column("updated", "Updated"),
  ]
}

view Cell(row: Row, field: Text) {
  match field {
    "name" => <a class="row-link" href="/applications/{row.id}">{row.name}</a>
    "status" => {
      <StatusBadge status={row.status}/>
      if row.changed_animal is some(number) {
        <a class="changed-since" href="/book/{number}">"Changed since"</a>
      }
    }
    "tag" => "{row.tag}"
    "breeder" => "{row.breeder}"
    "parents" => "{row.parents}"
    "passes" if row.passes => <span class="status success">"Passes"</span>
    "passes" => <span class="status danger">"Fails"</span>
    "share" => <ShareMeter share={row.share}/>
    else => "{locale.moment_date(row.updated)}"
  }
}
