// The columns and cells of a table of animals.
import locale
import extra/data_table { Column, FilterOption, column }
import ../../share/cattle { Sex }
import ../../src/book { Listed }
import ./share_meter { ShareMeter }

// Only the server can sort by share, since a table can't compare fractions.
pub fn animal_columns(sorts_shares: Bool = true) -> List<Column> {
  [
    column("name", "Name"),
    column("number", "Number"),
    column("tag", "Ear tag"),
    column("sex", "Sex", options: Sex.all.map(sex => FilterOption {
      value: sex.name,
      label: sex.label,
    })),
    column("born", "Born"),
    column("estancia", "Estancia"),
    column("share", "Share of the breed", has_data: sorts_shares),
  ]
}

pub view AnimalCell(animal: Listed, field: Text) {
  match field {
    "name" => <a class="row-link" href="/book/{animal.number}">{animal.name}</a>
    "number" => "{cattle.book_number(animal.number)}"
    "tag" => "{animal.tag}"
    "sex" => "{animal.sex.label}"
    "born" => "{locale.date(animal.born)}"
    "estancia" => "{animal.estancia}"
    else => <ShareMeter share={animal.share}/>
  }
}
