// The parentage check, marker by marker.
import fields
import icons { Icon }
import locale
import extra/data_table { column }
import ../../share/markers { Marker, Pair, Profile }
import ../../share/parentage { Finding }

data Comparison { marker: Marker }

Comparison is fields.Fields

pub view MarkerTable(calf: Profile, sire: Profile, dam: Profile) {
  live rows = Marker.all.map(marker => Comparison { marker })
  live table = data_table.table(@rows, row => row.marker.name, columns())

  <data_table.Table table={@table} label="Markers" class="markers">
    view cell(row, field) {
      marker = row.marker
      finding = parentage.examine(calf.at(marker), sire.at(marker), dam.at(marker))
      (from_sire, from_dam) = inherited(finding)
      match field {
        "marker" => <strong>{marker.label}</strong>
        "sire" => <Values pair={sire.at(marker)} from_sire={from_sire}/>
        "calf" => <Values pair={calf.at(marker)} from_sire={from_sire} from_dam={from_dam}/>
        "dam" => <Values pair={dam.at(marker)} from_dam={from_dam}/>
        else => <FindingText finding={finding}/>
      }
    }
  </data_table.Table>
}

fn columns() -> List<data_table.Column> {
  [
    column("marker", "Marker", sortable: false),
    column("sire", "Sire", has_data: false),
    column("calf", "Calf", has_data: false),
    column("dam", "Dam", has_data: false),
    column("finding", "Result", cell_class: "wrap", has_data: false),
  ]
}

fn inherited(finding: Finding) -> (Int?, Int?) {
  :fits(from_sire, from_dam) = finding else return (none, none)
  (from_sire, from_dam)
}

// A value that's passed on has its parent's color. If it's there twice, just one is colored.
pub view Values(pair: Pair, from_sire: Int? = none, from_dam: Int? = none) {
  live is_sire_first = from_sire == pair.first
  live is_dam_first = from_dam == pair.first and not @is_sire_first

  <span class="values">
    <span class.from-sire={@is_sire_first} class.from-dam={@is_dam_first}>"{pair.first}"</span>
    " "
    <span
      class.from-sire={from_sire == pair.second and not @is_sire_first}
      class.from-dam={from_dam == pair.second and not @is_dam_first}
    >
      "{pair.second}"
    </span>
  </span>
}

pub view FindingText(finding: Finding) {
  live is_fit = finding is :fits(_, _)

  <span class="finding" class.success={@is_fit} class.danger={not @is_fit}>
    <Icon name={if @is_fit { icons.check } else { icons.x }}/>
    match finding {
      :fits(from_sire, from_dam) => "{from_sire} from the sire, {from_dam} from the dam"
      :not_sire => "Neither value is the sire's"
      :not_dam => "Neither value is the dam's"
      :neither => "Neither value is either parent's"
      :not_together => "One value is neither parent's"
    }
  </span>
}

pub view Verdict(calf: Profile, sire: Profile, dam: Profile) {
  live failing = parentage.failing_markers(calf, sire, dam)

  if @failing.is_empty() {
    <p class="alert success verdict">"Parentage passes at all {Marker.all.size} markers."</p>
  } else {
    <p class="alert danger verdict">"Parentage fails at {marker_list(@failing)}."</p>
  }
}

pub fn marker_list(markers: [Marker]) -> Text {
  locale.list(markers.map(marker => Text(marker.label)))
}
