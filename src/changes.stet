// What a correction changes, detail by detail, for its preview and for the animal's record.
import time
import ../share/cattle { Particulars }
import ../share/markers { Marker }
import ./state { Details, State }

// A page writes a date in its reader's own way.
pub type Value = text(Text) | date(time.Date)

pub data Change { key label: Text, was: Value, now: Value }

pub fn between(db: State, was: Details, now: Details) -> List<Change> {
  after = written_out(db, now)
  var found = List<Change>()
  for place, (label, value) in written_out(db, was) {
    if after[place].1 != value {
      found.push(Change { label, was: value, now: after[place].1 })
    }
  }

  found
}

// Gives each detail's label and value. A new one won't compile until it's listed here.
fn written_out(db: State, details: Details) -> List<(Text, Value)> {
  Details { particulars, share, parents } = details
  Particulars { name, tag, sex, born, estancia, lab_report, profile } = particulars
  facts: List<(Text, Value)> = [
    ("Name", :text(name)),
    ("Ear tag", :text(tag)),
    ("Sex", :text(sex.label)),
    ("Born", :date(born)),
    ("Estancia", :text(estancia)),
    ("Lab report", :text(lab_report)),
    ("Sire", :text(parents.map(it => db.title(it.sire)) else "")),
    ("Dam", :text(parents.map(it => db.title(it.dam)) else "")),
    ("Share of the breed", :text(share.fraction())),
  ]

  facts + Marker.all.map(marker => {
    pair = profile.at(marker)
    (Text(marker.label), Value.text("{pair.first}/{pair.second}"))
  })
}
