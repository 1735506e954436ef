// What a correction changes, detail by detail, for its preview and for the animal's record.
import time
import ../share/cattle { Particulars }
import ../share/markers { Marker }
import ./state { Details }

// A page writes a date in its reader's own way.
pub type Value = text(Text) | date(time.Date)

pub data Change { key label: Text, was: Value, now: Value }

pub fn between(was: Details, now: Details) -> List<Change> {
  after = written_out(now)
  var found = List<Change>()
  for place, (label, value) in written_out(was) {
    if after[place].1 != value {
      found.push(Change { label, was: value, now: after[place].1 })
    }
  }

  found
}

// Gives each detail's label and value. A new one won't compile until it's listed here.
fn written_out(details: Details) -> List<(Text, Value)> {
  Particulars { name, tag, sex, born, estancia, lab_report, profile } = details.particulars
  facts: List<(Text, Value)> = [
    ("Name", :text(name)),
    ("Ear tag", :text(tag)),
    ("Sex", :text(sex.label)),
    ("Born", :date(born)),
    ("Estancia", :text(estancia)),
    ("Lab report", :text(lab_report)),
    ("Share of the breed", :text(details.share.fraction())),
  ]

  facts + Marker.all.map(marker => {
    pair = profile.at(marker)
    (Text(marker.label), Value.text("{pair.first}/{pair.second}"))
  })
}
