// What has been corrected in a founder's entry, and by whom.
import locale
import ../../share/cattle { Particulars }
import ../../share/markers { Marker }
import ../../src/pedigree { CorrectionLine }
import ../../src/state { Details }

pub view Corrections(lines: List<CorrectionLine>) {
  if lines.is_empty() { return }
  <div class="card stack">
    <h2>"Corrections"</h2>
    <ol class="history corrections">
      for i, line in lines key i {
        <li>
          match line.cause {
            :unexplained => <p>"{line.by} corrected it"</p>
            :corrected(reason) => <p class="typed">"{line.by} corrected it: “{reason}”"</p>
          }
          after = written_out(line.now)
          for place, (label, was) in written_out(line.was) key place {
            now = after[place].1
            if now == was { continue }
            <div class="change">"{label} from " <bdi>{was}</bdi> " to " <bdi>{now}</bdi></div>
          }
          <small class="muted">{locale.date_time(line.at)}</small>
        </li>
      }
    </ol>
  </div>
}

// Gives each detail's label and value. A new one won't compile until it's listed here.
fn written_out(details: Details) -> List<(Text, Text)> {
  Particulars { name, tag, sex, born, estancia, lab_report, profile } = details.particulars
  facts: List<(Text, Text)> = [
    ("Name", name),
    ("Ear tag", tag),
    ("Sex", sex.label),
    ("Born", locale.date(born)),
    ("Estancia", estancia),
    ("Lab report", lab_report),
    ("Share of the breed", details.share.fraction()),
  ]

  facts + Marker.all.map(marker => {
    pair = profile.at(marker)
    (Text(marker.label), "{pair.first}/{pair.second}")
  })
}
