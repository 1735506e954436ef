// What has been corrected in an animal's entry, and by whom.
import locale
import ../../src/changes { Change, Value }
import ../../src/pedigree { CorrectionLine }

pub view Corrections(lines: List<CorrectionLine>) {
  if lines.is_empty() { return }
  <div class="card stack">
    <h2>"Corrections"</h2>
    <ol class="history corrections">
      for i, line in lines key i {
        <li>
          if line.ancestor is some(ancestor) {
            <p>
              "{line.by} corrected its ancestor "
              <a href="/book/{ancestor.number}">{ancestor.title}</a>
            </p>
          } else if line.reason is some(reason) {
            <p class="typed">"{line.by} corrected it: “{reason}”"</p>
          } else {
            <p>"{line.by} corrected it"</p>
          }
          <Changes changes={line.changes}/>
          <small class="muted">{locale.date_time(line.at)}</small>
        </li>
      }
    </ol>
  </div>
}

pub view Changes(changes: List<Change>) {
  for change in changes {
    <div class="change">
      "{change.label} from "
      <bdi>{written(change.was)}</bdi>
      " to "
      <bdi>{written(change.now)}</bdi>
    </div>
  }
}

fn written(value: Value) -> Text {
  match value {
    :text(text) => text
    :date(day) => locale.date(day)
  }
}
