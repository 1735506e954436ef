// Where a registrar admits or refuses the application that's on the screen.
import calls { Seen }
import form_state
import widgets/dialog
import ../../share/applying { Reason }
import ../../share/markers { Marker }
import ../../share/parentage
import ../../share/wording
import ../../src/applications { Version }
import ../../src/case_files { CaseFile, Evidence }
import ../../src/decisions
import ./marker_table { marker_list }

type Choice = admit | refuse

// By id, the revision that the registrar has read of each application that this tab has shown
// waiting, and hasn't decided on since. This outlasts the screen, but not a reload.
var undecided = Map<Text, Int>()

pub fn mark_as_read(version: Version) { @undecided[version.id] = version.revision }

// A registrar who has come back to an application goes on from the revision that they left. Its
// parents are as this screen opened on them, since correcting one is a reason to leave.
fn as_read(opened_on: Evidence) -> Evidence {
  revision = @undecided.get(opened_on.version.id) else return opened_on
  Evidence { ..opened_on, version: Version { ..opened_on.version, revision } }
}

// `opened_on` is the evidence that the screen started from. It only moves on once the registrar has
// been told that it has changed. The screen does that at `on.told`, since it has the change by
// then, while `file` may still be what was last drawn.
pub view DecisionForm(file: CaseFile, opened_on: Evidence, on.told) {
  // This restarts for a calf that's sent back so soon that the form never goes.
  task remember {
    restart on file.evidence.version

    mark_as_read(as_read(opened_on).version)
  }

  action decide(choice: Choice, reason: Reason) {
    skip if running

    if choice is :admit and not await is_sure(file.calf.particulars.name) { return }

    // allow(unchecked-edit): a refresh doesn't change `opened_on`
    await send(choice, Seen.of(as_read(opened_on)), reason) catch error {
      if error.code == "changed_elsewhere" { await on.told() }
      fail error
    }

    _ = @undecided.swap_remove(opened_on.version.id)
  }

  <form id="decision" class="card decision" on.submit={decide(form)}>
    <h2>"Your decision"</h2>
    if file.obstacle is some(obstacle) {
      <p class="danger">"It can't be admitted. {obstacle}"</p>
    } else {
      <p class="muted">"Compare the results with the lab's own report before you admit it."</p>
    }
    <div>
      <label>"Reason" <textarea name="reason" required></textarea></label>
      <button
        type="button"
        class="link"
        on.click={
          await form_state.enter("decision", "reason", wording.without_forbidden(finding(file)))
        }
      >
        "Use the check's finding"
      </button>
    </div>
    <div class="row">
      <button name="choice" value="admit" class="primary" disabled={file.obstacle is not none}>
        "Admit"
      </button>
      <button name="choice" value="refuse">"Refuse"</button>
    </div>
  </form>
}

fn send(choice: Choice, seen: Seen<Evidence>, reason: Reason) {
  match choice {
    :admit => _ = await Server.decisions.admit(seen, reason)
    :refuse => await Server.decisions.refuse(seen, reason)
  }
}

fn is_sure(name: Str) -> Bool {
  await dialog.confirm(
    "Admit {name} to the herd book?",
    detail: "This can't be undone.",
    accept: "Admit the calf",
  )
}

fn finding(file: CaseFile) -> Text {
  (calf, sire, dam) =
    (file.calf.particulars, file.evidence.sire.particulars, file.evidence.dam.particulars)
  failing = parentage.failing_markers(calf.profile, sire.profile, dam.profile)
  if not failing.is_empty() {
    return "The markers don't fit {sire.name} and {dam.name} at {marker_list(failing)}."
  }

  file.obstacle
    else "The markers fit {sire.name} and {dam.name} at all {Marker.all.size} places tested."
}
