// Where a registrar admits or refuses the application that's on the screen.
import calls { Seen }
import form_state
import widgets/dialog
import ../../share/applying { Reason }
import ../../share/markers { Marker }
import ../../share/parentage
import ../../share/wording
import ../../src/case_files { CaseFile, Evidence }
import ../../src/decisions
import ./marker_table { marker_list }
import ./reading { reading_of }

type Choice = admit | refuse

pub view DecisionForm(file: CaseFile, reading: reading_of) {
  action decide(choice: Choice, reason: Reason) {
    skip if running

    if choice is :admit and not await is_sure(file.calf.particulars.name) { return }
    await reading.decide(seen => await send(choice, seen, reason))
  }

  <form id="decision" class="card decision" on.submit={decide(form)}>
    <h2>"Your decision"</h2>
    if file.obstacle is some(obstacle) {
      <p class="danger">"It can't be admitted. {obstacle}"</p>
    } else {
      <p class="muted">"Compare the results with the lab's own report before you admit it."</p>
    }
    <div>
      <label>"Reason" <textarea name="reason" required></textarea></label>
      <button
        type="button"
        class="link"
        on.click={
          await form_state.enter("decision", "reason", wording.without_forbidden(finding(file)))
        }
      >
        "Use the check's finding"
      </button>
    </div>
    <div class="row">
      <button name="choice" value="admit" class="primary" disabled={file.obstacle is not none}>
        "Admit"
      </button>
      <button name="choice" value="refuse">"Refuse"</button>
    </div>
  </form>
}

fn send(choice: Choice, seen: Seen<Evidence>, reason: Reason) {
  match choice {
    :admit => _ = await Server.decisions.admit(seen, reason)
    :refuse => await Server.decisions.refuse(seen, reason)
  }
}

fn is_sure(name: Str) -> Bool {
  await dialog.confirm(
    "Admit {name} to the herd book?",
    detail: "This can't be undone.",
    accept: "Admit the calf",
  )
}

fn finding(file: CaseFile) -> Text {
  (calf, sire, dam) =
    (file.calf.particulars, file.evidence.sire.particulars, file.evidence.dam.particulars)
  failing = parentage.failing_markers(calf.profile, sire.profile, dam.profile)
  if not failing.is_empty() {
    return "The markers don't fit {sire.name} and {dam.name} at {marker_list(failing)}."
  }

  file.obstacle
    else "The markers fit {sire.name} and {dam.name} at all {Marker.all.size} places tested."
}
