// What a registrar has read of an application. Each decision is sent with that, and the server
// stops it if the application or a parent has changed since.
import calls { CallError, Seen }
import ../../src/applications { Version }
import ../../src/case_files { Evidence }

// By id, the revision that was read of each application that this tab has shown waiting, and hasn't
// decided on since. A registrar who comes back to one goes on from there. Its parents aren't kept,
// since correcting one is a reason to leave.
var undecided = Map<Text, Int>()

// Declare this in the screen. The decision form is only drawn while the application is waiting, so
// it would miss the change that brings it back. `latest` is a function because a value would only
// be what was last drawn, which may be older than a stop.
pub helper reading_of(latest: fn() -> Evidence, may_decide: Bool) {
  var shown = latest()  // This is from when the screen opened, or from the last stop.
  live id = @shown.version.id
  live revision = @undecided.get(@id) else @shown.version.revision

  task remember {
    run while may_decide
    restart on latest().version  // A calf may be sent back before its refusal is ever shown.

    @undecided[@id] = @revision
  }

  pub fn decide(send: fn(Seen<Evidence>) fails CallError) {
    evidence = Evidence { ..@shown, version: Version { id: @id, revision: @revision } }

    // allow(unchecked-edit): a refresh doesn't change what was read
    await send(Seen.of(evidence)) catch error {
      // The stop tells them of the change, so the next press goes by what's on the screen now.
      if error.code == "changed_elsewhere" {
        @shown = latest()
        @undecided[@id] = @shown.version.revision
      }

      fail error
    }

    _ = @undecided.swap_remove(@id)
  }
}
