// Where a breeder applies for a calf, or changes an application.
import calls
import drafts
import editing { Draft }
import router
import ../../share/applying { Calf }
import ../../share/markers { Marker, Pair, Profile }
import ../../share/parentage
import ../../src/applications
import ../../src/book
import ../../src/case_files
import ./animal_fields { IdentityFields, MarkerFields }
import ./layout { Shell }
import ./marker_table { FindingText, Verdict }
import ./parent_picker { ParentPicker }
import ./share_meter { ShareWorking }

view ApplyScreen() at "/applications/new" in Shell {
  live estancia = await Server.applications.usual_estancia()
  var draft = Draft<Calf>.blank()
    .preset((edit calf) => editing.enter(edit calf.particulars.estancia, @estancia))

  <title>"Apply for a calf"</title>
  <hgroup>
    <h1>"Apply for a calf"</h1>
    <p>"Have its lab report at hand. Its parentage is checked as you type."</p>
  </hgroup>
  <form
    class="long-form"
    edits={edit @draft}
    key={0}
    on.submit={
      id = await Server.applications.apply(form)
      router.push("/applications/{id}")
    }
  >
    <drafts.Autosave name="new application"/>
    <FormBody calf={edit @draft} cancel_to="/"/>
  </form>
}

view ChangeScreen(id: Text) at "/applications/{id}/change" in Shell {
  live file = await Server.case_files.get(id)
  live revision = calls.deciding_on(@file.evidence.version.revision)
  var draft = Draft.of(@file.calf)

  <title>"Change an application"</title>
  <h1>"Change the application for {@file.calf.particulars.name}"</h1>
  if @file.change_refusal is some(refusal) {
    <p class="alert warning">{refusal}</p>
    <p><a href="/applications/{id}">"Back to the application"</a></p>
    return
  }

  if @file.history.last()?.step is some(:refused(reason)) {
    <p class="alert danger typed long-form">"It was refused: {reason}"</p>
  }
  <form
    class="long-form"
    edits={edit @draft}
    key={id}
    on.submit={
      await Server.applications.change(id, @revision.seen, form)
      router.push("/applications/{id}")
    }
  >
    <drafts.Autosave name="changed application"/>
    <FormBody calf={edit @draft} cancel_to="/applications/{id}"/>
  </form>
}

// Each screen draws the form's tag itself, since a draft has to be a var of that tag's view.
view FormBody(edit calf: Draft<Calf>, cancel_to: Href) {
  <CalfFields calf={edit @calf}/>
  <footer>
    <button class="primary">"Send to the registrar"</button>
    <button
      type="button"
      on.click={
        form.reset()
        router.push(cancel_to)
      }
    >
      "Cancel"
    </button>
  </footer>
}

view CalfFields(edit calf: Draft<Calf>) {
  live found_sire = Server.book.find(@calf.sire.value())
  live found_dam = Server.book.find(@calf.dam.value())
  live sire = @found_sire else none
  live dam = @found_dam else none

  <div class="card stack">
    <h2>"The calf"</h2>
    <IdentityFields animal={edit @calf.particulars}/>
  </div>
  <div class="card stack">
    <h2>"Its parents"</h2>
    <div class="columns">
      <ParentPicker sex={:bull} number={edit @calf.sire} chosen={@sire}/>
      <ParentPicker sex={:cow} number={edit @calf.dam} chosen={@dam}/>
    </div>
    if @sire is some(sire) and @dam is some(dam) {
      <h3>"The calf's share of the breed"</h3>
      <ShareWorking sire={sire.share} dam={dam.share}/>
    }
  </div>
  <div class="card stack">
    <h2>"DNA results"</h2>
    <MarkerFields animal={edit @calf.particulars}>
      view beside(marker) {
        pair = typed_pair(@calf.particulars.profile, marker) else return
        bull = @sire?.particulars.profile else return
        cow = @dam?.particulars.profile else return
        <FindingText finding={parentage.examine(pair, bull.at(marker), cow.at(marker))}/>
      }
    </MarkerFields>
    if @calf.particulars.profile.value() is some(profile)
        and @sire is some(sire)
        and @dam is some(dam) {
      <Verdict calf={profile} sire={sire.particulars.profile} dam={dam.particulars.profile}/>
    }
  </div>
  <div>
    <label>
      "A note for the registrar (optional)" <textarea value={edit @calf.note}></textarea>
    </label>
  </div>
}

// This is none until both of the marker's values have been typed.
fn typed_pair(profile: Draft<Profile>, marker: Marker) -> Pair? {
  match marker {
    :bm1824 => profile.bm1824.value()
    :bm2113 => profile.bm2113.value()
    :eth10 => profile.eth10.value()
    :eth225 => profile.eth225.value()
    :inra23 => profile.inra23.value()
    :tgla227 => profile.tgla227.value()
  }
}
