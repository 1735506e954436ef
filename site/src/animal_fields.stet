// The fields that describe an animal, which the forms for founders, applications and corrections
// share.
import editing { Draft }
import ../../share/cattle { Particulars, Sex }
import ../../share/markers { Marker, Pair }
import ./layout { Field }

pub view IdentityFields(edit animal: Draft<Particulars>) {
  <div class="fields">
    <Field label="Name" value={edit @animal.name} required autocomplete="off"/>
    <Field label="Ear tag" value={edit @animal.tag} required autocomplete="off"/>
    <Field label="Estancia" value={edit @animal.estancia} required/>
    <div>
      <label>
        "Sex"
        <select value={edit @animal.sex} required>
          <option value="">"Choose…"</option>
          for sex in Sex.all { <option value={sex.name}>{sex.label}</option> }
        </select>
      </label>
    </div>
    <Field label="Born" type="date" value={edit @animal.born} required/>
  </div>
}

pub view ShareField(...input) {
  <div>
    <label>
      "Share of the breed"
      <input class="short" required autocomplete="off" .../>
    </label>
    <small class="muted">"1 is a purebred, and 0 is another breed. Fractions look like 7/8."</small>
  </div>
}

// `beside` draws whatever goes after each marker's values.
pub view MarkerFields(edit animal: Draft<Particulars>, beside: view(Marker)) {
  <div class="fields">
    <Field label="Lab report number" value={edit @animal.lab_report} required autocomplete="off"/>
  </div>
  <p class="muted">
    "Copy both values at each marker from the report. Their order doesn't matter."
  </p>
  <div class="pairs">
    <PairFields marker={:bm1824} pair={edit @animal.profile.bm1824} beside={beside}/>
    <PairFields marker={:bm2113} pair={edit @animal.profile.bm2113} beside={beside}/>
    <PairFields marker={:eth10} pair={edit @animal.profile.eth10} beside={beside}/>
    <PairFields marker={:eth225} pair={edit @animal.profile.eth225} beside={beside}/>
    <PairFields marker={:inra23} pair={edit @animal.profile.inra23} beside={beside}/>
    <PairFields marker={:tgla227} pair={edit @animal.profile.tgla227} beside={beside}/>
  </div>
}

view PairFields(marker: Marker, edit pair: Draft<Pair>, beside: view(Marker)) {
  <div class="pair">
    <strong>{marker.label}</strong>
    <AlleleField
      aria-label="{marker.label} first value"
      value={edit @pair.first}
      placeholder="e.g. {marker.example}"
    />
    <AlleleField aria-label="{marker.label} second value" value={edit @pair.second}/>
    <div class="beside">beside(marker)</div>
  </div>
}

view AlleleField(...input) {<div><input inputmode="numeric" required autocomplete="off" .../></div>}
