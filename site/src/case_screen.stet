// One application: what the checks found, what has happened to it, and what can be done next.
import calls
import locale
import widgets/dialog
import ../../share/breed
import ../../share/cattle
import ../../src/account
import ../../src/applications
import ../../src/case_files { CaseFile, HistoryLine }
import ../../src/desk
import ./decision_form { DecisionForm }
import ./facts { AnimalLink, Facts, StatusBadge }
import ./family_tree { CalfCard, FamilyTree }
import ./hint_lists { Alternatives, Cautions }
import ./layout { Shell }
import ./marker_table { MarkerTable, Verdict }
import ./reading { reading_of }
import ./share_meter { ShareWorking }

view CaseScreen(id: Text) at "/applications/{id}" in Shell {
  live file = await Server.case_files.get(id)
  live address = await Server.case_files.breeder_address(id)
  live me = await Server.account.me()

  // After Back, the screen starts over at the first awaited result that has changed. If this one
  // came before `file`, `reading` would keep what the screen had when it was left.
  live next_id = Server.desk.next_to_decide()
  live calf = @file.calf.particulars
  live sire = @file.evidence.sire
  live dam = @file.evidence.dam
  live reading = reading_of(() => @file.evidence, @file.may_decide)

  <title>"Application for {@calf.name}"</title>
  <header>
    <hgroup>
      <h1>{@calf.name} <StatusBadge status={@file.status}/></h1>
      <p>
        <span class="breeder">{@file.breeder}</span>
        if @me.is_registrar and @address is some(address) {
          " (" <strong class="address">{address}</strong> ")"
        }
        "'s application to enter this calf in the herd book"
      </p>
    </hgroup>
    <BreederButtons file={@file}/>
    if not @file.may_decide and @next_id is some(some(next_id)) {
      <a class="button" href="/applications/{next_id}">"Next waiting application"</a>
    }
  </header>
  <Outcome file={@file}/>
  <Facts animal={@calf}>
    <div><dt>"Sire"</dt><dd><AnimalLink animal={@sire}/></dd></div>
    <div><dt>"Dam"</dt><dd><AnimalLink animal={@dam}/></dd></div>
    if not @file.calf.note.is_blank() {
      <div class="note"><dt>"The breeder's note"</dt><dd class="typed">{@file.calf.note}</dd></div>
    }
  </Facts>
  <div class="with-sidebar">
    <Parentage file={@file}/>
    <div class="stack">
      if @file.may_decide { <DecisionForm file={@file} reading={@reading}/> }
      <div class="card stack">
        <h2>"Share of the breed"</h2>
        <ShareWorking sire={@sire.share} dam={@dam.share}/>
      </div>
      if not @file.may_decide { <History lines={@file.history}/> }
    </div>
  </div>
  <FamilyTree ancestors={@file.ancestors}>
    <CalfCard name={@calf.name} share={breed.average(@sire.share, @dam.share)}/>
  </FamilyTree>
  if @file.may_decide { <History lines={@file.history}/> }
}

view Parentage(file: CaseFile) {
  live calf = file.calf.particulars.profile
  live sire = file.evidence.sire.particulars.profile
  live dam = file.evidence.dam.particulars.profile

  <div class="card stack">
    <h2>"Parentage"</h2>
    <Verdict calf={@calf} sire={@sire} dam={@dam}/>
    <Alternatives animals={file.alternative_parents}/>
    <Cautions cautions={file.evidence.cautions}/>
    <MarkerTable calf={@calf} sire={@sire} dam={@dam}/>
  </div>
}

view BreederButtons(file: CaseFile) {
  live decision = calls.deciding_on(file.evidence.version)

  <div class="row">
    if file.may_withdraw {
      <button
        on.click={
          question = "Withdraw the application for {file.calf.particulars.name}?"
          if await dialog.confirm(
            question,
            detail: "You can send it back later.",
            accept: "Withdraw it",
          ) {
            await Server.applications.withdraw(@decision.seen)
          }
        }
      >
        "Withdraw"
      </button>
    }
    if file.change_refusal is none {
      <a
        class="button"
        class.primary={file.status is not :waiting}
        href="/applications/{file.evidence.version.id}/change"
      >
        if file.status is :waiting { "Change" } else { "Correct and send again" }
      </a>
    }
  </div>
}

view Outcome(file: CaseFile) {
  latest = file.history.last() else return

  match latest.step {
    :refused(reason) => <p class="alert danger outcome typed">"Refused by {latest.by}: {reason}"</p>
    :admitted(reason, number) => {
      <p class="alert success outcome typed">
        <span>
          "Admitted as "
          <a href="/book/{number}">{cattle.book_number(number)}</a>
          " by {latest.by}: {reason}"
        </span>
      </p>
      if file.has_changed {
        <p class="alert warning">
          <span>
            "This animal has changed since, and is shown here as it was admitted. "
            <a href="/book/{number}">"See it as it is now"</a>
          </span>
        </p>
      }
    }

    // Whoever may decide is told in the decision form.
    :applied | :changed if not file.may_decide and file.obstacle is some(obstacle) => {
      <p class="alert danger typed">"It can't be admitted. {obstacle}"</p>
    }
    else => {}
  }
}

view History(lines: List<HistoryLine>) {
  <div class="card stack">
    <h2>"History"</h2>
    <ol class="history">
      for i, line in lines key i {
        <li>
          match line.step {
            :applied => <p>"{line.by} applied"</p>
            :changed => <p>"{line.by} sent it again"</p>
            :withdrawn => <p>"{line.by} withdrew it"</p>
            :refused(reason) => <p class="typed">"{line.by} refused it: “{reason}”"</p>
            :admitted(reason, _) => <p class="typed">"{line.by} admitted it: “{reason}”"</p>
          }
          <small class="muted">{locale.date_time(line.at)}</small>
        </li>
      }
    </ol>
  </div>
}
