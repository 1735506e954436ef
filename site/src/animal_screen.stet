// An animal's page in the herd book, which also prints as its pedigree.
import icons { Icon }
import locale
import extra/data_table
import ../../share/cattle
import ../../share/markers { Marker, Profile }
import ../../src/account
import ../../src/book { Listed }
import ../../src/pedigree
import ../../src/waiting_calves
import ./animal_table { AnimalCell, animal_columns }
import ./facts { AnimalLink, Facts }
import ./family_tree { CalfCard, FamilyTree }
import ./layout { Shell }
import ./marker_table { MarkerTable, Values }
import ./record { Corrections }
import ./share_meter { LargeShare, Working }
import ./waiting_table { WaitingTable }

view AnimalScreen(number: Int) at "/book/{number}" in Shell {
  live record = await Server.pedigree.page(number)
  live waiting = await Server.waiting_calves.list(number)
  live me = await Server.account.me()
  live animal = @record.entry.particulars

  <title>"{@animal.name}, {cattle.book_number(number)}"</title>
  <header>
    <hgroup>
      <h1>{@animal.name} <span class="badge">{cattle.book_number(number)}</span></h1>
      how = if @record.parents is none { "Entered as a founder" } else { "Admitted" }
      <p>"{how} by {@record.entered_by} on {locale.moment_date(@record.entered_at)}"</p>
    </hgroup>
    <div class="row no-print">
      if @record.may_correct {
        <a class="button" href="/book/{number}/correct">"Correct"</a>
      }
      <button on.click={Window.print()}><Icon name={icons.printer}/>"Print"</button>
    </div>
  </header>
  <Facts animal={@animal}>
    if @record.parents is some(parents) {
      <div><dt>"Sire"</dt><dd><AnimalLink animal={parents.sire}/></dd></div>
      <div><dt>"Dam"</dt><dd><AnimalLink animal={parents.dam}/></dd></div>
    }
  </Facts>
  if @record.parents is not none {
    <FamilyTree ancestors={@record.ancestors}>
      <CalfCard name={@animal.name} share={@record.entry.share}/>
    </FamilyTree>
  }
  <div class="with-sidebar">
    <div class="card stack">
      <h2>"DNA results"</h2>
      if @record.parents is some(parents) {
        <MarkerTable
          calf={@animal.profile}
          sire={parents.sire.particulars.profile}
          dam={parents.dam.particulars.profile}
        />
      } else {
        <FounderMarkers profile={@animal.profile}/>
      }
    </div>
    <div class="card stack">
      <h2>"Share of the breed"</h2>
      <LargeShare share={@record.entry.share}/>
      if @record.parents is some(parents) {
        <Working sire={parents.sire.share} dam={parents.dam.share}/>
      }
    </div>
  </div>
  <Corrections lines={@record.corrections}/>
  <Calves calves={@record.calves}/>
  if @waiting.count > 0 {
    <WaitingTable calves={@waiting} is_registrar={@me.is_registrar}/>
  }
}

view FounderMarkers(profile: Profile) {
  <dl class="facts">
    for marker in Marker.all {
      <div><dt>{marker.label}</dt><dd><Values pair={profile.at(marker)}/></dd></div>
    }
  </dl>
}

view Calves(calves: List<Listed>) {
  live table = data_table.table(
    calves,
    calf => "{calf.number}",
    animal_columns(sorts_shares: false),
    default_sort: "-born",
  )

  <div class="card stack no-print">
    <h2>"Calves in the book " <span class="count">"{calves.size}"</span></h2>
    if calves.is_empty() {
      <p class="muted">"None has been admitted yet."</p>
    } else {
      <data_table.Table table={@table} label="Calves" cell={AnimalCell}/>
      if @table.page_count > 1 { <data_table.Footer table={@table}/> }
    }
  </div>
}
