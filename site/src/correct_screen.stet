// Where a registrar corrects an animal, after a look at what that would change.
import calls { CallError, Seen }
import editing { Draft }
import router
import extra/data_table { column }
import ../../share/cattle
import ../../src/book
import ../../src/corrections { Follower, Preview, Proposal }
import ./animal_fields { IdentityFields, MarkerFields, ShareField }
import ./layout { Shell }
import ./parent_picker { ParentPicker }
import ./record { Changes }

view CorrectScreen(number: Int) at "/book/{number}/correct" in Shell {
  live saved = await Server.corrections.get(number)

  // allow(unchecked-edit): the server checks `opened_on`, which notices an undone change too
  var draft = Draft.of(@saved.proposal)
  var previewed: Preview? = none

  // This only moves on once the registrar has been told that the animal has changed.
  var opened_on = @saved.version

  task drop_old_preview {
    restart on @draft.value()

    @previewed = none
  }

  fn start_again(error: CallError) {
    if error.code != "changed_elsewhere" { return }
    (@previewed, @opened_on) = (none, @saved.version)
  }

  <title>"Correct an animal"</title>
  <h1>"Correct {@saved.proposal.particulars.name}"</h1>
  <form
    class="long-form"
    edits={edit @draft}
    key={number}
    on.submit={
      @previewed = none
      @previewed = await Server.corrections.preview(@opened_on, form) catch error {
        start_again(error)
        fail error
      }
    }
  >
    <ProposalFields proposal={edit @draft} is_founder={@saved.proposal.share is not none}/>
    <div>
      <label>"Reason" <textarea name="reason"></textarea></label>
      <small class="muted">"Everyone who is signed in can read it, on the animal's page."</small>
    </div>
    <footer>
      <button class.primary={@previewed is none}>"Preview"</button>
      <button type="button" on.click={router.push("/book/{number}")}>"Cancel"</button>
    </footer>
    if @previewed is some(preview) {
      <PreviewCard preview={preview}>
        <button
          type="button"
          class="primary"
          on.click={
            // allow(unchecked-edit): a refresh doesn't change `previewed`
            await Server.corrections.save(Seen.of(preview.outcome), form) catch error {
              start_again(error)
              fail error
            }

            router.push("/book/{number}")
          }
        >
          "Save"
        </button>
      </PreviewCard>
    }
  </form>
}

view ProposalFields(edit proposal: Draft<Proposal>, is_founder: Bool) {
  <div class="card stack">
    <h2>"The animal"</h2>
    <IdentityFields animal={edit @proposal.particulars}/>
    if is_founder { <ShareField value={edit @proposal.share}/> }
  </div>
  if not is_founder { <ParentFields proposal={edit @proposal}/> }
  <div class="card stack">
    <h2>"DNA results"</h2>
    <MarkerFields animal={edit @proposal.particulars}/>
  </div>
}

view ParentFields(edit proposal: Draft<Proposal>) {
  live sire = Server.book.find(@proposal.parents.sire.value())
  live dam = Server.book.find(@proposal.parents.dam.value())

  <div class="card stack">
    <h2>"Its parents"</h2>
    <div class="columns">
      <ParentPicker sex={:bull} number={edit @proposal.parents.sire} chosen={@sire else none}/>
      <ParentPicker sex={:cow} number={edit @proposal.parents.dam} chosen={@dam else none}/>
    </div>
  </div>
}

// `children` is the button that saves.
view PreviewCard(preview: Preview, children: view()) {
  <section class="card stack preview" aria-label="Before you save" tabindex="-1" autofocus>
    <h2>"Before you save"</h2>
    if preview.changes.is_empty() { <p>"Nothing would change."</p> }
    <div><Changes changes={preview.changes}/></div>
    <Followers count={preview.follower_count} first={preview.first_followers}/>
    <div class="row">children()</div>
  </section>
}

view Followers(count: Int, first: List<Follower>) {
  live table = data_table.table(first, row => "{row.number}", follower_columns())

  if count == 0 {
    <p>"No descendant's share will change."</p>
    return
  }

  <p>
    if count == 1 {
      "1 descendant's share will change."
    } else {
      "{count.with_commas()} descendants' shares will change."
    }
    if count > first.size { " These are the {first.size} with the lowest numbers." }
  </p>
  <data_table.Table table={@table} label="Descendants">
    view cell(row, field) {
      match field {
        "name" => "{row.name}"
        "number" => "{cattle.book_number(row.number)}"
        "was" => <span class="fraction">{row.was.fraction()}</span>
        else => <span class="fraction">{row.now.fraction()}</span>
      }
    }
  </data_table.Table>
}

fn follower_columns() -> List<data_table.Column> {
  [
    column("name", "Descendant", sortable: false, cell_class: "wrap"),
    column("number", "Number", sortable: false),
    column("was", "Old share", cell_class: "wrap", has_data: false),
    column("now", "New share", cell_class: "wrap", has_data: false),
  ]
}
