// Where a registrar enters a founding animal.
import editing { Draft }
import widgets/toasts
import ../../share/cattle
import ../../src/account
import ../../src/founders { Founder }
import ./animal_fields { IdentityFields, MarkerFields, ShareField }
import ./layout { Shell }

view NewFounder() at "/book/new-founder" in Shell {
  live me = await Server.account.me()
  var draft = Draft<Founder>.blank()

  <title>"Enter a founder"</title>
  <hgroup>
    <h1>"Enter a founder"</h1>
    <p>"A founder has no parents in the book, so its share of the breed is what you enter here."</p>
  </hgroup>
  if not @me.is_registrar {
    <p class="alert warning">"Only a registrar can enter a founder."</p>
    return
  }

  // Founders are entered in batches, so the form stays open for the next one.
  <form
    class="long-form"
    edits={edit @draft}
    key={0}
    on.submit={
      number = await Server.founders.enter(form)
      toasts.show("Entered as {cattle.book_number(number)}.", kind: :success)
      form.reset()
    }
  >
    <FounderFields founder={edit @draft}/>
    <footer>
      <button class="primary">"Enter in the book"</button>
      <a class="button" href="/book">"Back to the book"</a>
    </footer>
  </form>
}

view FounderFields(edit founder: Draft<Founder>) {
  <div class="card stack">
    <h2>"The animal"</h2>
    <IdentityFields animal={edit @founder.particulars}/>
    <ShareField value={edit @founder.share}/>
  </div>
  <div class="card stack">
    <h2>"DNA results"</h2>
    <MarkerFields animal={edit @founder.particulars}/>
  </div>
}
