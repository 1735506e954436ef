// Where a registrar enters a founding animal, or corrects one.
import editing { Draft }
import router
import widgets/toasts
import ../../share/cattle
import ../../src/account
import ../../src/founders { Founder }
import ./animal_fields { IdentityFields, MarkerFields }
import ./layout { Shell }

view NewFounder() at "/book/new-founder" in Shell {
  live me = await Server.account.me()
  var draft = Draft<Founder>.blank()

  <title>"Enter a founder"</title>
  <hgroup>
    <h1>"Enter a founder"</h1>
    <p>"A founder has no parents in the book, so its share of the breed is what you enter here."</p>
  </hgroup>
  if not @me.is_registrar {
    <p class="alert warning">"Only a registrar can enter a founder."</p>
    return
  }

  // Founders are entered in batches, so the form stays open for the next one.
  <form
    class="long-form"
    edits={edit @draft}
    key={0}
    on.submit={
      number = await Server.founders.enter(form)
      toasts.show("Entered as {cattle.book_number(number)}.", kind: :success)
      form.reset()
    }
  >
    <FounderFields founder={edit @draft}/>
    <footer>
      <button class="primary">"Enter in the book"</button>
      <a class="button" href="/book">"Back to the book"</a>
    </footer>
  </form>
}

view CorrectFounder(number: Int) at "/book/{number}/correct" in Shell {
  live saved = await Server.founders.get(number)
  var draft = Draft.of(@saved.founder)

  <title>"Correct a founder"</title>
  <h1>"Correct {@saved.founder.particulars.name}"</h1>
  if @saved.has_calves {
    <p class="alert warning long-form">
      "It has a calf in the book, so its sex, birth date, share and markers can no longer change."
    </p>
  }
  <form
    class="long-form"
    edits={edit @draft}
    key={number}
    on.submit={
      await Server.founders.correct(number, form)
      router.push("/book/{number}")
    }
  >
    <FounderFields founder={edit @draft}/>
    <div>
      <label>"Reason" <textarea name="reason"></textarea></label>
      <small class="muted">"Everyone who is signed in can read it, on the animal's page."</small>
    </div>
    <footer>
      <button class="primary">"Save"</button>
      <button type="button" on.click={router.push("/book/{number}")}>"Cancel"</button>
    </footer>
  </form>
}

view FounderFields(edit founder: Draft<Founder>) {
  <div class="card stack">
    <h2>"The animal"</h2>
    <IdentityFields animal={edit @founder.particulars}/>
    <div>
      <label>
        "Share of the breed"
        <input class="short" value={edit @founder.share} required autocomplete="off"/>
      </label>
      <small class="muted">
        "1 is a purebred, and 0 is another breed. Fractions look like 7/8."
      </small>
    </div>
  </div>
  <div class="card stack">
    <h2>"DNA results"</h2>
    <MarkerFields animal={edit @founder.particulars}/>
  </div>
}
