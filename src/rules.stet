// The rules that run after every change, whichever mutation, job or sign-up made it. If one is
// broken, nothing is saved. Each `proved require` also has the prover show that no mutation can
// break it. state.tests shows that each rule refuses what it should.
//
// The rules read an application's steps themselves. If they asked for its status, as the mutations
// do, one slip in that table would change both.
//
// In each closure, `was` is none for a row that's added, and `now` for one that's removed.
part of state

pub State is saved_state.Stored {
  keeps_members = true
  keeps_jobs = true
  staff_role = Role.registrar.rank()  // This is the lowest rank for an export that takes `Staff`.

  fn rules(before: State, after: State, edit tx: saved_state.Tx) {
    // A new table won't compile until it's listed here.
    State { names: _, account_revisions: _, animals: _, corrections: _, applications: _ } = after

    name_rules(before, after, edit tx)
    book_rules(before, after, edit tx)
    record_rules(before, after, edit tx)
    application_rules(before, after, edit tx)
    calf_rules(before, after, edit tx)
    wording_rules(before, after, edit tx)

    // Each rule looks only at the rows that changed. This shows that no change spoils another
    // animal's record either, as correcting its parent might, or takes its ear tag.
    if not tx.skips_proof {
      proved require if before.is_sound() { after.is_sound() }
      proved require if before.has_distinct_tags() { after.has_distinct_tags() }
    }
  }

  // A new release also tests these on all the rows that it starts with.
  fn invariants(before: State, after: State, edit checks: saved_state.Checks) {
    calves_fit = after.animals.all_changes(before.animals, (_, was, now) => {
      was is not none or after.fits_parents(now else return true)
    })

    kept_fit = checks.keeps_rule("a calf's markers, share and birth fit its parents", calves_fit)
    proved require kept_fit

    family_fits = after.animals.all_changes(before.animals, (number, was, now) => {
      was is none
        or (after.fits_parents(now else return true)
          and after.calves_of(number).all(calf => after.fits_parents(after.animal(calf))))
    })

    checks.guard_rule("a changed animal and its calves still fit their parents", family_fits)
  }
}

fn is_by_registrar(tx: saved_state.Tx) -> Bool { tx.role >= Role.registrar.rank() }

// The rules read every breeder's rows, and main.stet keeps any other code from calling this.
fn contents(stored: Private<Application>) -> Application {
  stored.read(private_rows.read_as(stored.owner)) else panic("the reader is its owner")
}

// ## People's names

fn name_rules(before: State, after: State, edit tx: saved_state.Tx) {
  only_own_name =
    after.names.all_changes(before.names, (member_id, _, _) => member_id == tx.user_id)
  kept_names = tx.keeps_rule(
    "only a registrar can set someone else's name",
    only_own_name or is_by_registrar(tx),
  )
  proved require kept_names
}

// ## The book

fn book_rules(before: State, after: State, edit tx: saved_state.Tx) {
  by_registrar = after.animals.all_changes(before.animals, (_, _, _) => is_by_registrar(tx))
  kept_by_registrar = tx.keeps_rule("only a registrar writes in the book", by_registrar)
  proved require kept_by_registrar

  book_lasts = after.animals.all_changes(before.animals, (_, was, now) => {
    previous = was else return true
    corrected = now else return false
    corrected.admission?.application_id == previous.admission?.application_id
  })

  kept_book =
    tx.keeps_rule("an animal stays in the book, as the founder or calf that it was", book_lasts)
  proved require kept_book

  is_signed = after.animals.all_changes(before.animals, (_, was, now) => {
    animal = now else return true
    animal.entered_by == (was?.entered_by else tx.user_id)
      and animal.entered_at == (was?.entered_at else tx.now)
  })

  kept_signed = tx.keeps_rule("the book says who entered each animal, and when", is_signed)
  proved require kept_signed
}

// ## Animals' records

fn record_rules(before: State, after: State, edit tx: saved_state.Tx) {
  State { animals, corrections, applications, .. } = after

  is_recorded = animals.all_changes(before.animals, (number, was, now) => {
    (previous, corrected) = (was else return true, now else return true)
    next = (number, before.corrections.count_under(number))
    previous == corrected or (corrections.has(next) and not before.corrections.has(next))
  })

  kept_recorded = tx.keeps_rule("every change to an animal is on its record", is_recorded)
  proved require kept_recorded

  record_grows = corrections.all_changes(before.corrections, ((number, place), was, now) => {
    correction = now else return false
    was is none
      and place == before.corrections.count_under(number)
      and correction.by == tx.user_id
      and correction.at == tx.now
      and correction.book_size == before.animals.size()
      and correction.was != correction.now
      and before.has_details(number, correction.was)
      and after.has_details(number, correction.now)
  })

  kept_record =
    tx.keeps_rule("an animal's record is only added to, and says what was done", record_grows)
  proved require kept_record

  is_explained = corrections.all_changes(before.corrections, ((number, _), _, now) => {
    correction = now else return true
    match correction.cause {
      :unexplained => false
      :corrected(reason) => wording.is_readable(reason, :prose)
      :followed(ancestor) => {
        animals.get(number)?.admission is not none
          and correction.now == Details { ..correction.was, share: correction.now.share }
          and corrections.get((ancestor, before.corrections.count_under(ancestor)))?.cause
            is some(:corrected(_))
      }
    }
  })

  kept_explained = tx.keeps_rule("every new line of a record says why", is_explained)
  proved require kept_explained

  not_own_calf = corrections.all_changes(before.corrections, ((number, _), _, now) => {
    admission = animals.get(number)?.admission else return true
    now?.cause is some(:followed(_))
      or applications.get(admission.application_id)?.owner != tx.user_id
  })

  kept_not_own = tx.keeps_rule("nobody corrects a calf that they applied for", not_own_calf)
  proved require kept_not_own
}

fn State.has_details(self, number: Int, details: Details) -> Bool {
  animal = @animals.get(number) else return false
  animal.particulars == details.particulars
    and animal.share == details.share
    and animal.admission?.sire == details.parents?.sire
    and animal.admission?.dam == details.parents?.dam
}

// ## Applications

fn application_rules(before: State, after: State, edit tx: saved_state.Tx) {
  State { applications, .. } = after

  history_grows = applications.all_changes(before.applications, (_, was, now) => {
    now is some(stored) and adds_one_event(was, stored, tx.user_id, tx.now)
  })

  kept_history = tx.keeps_rule("an application's history is only added to", history_grows)
  proved require kept_history

  is_open = applications.all_old_rows(before.applications, was => {
    contents(was).latest.step is not :admitted(_, _)
  })

  kept_closed = tx.keeps_rule("an admitted application never changes", is_open)
  proved require kept_closed

  by_breeder = applications.all_changes(before.applications, (_, was, now) => {
    stored = now else return false
    is_decided(stored)
      or (stored.owner == tx.user_id and (was is none or was?.owner == stored.owner))
  })

  kept_by_breeder =
    tx.keeps_rule("only its breeder makes, changes or withdraws an application", by_breeder)
  proved require kept_by_breeder

  fairly_decided = applications.all_changes(before.applications, (_, was, now) => {
    stored = now else return false
    not is_decided(stored)
      or (is_by_registrar(tx) and stored.owner != tx.user_id and was_waiting_as_it_is(was, stored))
  })

  kept_fair =
    tx.keeps_rule("a registrar only decides on someone else's waiting application", fairly_decided)
  proved require kept_fair

  // `wording_rules` refuses a blank reason too, but by a check whose characters are only tested.
  // This is what keeps it proved if `Reason` is ever loosened. Until then no test can break it.
  has_reason = applications.all_changes(before.applications, (_, _, now) => {
    match contents(now else return true).latest.step {
      :refused(reason) | :admitted(reason, _) => not reason.is_blank()
      :applied | :changed | :withdrawn => true
    }
  })

  kept_reason = tx.keeps_rule("every decision has a reason", has_reason)
  proved require kept_reason

  is_truthful = applications.all_changes(before.applications, (_, was, now) => {
    now is some(stored) and step_says_what_was_done(was, stored)
  })

  kept_truthful = tx.keeps_rule("an application's history says what was done", is_truthful)
  proved require kept_truthful

  is_within_limits = applications.all_changes(before.applications, (_, was, now) => {
    stored = now else return true
    if was is none {
      return applications.count_by(it => it.unadmitted, stored.owner) <= max_unadmitted
    }

    Application { latest, earlier, .. } = contents(stored)
    latest.step is not :changed or earlier.size < max_steps_to_change
  })

  kept_limits =
    tx.keeps_rule("no breeder saves applications or changes without end", is_within_limits)
  proved require kept_limits
}

fn adds_one_event(
  was: Private<Application>?,
  stored: Private<Application>,
  by: Str,
  at: Moment,
) -> Bool {
  application = contents(stored)
  if application.latest.by != by or application.latest.at != at { return false }
  previous = contents(was else return application.earlier.is_empty())
  application.earlier == previous.earlier + [previous.latest]
}

fn is_decided(stored: Private<Application>) -> Bool {
  contents(stored).latest.step is :admitted(_, _) | :refused(_)
}

fn was_waiting_as_it_is(was: Private<Application>?, stored: Private<Application>) -> Bool {
  previous = was else return false
  previous.owner == stored.owner
    and contents(previous).latest.step is :applied | :changed
    and contents(previous).calf == contents(stored).calf
}

fn step_says_what_was_done(was: Private<Application>?, stored: Private<Application>) -> Bool {
  Application { calf, latest, .. } = contents(stored)
  previous = contents(was else return latest.step is :applied)
  latest.step is not :applied and (calf == previous.calf or latest.step is :changed)
}

// ## Calves in the book

fn calf_rules(before: State, after: State, edit tx: saved_state.Tx) {
  State { animals, applications, .. } = after

  as_applied_for = animals.all_changes(before.animals, (number, was, now) => {
    admission = now?.admission else return true
    was is not none or after.admission_agrees(admission.application_id, number)
  })
    and applications.all_changes(before.applications, (id, _, now) => {
      stored = now else return true
      :admitted(_, number) = contents(stored).latest.step else return true
      after.admission_agrees(id, number)
    })

  kept_as_applied_for =
    tx.keeps_rule("an admitted calf enters the book as it was applied for", as_applied_for)
  proved require kept_as_applied_for

  // This isn't an invariant, since calves that were admitted before the rule stay in the book.
  old_enough = animals.all_changes(before.animals, (number, was, now) => {
    after.adds_no_short_gap(before, number)
      and (was is none
        or was?.particulars.born == now?.particulars.born
        or after.calves_of(number).all(calf => after.adds_no_short_gap(before, calf)))
  })

  kept_old_enough =
    tx.keeps_rule("no change leaves a parent newly under 270 days older", old_enough)
  proved require kept_old_enough
}

// Whether this application was admitted as this animal, and the two say the same.
fn State.admission_agrees(self, application_id: Str, number: Int) -> Bool {
  animal = @animals.get(number) else return false
  Application { calf, latest, .. } = contents(@applications.get(application_id) else return false)

  latest.step is :admitted(_, admitted_as)
    and admitted_as == number
    and animal.particulars == calf.particulars
    and animal.admission == Admission { sire: calf.sire, dam: calf.dam, application_id }
}

pub fn State.adds_no_short_gap(self, before: State, number: Int) -> Bool {
  calf = @animals.get(number) else return true
  admission = calf.admission else return true
  was = before.animals.get(number)
  is_unmoved = was?.particulars.born == calf.particulars.born
  @is_fair_gap(before, admission.sire, calf, is_unmoved and was?.admission?.sire == admission.sire)
    and @is_fair_gap(
      before,
      admission.dam,
      calf,
      is_unmoved and was?.admission?.dam == admission.dam,
    )
}

// `is_as_it_was` says that the calf had this parent and this birth date before. `fits_parents`
// refuses a parent that's missing.
fn State.is_fair_gap(self, before: State, parent: Int, calf: Animal, is_as_it_was: Bool) -> Bool {
  born = @animals.get(parent)?.particulars.born else return true
  born.day_number() + 270 <= calf.particulars.born.day_number()
    or (is_as_it_was and before.animals.get(parent)?.particulars.born == born)
}

// A founder has no parents to fit.
pub fn State.fits_parents(self, calf: Animal) -> Bool {
  claim if result { @is_true_to_parents(calf) }

  admission = calf.admission else return true
  sire = @animals.get(admission.sire) else return false
  dam = @animals.get(admission.dam) else return false
  (young, bull, cow) = (calf.particulars, sire.particulars, dam.particulars)

  parentage.passes(young.profile, bull.profile, cow.profile)
    and calf.share == breed.average(sire.share, dam.share)
    and bull.sex is :bull
    and cow.sex is :cow
    and bull.born < young.born
    and cow.born < young.born
}

// ## Readable text, in any table

fn wording_rules(before: State, after: State, edit tx: saved_state.Tx) {
  State { names, animals, applications, .. } = after

  // A newly admitted calf's text is its application's, which may be older than this rule.
  is_readable = names.all_changes(
    before.names,
    (_, was, now) => is_kept_or_readable(now else return true, was),
  )
    and animals.all_changes(before.animals, (_, was, now) => {
      animal = now else return true
      (was is none and animal.admission is not none)
        or adds_readable_text(animal.particulars, was?.particulars)
    })
    and applications.all_changes(before.applications, (_, was, now) => {
      Application { calf, latest, .. } = contents(now else return true)
      match latest.step {
        :refused(reason) | :admitted(reason, _) => wording.is_readable(reason, :prose)
        else => adds_readable_text(calf.particulars, was.map(it => contents(it).calf.particulars))
      }
    })

  kept_readable = tx.keeps_rule("every new name and reason can be read", is_readable)
  proved require kept_readable
}

fn adds_readable_text(now: Particulars, was: Particulars?) -> Bool {
  is_kept_or_readable(now.name, was?.name)
    and is_kept_or_readable(now.estancia, was?.estancia)
    and is_kept_or_readable(now.lab_report, was?.lab_report)
}

fn is_kept_or_readable(now: Str, was: Str?) -> Bool {
  was == now or wording.is_readable(now, :line)
}

// ## What every change keeps true of the whole book

pub spec fn State.is_sound(self) -> Bool {
  every number: Int {
    if @animals.row(number) is some(animal) { @is_true_to_parents(animal) }
  }
}

spec fn State.is_true_to_parents(self, calf: Animal) -> Bool {
  admission = calf.admission else return true
  @animals.row(admission.sire) is some(sire)
    and @animals.row(admission.dam) is some(dam)
    and parentage.passes(
      calf.particulars.profile, sire.particulars.profile, dam.particulars.profile,
    )
    and calf.share.is_average_of(sire.share, dam.share)
    and sire.particulars.sex is :bull
    and dam.particulars.sex is :cow
    and sire.particulars.born < calf.particulars.born
    and dam.particulars.born < calf.particulars.born
}

// Whether no animal in the book wears this tag, apart from the one with `own_number`.
pub spec fn State.is_tag_free(self, tag: Str, own_number: Int?) -> Bool {
  every number: Int {
    if @animals.row(number) is some(animal) and own_number != number {
      cattle.tag_key(animal.particulars.tag) != cattle.tag_key(tag)
    }
  }
}

pub spec fn State.has_distinct_tags(self) -> Bool {
  every number: Int {
    if @animals.row(number) is some(animal) { @is_tag_free(animal.particulars.tag, number) }
  }
}

pub proof fn an_empty_book_is_sound() { claim State {}.is_sound() and State {}.has_distinct_tags() }
