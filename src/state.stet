// What the server saves. rules.stet has the rules that every change to it must follow. Rows are
// held in memory, and each change is synced to a log on disk before the reply is sent.
part rules, state_proofs

import server/members
import server/private_rows { Private }
import server/saved_state
import server/store
import ../share/applying { Calf, Reason, Status, Step }
import ../share/breed { Share }
import ../share/cattle { Particulars, Sex }
import ../share/parentage
import ../share/wording
import ./roles { Role }

pub type UserName = Text
  where not it.is_blank() and it.char_count() <= 100, "Enter a name of up to 100 characters."

// How a calf came into the book, and the numbers of the parents that it has now.
pub data Admission { sire: Int, dam: Int, application_id: Text }

// An entry in the herd book. A founder has no admission.
pub data Animal {
  particulars: Particulars,
  share: Share,
  admission: Admission? = none,
  entered_by: Text,
  entered_at: Moment,
}

// Gives the number of its sire, if `sex` is bull, or else of its dam.
pub fn Animal.parent(self, sex: Sex) -> Int? {
  admission = try @admission
  if sex is :bull { admission.sire } else { admission.dam }
}

pub data Mating { sire: Int, dam: Int }

// All that a correction can change. A founder has no parents.
pub data Details { particulars: Particulars, share: Share, parents: Mating? = none }

pub fn Animal.details(self) -> Details {
  parents = @admission.map(it => Mating { sire: it.sire, dam: it.dam })
  Details { particulars: @particulars, share: @share, parents }
}

pub fn Animal.with_details(self, details: Details) -> Animal {
  var animal = Animal { ..self, particulars: details.particulars, share: details.share }
  if @admission is some(admission) and details.parents is some(parents) {
    animal.admission = Admission { ..admission, sire: parents.sire, dam: parents.dam }
  }

  animal
}

pub type Cause =
  | unexplained  // An earlier release saved it, and asked for no reason.
  | corrected(reason: Reason)
  | followed(ancestor: Int)  // Its share followed the correction of the animal with this number.

// One line of an animal's record. `by` is a user's id.
pub data Correction {
  was: Details,
  now: Details,
  by: Text,
  at: Moment,
  cause: Cause = :unexplained,

  // How many animals the book had, which tells the admissions that came before this from those that
  // came after. The time can't, since a clock may be set back. An earlier release's lines have 0,
  // and none of those changed what a calf had been checked against.
  book_size: Int = 0,
}

pub data CorrectionIndexes { book_size: store.Index<(Int, Int, Int)> }

pub CorrectionIndexes is store.Indexes<(Int, Int), Correction> {
  fn add_keys(edit self, key: (Int, Int), correction: Correction) {
    (number, place) = key
    @book_size.add((number, correction.book_size, place))
  }
}

pub data AnimalIndexes { tag: store.Index<Text>, parent: store.Index<Int> }

pub AnimalIndexes is store.Indexes<Int, Animal> {
  fn add_keys(edit self, _number: Int, animal: Animal) {
    @tag.add_unique(cattle.tag_key(animal.particulars.tag))
    admission = animal.admission else return
    @parent.add(admission.sire)
    @parent.add(admission.dam)
  }
}

// One line of an application's history. `by` is a user's id.
pub data Event { step: Step, by: Text, at: Moment }

pub data Application { calf: Calf, latest: Event, earlier: List<Event> = [] }

pub fn Application.status(self) -> Status { @latest.step.status() }

// Gives the calf's number in the book, if it has one.
pub fn Application.admitted_as(self) -> Int? {
  :admitted(_, number) = @latest.step else return none
  number
}

pub fn Application.revision(self) -> Int { @earlier.size + 1 }

pub fn Application.after(self, event: Event) -> Application {
  Application { calf: @calf, latest: event, earlier: @earlier + [@latest] }
}

// Anyone can join and no application is ever removed, so there are limits on what one breeder can
// save without a registrar.
pub const max_unadmitted = 2_000
pub const max_steps_to_change = 100

pub data ApplicationIndexes {
  breeder: store.Index<Text>,
  unadmitted: store.Index<Text>,  // by breeder too
  status: store.Index<Text>,

  // A waiting application is in these under each parent's number: with the time that it joined the
  // queue, and with its breeder.
  waiting: store.Index<(Int, Moment)>,
  own_waiting: store.Index<(Text, Int)>,
}

pub ApplicationIndexes is store.Indexes<Text, Private<Application>> {
  fn add_keys(edit self, _id: Text, stored: Private<Application>) {
    @breeder.add(stored.owner)
    status = stored.read_for_index(@status).status()
    @status.add(status.name)
    if status is not :admitted { @unadmitted.add(stored.owner) }
    if status is not :waiting { return }
    Application { calf, latest, .. } = stored.read_for_index(@waiting)
    @waiting.add((calf.sire, latest.at))
    @waiting.add((calf.dam, latest.at))
    @own_waiting.add((stored.owner, calf.sire))
    @own_waiting.add((stored.owner, calf.dam))
  }
}

pub type State {
  // By user id. Show these to others, and not email addresses.
  pub names: store.Table<Text, UserName> = store.Table(),

  // By user id, how many times each account has been given a role, enabled or disabled.
  pub account_revisions: store.Table<Text, Int> = store.Table(),

  // By herd book number. Everyone who is signed in may read these.
  pub animals: store.Table<Int, Animal, store.InMemory, AnimalIndexes> = store.Table(),

  // By the animal's number, and then by how many of its corrections came before. These are as
  // open as the book. They're apart from it so that a search doesn't copy them.
  pub corrections: store.Table<(Int, Int), Correction, store.InMemory, CorrectionIndexes> =
    store.Table(),

  // By id, which sorts them from the oldest. Each one's owner is its breeder.
  pub applications: store.Table<Text, Private<Application>, store.InMemory, ApplicationIndexes> =
    store.Table(),
}

pub State is store.Tables

// This is for a number that a saved row gives, such as a parent's.
pub fn State.animal(self, number: Int) -> Animal {
  @animals.get(number) else panic("no animal ever leaves the book")
}

pub fn State.title(self, number: Int) -> Text {
  cattle.title(@animal(number).particulars.name, number)
}

// Gives the animal as it was when the calf with the number `admitted` came into the book, or as it
// is now if that's none.
pub fn State.animal_as_of(self, number: Int, admitted: Int?) -> Animal {
  current = @animal(number)
  newcomer = admitted else return current
  later = @corrections.all_by(it => it.book_size).under(number).from((number, newcomer))
  next = later.limit(1).values()
  current.with_details(next.first()?.was else return current)
}

// The oldest comes first.
pub fn State.corrections_of(self, number: Int) -> List<Correction> {
  @corrections.all().under(number).values()
}

// Each line of an animal's record makes a new revision, so a change that was undone still counts.
pub fn State.revision(self, number: Int) -> Int { @corrections.count_under(number) }

// Gives back an admitted calf's number if it has changed since its admission.
pub fn State.if_changed(self, admitted: Int?) -> Int? {
  if @corrections.has((try admitted, 0)) { admitted } else { none }
}

pub fn State.calves_of(self, number: Int) -> List<Int> {
  claim every calf: Int { result.has(calf) == @is_parent(number, calf) }

  @animals.all_with_key(it => it.parent, number).keys()
}

// Gives the id of whoever applied for the animal, or none for a founder.
pub fn State.breeder_of(self, animal: Animal) -> Text? {
  @applications.get((try animal.admission).application_id)?.owner
}

pub const database = saved_state.Database<State>.new()

// Users sign in with an email address that they've shown is theirs. Their session is in a cookie.
pub const store_options: saved_state.Options = saved_state.Options {
  members: members.Options {
    token_transport: :cookie,
    names: :confirmed_emails,
    // An admin who leaves can then be removed by another.
    top_role: Role.admin.rank(),
  },
}
