// What the server saves. rules.stet has the rules that every change to it must follow. Rows are
// held in memory, and each change is synced to a log on disk before the reply is sent.
part rules

import server/members
import server/saved_state
import server/store
import ../share/breed { Share }
import ../share/cattle { Particulars }
import ./roles { Role }

pub type UserName = Text
  where not it.is_blank() and it.char_count() <= 100, "Enter a name of up to 100 characters."

// An entry in the herd book.
pub data Animal { particulars: Particulars, share: Share, entered_by: Text, entered_at: Moment }

pub data AnimalIndexes { tag: store.Index<Text> }

pub AnimalIndexes is store.Indexes<Int, Animal> {
  fn add_keys(edit self, _number: Int, animal: Animal) {
    @tag.add_unique(cattle.tag_key(animal.particulars.tag))
  }
}

pub type State {
  // By user id. Show these to others, and not email addresses.
  pub names: store.Table<Text, UserName> = store.Table(),

  // By herd book number. Everyone who is signed in may read these.
  pub animals: store.Table<Int, Animal, store.InMemory, AnimalIndexes> = store.Table(),
}

pub State is store.Tables

pub const database = saved_state.Database<State>.new()

// Users sign in with an email address that they've shown is theirs. Their session is in a cookie.
pub const store_options: saved_state.Options = saved_state.Options {
  members: members.Options {
    token_transport: :cookie,
    names: :confirmed_emails,
    // An admin who leaves can then be removed by another.
    top_role: Role.admin.rank(),
  },
}
