// Who may see and do what. Queries and mutations get their rows from these functions, and don't
// test the user themselves.
import server/backend { User }
import ./roles { Role }
import ./state { Animal, State }

pub fn is_registrar(user: User) -> Bool { user.role >= Role.registrar.rank() }

// The herd book is open to everyone who is signed in.
pub fn herd_book(db: State, _user: User) -> List<(Int, Animal)> { db.animals.all().to_list() }
