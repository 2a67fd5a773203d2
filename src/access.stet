// Who may do what. Queries and mutations get their rows from these functions, and don't test the
// user themselves. An export that's only for directors takes `Staff`, which refuses anyone else.
import calls
import server/backend { User }
import ./roles { Role }
import ./rows { Point, Race }
import ./state { State }

pub fn is_director(user: User) -> Bool { user.role >= Role.director.rank() }

pub fn check_is_member(db: State, user_id: Str) {
  if not db.names.has(user_id) { fail calls.invalid("That person no longer has an account.") }
}

// ## What anyone may see

pub fn race(db: State, id: Str) -> Race {
  db.races.get(id) else fail calls.not_found("There's no such race. It may have been deleted.")
}

// Every mutation of a race begins here.
pub fn open_race(db: State, id: Str) -> Race {
  found = race(db, id)
  if found.is_final {
    fail calls.invalid("The results are final. A director has to reopen the race first.")
  }

  found
}

pub fn point(db: State, race_id: Str, id: Str) -> Point {
  db.points.get((race_id, id)) else fail calls.not_found("That point is no longer on the course.")
}
