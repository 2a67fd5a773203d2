// Who may do what. Queries and mutations get their rows from these functions, and don't test the
// user themselves. An export that's only for directors takes `Staff`, which refuses anyone else.
import calls
import server/backend { Tx, User }
import server/private_rows { Private }
import ./results_spec
import ./roles { Role }
import ./rows { Entry, Point, Race, Slot, Team, TeamQuery, Wave }
import ./state { State }

// Who is asking. The fields are private, so an export can't make one up.
pub type Caller { id: Text, pub readonly is_director: Bool }

pub fn reader(user: User) -> Caller {
  Caller { id: user.id, is_director: user.role >= Role.director.rank() }
}

// This goes by the same facts as `State.rules`, so that the prover can tie the two together.
pub fn writer(tx: Tx) -> Caller {
  Caller { id: tx.user_id, is_director: tx.role >= Role.director.rank() }
}

pub fn Caller.captains(self, team: Team) -> Bool { team.details.captain_id == @id }

pub fn check_is_member(db: State, user_id: Str) {
  if not db.names.has(user_id) { fail calls.invalid("That person no longer has an account.") }
}

// ## What anyone may see

pub fn race(db: State, id: Str) -> Race {
  db.races.get(id) else fail calls.not_found("There's no such race. It may have been deleted.")
}

// Every mutation of a race begins here.
pub fn open_race(db: State, id: Str) -> Race {
  found = race(db, id)
  if found.is_final {
    fail calls.invalid("The results are final. A director has to reopen the race first.")
  }

  found
}

pub fn point(db: State, race_id: Str, id: Str) -> Point {
  db.points.get((race_id, id)) else fail calls.not_found("That point is no longer on the course.")
}

pub fn wave(db: State, race_id: Str, id: Str) -> Wave {
  details = db.wave(race_id, id) else fail calls.not_found("That wave is no longer in the race.")
  Wave { id, details }
}

pub fn team(db: State, race_id: Str, id: Str) -> Team {
  db.teams.get((race_id, id)) else fail calls.not_found("That team is no longer in the race.")
}

// A race's teams and their ids, in order of bib.
pub fn teams(db: State, race_id: Str) -> List<(Text, Team)> {
  claim results_spec.is_field(db, race_id, result.map(it => it.0))
  claim every (id, it) in result { db.teams.row((race_id, id)) == some(it) }

  saved = db.teams.all().under(race_id).to_list()
  prove every (key, it) in saved { key.0 == race_id and db.teams.row(key) == some(it) }
  entered = saved.map(((key, it)) => (key.1, it))
  prove every (id, it) in entered { db.teams.row((race_id, id)) == some(it) }
  prove every id: Text {
    if db.teams.row((race_id, id)) is not none {
      any it in entered { it.0 == id }
    }
  }

  by_bib = entered.sorted_by(((_, it)) => it.details.bib)
  prove by_bib.all_distinct(it => it.0)

  by_bib
}

// ## What a marshal may do

pub fn Caller.marshals(self, it: Point) -> Bool { it.marshal_ids.has(@id) }

// Whether a director has corrected or confirmed this slot's time, which puts it out of a marshal's
// hands.
pub fn is_settled(db: State, race_id: Str, slot: Slot) -> Bool {
  entry = db.times.get(slot.key(race_id))?.latest else return false
  entry.source is not :marshal and entry.mark is not none
}

// A marshal gives a time by a tap or by typing it, and its entry doesn't say which.
fn Caller.made_as_marshal(self, entry: Entry) -> Bool {
  entry.source is :marshal and entry.author_id == @id
}

// Whether the slot has this time because the caller gave it, as a marshal. A director may have
// confirmed it since.
pub fn is_own_time(db: State, caller: Caller, race_id: Str, slot: Slot, time: Moment) -> Bool {
  entry = db.times.get(slot.key(race_id))?.origin() else return false
  db.time(race_id, slot) == time and caller.made_as_marshal(entry)
}

// Whether the caller has ever given the slot this time, as a marshal, even if it's gone since.
pub fn has_given(db: State, caller: Caller, race_id: Str, slot: Slot, time: Moment) -> Bool {
  timing = db.times.get(slot.key(race_id)) else return false
  (timing.earlier + [timing.latest]).any(it => it.time() == time and caller.made_as_marshal(it))
}

pub fn may_record(db: State, caller: Caller, race_id: Str, slot: Slot) -> Bool {
  check_may_record(db, caller, race_id, slot) catch _ { return false }
  true
}

// The rules would all hold if every marshal were refused, so this claims exactly who is let in.
pub fn check_may_record(db: State, caller: Caller, race_id: Str, slot: Slot) {
  claim succeeds
    == (db.points.row((race_id, slot.point_id)) is some(saved)
      and saved.marshal_ids.has(caller.id)
      and not is_settled(db, race_id, slot))

  found = point(db, race_id, slot.point_id)
  if not caller.marshals(found) {
    fail calls.forbidden("Only a marshal at {found.details.name} can record times there.")
  }

  if is_settled(db, race_id, slot) {
    is_confirmed = db.times.get(slot.key(race_id))?.latest.source == :confirmation
    verb = if is_confirmed { "confirmed" } else { "corrected" }
    fail calls.forbidden("A director has {verb} that time, so only a director can change it.")
  }
}

// ## What a captain may do

pub fn Caller.may_line_up(self, it: Team) -> Bool { @is_director or @captains(it) }

pub fn team_to_line_up(db: State, caller: Caller, race_id: Str, id: Str) -> Team {
  found = team(db, race_id, id)
  if not caller.may_line_up(found) {
    fail calls.forbidden("Only a team's captain can name its runners.")
  }

  found
}

pub fn check_is_captain(db: State, caller: Caller, race_id: Str, team_id: Str) {
  if not caller.captains(team(db, race_id, team_id)) {
    fail calls.forbidden("Only a team's captain can raise or withdraw its queries.")
  }
}

pub fn check_may_query(db: State, caller: Caller, race_id: Str, team_id: Str, slot: Slot) {
  check_is_captain(db, caller, race_id, team_id)
  if slot.subject is :arrival(id) and id != team_id {
    fail calls.forbidden("You can only query your own team's times.")
  }
}

// This is the only way for an export to look inside a query, which main.stet claims.
pub fn read_query(
  db: State,
  caller: Caller,
  race_id: Str,
  stored: Private<TeamQuery>,
) -> TeamQuery? {
  claim (result is not none)
    == (caller.is_director
      or db.teams.row((race_id, stored.owner))?.details.captain_id == caller.id)

  is_captain = db.teams.get((race_id, stored.owner)) is some(theirs) and caller.captains(theirs)
  if not (caller.is_director or is_captain) { return none }
  stored.read(private_rows.read_as(stored.owner))
}
