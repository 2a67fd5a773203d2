// The end of a race: making its results final, reopening it, and deleting it.
import calls { Seen }
import server/backend { Staff }
import ./access
import ./race_log
import ./rows { Race }
import ./standings
import ./state { State }
import ./time_spec
import ./timesheet { Timesheet }

// What a director is vouching for. `entries` is the size of the log, so the results can't be made
// final from a screen that has missed a change.
pub data Readiness { teams: Size, incomplete: Size, open_queries: Int, entries: Int }

export query readiness(_: Staff, db: State, race_id: Text) -> Readiness {
  readiness_of(db, race_id)
}

fn readiness_of(db: State, race_id: Str) -> Readiness {
  teams = standings.rank_teams(db, Timesheet(db, race_id))
  Readiness {
    teams: teams.size,
    incomplete: teams.count(team => team.status is not :complete),
    open_queries: db.queries.count_by(it => it.open, race_id),
    entries: race_log.size(db, race_id),
  }
}

export mutation make_final(_: Staff, edit db: State, race_id: Text, seen: Seen<Readiness>) {
  race = access.open_race(db, race_id)
  if db.queries.count_by(it => it.open, race_id) > 0 {
    fail calls.invalid("Answer the open queries before you make the results final.")
  }

  // The index leaves out only the queries that have been answered.
  prove db.queries.rows_with(it => it.open, race_id).size() == 0
  prove every key: (Text, Text, Text) {
    if key.0 == race_id and time_spec.saved_query(db, key) is some(asked) {
      db.queries.rows_with(it => it.open, race_id).has(key) == (asked.answer is none)
    }
  }

  prove every key: (Text, Text, Text) {
    if key.0 == race_id and time_spec.saved_query(db, key) is some(asked) {
      asked.answer is not none
    }
  }

  prove every row in db.queries.all().under(race_id).values() {
    time_spec.opened(row)?.answer is not none
  }

  seen.check_unchanged(readiness_of(db, race_id))
  db.races.put(race_id, Race { ..race, is_final: true, needs_send_offs: true })
}

export mutation reopen(_: Staff, edit db: State, race_id: Text) {
  db.races.put(race_id, Race { ..access.race(db, race_id), is_final: false })
}

// This can't be undone, so the director has to type the race's name.
export mutation delete(_: Staff, edit db: State, race_id: Text, name: Text) {
  if name.trim() != access.open_race(db, race_id).details.name.trim() {
    fail calls.invalid("That isn't the race's name.", field: "name")
  }

  db.races.remove(race_id)
  _ = db.points.remove_range(:under(race_id))
  _ = db.waves.remove_range(:under(race_id))
  _ = db.teams.remove_range(:under(race_id))
  _ = db.wave_moves.remove_range(:under(race_id))
  _ = db.team_moves.remove_range(:under(race_id))
  _ = db.times.remove_range(:under(race_id))
  _ = db.queries.remove_range(:under(race_id))
}
