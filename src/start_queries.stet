// A query about a team's start: when a captain may raise one, and what an answer does to the team.
import calls
import server/backend { Tx }
import ./access
import ./rows { StartTopic, Verdict }
import ./state { State }
import ./teams
import ./times

// Refuses a query that can't be raised, and otherwise notes the team's wave.
pub fn new_topic(db: State, tx: Tx, race_id: Str, team_id: Str, suggested: Text?) -> StartTopic {
  access.check_is_captain(db, access.writer(tx), race_id, team_id)
  _ = access.open_race(db, race_id)
  if not db.has_waves(race_id) {
    fail calls.invalid("Every team in this race has the same start.")
  }

  times.check_race_has_times(db, race_id)
  if db.queries.count_by(it => it.open_about_start, team_id) > 0 {
    fail calls.invalid("Your team already has an open query about its start.")
  }

  StartTopic {
    wave_then: db.wave_of(race_id, team_id),
    suggested: suggested.map(id => access.wave(db, race_id, id)),
  }
}

// Moves the team to the wave that the director chose, if they chose one. Returns the verdict.
pub fn carry_out(
  edit db: State,
  tx: Tx,
  race_id: Str,
  team_id: Str,
  asked: StartTopic,
  chosen: Text?,
) -> Verdict {
  wave_id = chosen else return :stands
  var team = access.team(db, race_id, team_id)

  // A director may have moved the team since it was queried, and can then answer with that wave.
  if wave_id == team.details.wave_id and wave_id == asked.wave_then.id {
    fail calls.invalid("That wouldn't change anything.", field: "wave_id")
  }

  team.details.wave_id = wave_id
  teams.put(edit db, tx, race_id, team_id, team)
  :moved(access.wave(db, race_id, wave_id))
}
