// Entering teams in a race, and naming their runners.
import calls { Edit, Seen }
import fields
import server/backend { Staff, Tx }
import ./access
import ./account
import ./bib_ranges
import ./race_log
import ./rows { Team }
import ./rules
import ./state { State }

pub type TeamDetails = rows.TeamDetails
pub type Lineup = rows.Lineup

pub data EnteredTeam {
  key id: Text,
  details: TeamDetails,
  wave: Text,
  captain: Text,
  runners_named: Size,
}

pub EnteredTeam is fields.Fields

fn entered(db: State, race_id: Str, id: Str, team: Team) -> EnteredTeam {
  EnteredTeam {
    id,
    details: team.details,
    wave: access.wave(db, race_id, team.details.wave_id).details.name,
    captain: account.name_of(db, team.details.captain_id else ""),
    runners_named: lineup_of(db, race_id, team).runners.count(name => not name.is_blank()),
  }
}

// This has one name for each leg, which may be blank, even if the course has changed since.
pub fn lineup_of(db: State, race_id: Str, team: Team) -> Lineup {
  legs = db.points.count_under(race_id)
  Lineup { runners: List.filled_by(legs, leg => team.lineup.runners.get(leg) else "") }
}

export query list(_: Staff, db: State, race_id: Text) -> List<EnteredTeam> {
  access.teams(db, race_id).map(((id, team)) => entered(db, race_id, id, team))
}

export mutation add(
  _: Staff,
  edit db: State,
  edit tx: Tx,
  race_id: Text,
  details: TeamDetails,
) -> Text {
  id = tx.new_id()
  save(edit db, tx, race_id, id, Team { details })
  id
}

export mutation update(
  _: Staff,
  edit db: State,
  edit tx: Tx,
  race_id: Text,
  team_id: Text,
  change: Edit<TeamDetails>,
) -> TeamDetails {
  saved = access.team(db, race_id, team_id)
  details = change.over(saved.details)
  save(edit db, tx, race_id, team_id, Team { ..saved, details })
  details
}

fn save(edit db: State, tx: Tx, race_id: Str, id: Str, team: Team) {
  _ = access.open_race(db, race_id)

  // A captain whose invitation has since been withdrawn mustn't block other edits.
  is_new_captain = team.details.captain_id != db.teams.get((race_id, id))?.details.captain_id
  if is_new_captain and team.details.captain_id is some(captain_id) {
    access.check_is_member(db, captain_id)
  }

  if db.teams.find(it => it.bib, (race_id, team.details.bib)) is some((key, holder))
      and key.1 != id {
    fail calls.invalid("{holder.details.name} already has that bib.", field: "bib")
  }

  put(edit db, tx, race_id, id, team)
}

// Every change of wave is saved here, so that it's logged.
pub fn put(edit db: State, tx: Tx, race_id: Str, id: Str, team: Team) {
  wave = access.wave(db, race_id, team.details.wave_id)
  race_log.note_team_wave(edit db, tx, race_id, id, team.details.name, wave)
  db.teams.put((race_id, id), team)
}

// Moves the teams that `bibs` names, as in "1-40, 52". Returns how many were in another wave.
export mutation move_to_wave(
  _: Staff,
  edit db: State,
  edit tx: Tx,
  race_id: Text,
  bibs: Text,
  wave_id: Text,
) -> Size {
  _ = access.open_race(db, race_id)
  _ = access.wave(db, race_id, wave_id)
  ranges = bib_ranges.parse(bibs)
  for range in ranges {
    if range is :lone(bib) and db.teams.find(it => it.bib, (race_id, bib)) is none {
      fail calls.invalid("No team has bib {bib}.", field: "bibs")
    }
  }

  var moved: Size = 0
  keys = db.teams.all().under(race_id).keys()
  prove keys.all_distinct(it => it) and every it in keys { it.0 == race_id }
  spec original = db
  for done, key in keys {
    // No team is added or removed, each move so far is logged, and the other teams are untouched.
    invariant every it: (Text, Text) {
      (db.teams.row(it) is none) == (original.teams.row(it) is none)
        and rules.is_team_logged(original, db, it, tx.user_id, tx.now)
    }

    invariant every later in done..keys.size {
      db.teams.row(keys[later]) == original.teams.row(keys[later])
        and db.team_moves.row(keys[later]) == original.team_moves.row(keys[later])
    }

    var team = access.team(db, race_id, key.1)
    if team.details.wave_id == wave_id or not ranges.any(it => it.has(team.details.bib)) {
      continue
    }

    team.details.wave_id = wave_id
    put(edit db, tx, race_id, key.1, team)
    moved += 1
  }

  moved
}

export mutation remove(_: Staff, edit db: State, race_id: Text, seen: Seen<EnteredTeam>) {
  _ = access.open_race(db, race_id)
  id = seen.value.id
  team = db.teams.get((race_id, id)) else return
  seen.check_unchanged(entered(db, race_id, id, team))
  has_times = db.course(race_id).any(point_id => db.times.has((race_id, point_id, id)))
  if has_times or db.queries.count_under((race_id, id)) > 0 {
    fail calls.invalid(
      "{team.details.name} has times or queries on record, so it can't be removed."
    )
  }

  db.teams.remove((race_id, id))
}

export mutation name_runners(
  edit db: State,
  edit tx: Tx,
  race_id: Text,
  team_id: Text,
  change: Edit<Lineup>,
) -> Lineup {
  _ = access.open_race(db, race_id)
  var team = access.team_to_line_up(db, access.writer(tx), race_id, team_id)
  saved = lineup_of(db, race_id, team)
  lineup = change.over(saved)
  if lineup.runners.size != saved.runners.size {
    fail calls.invalid("The course has {saved.runners.size.with_noun("leg", "legs")}.")
  }

  team.lineup = copy lineup
  db.teams.put((race_id, team_id), team)
  lineup
}
