// A race's start waves. The first is the race's own start, and the rest have rows of their own.
import calls { Edit, Seen }
import unicode
import server/backend { Staff, Tx }
import ../share/first_wave { first_wave_id }
import ./access
import ./race_log
import ./races
import ./rows { LaterWave, Race, RaceDetails, send_off_key }
import ./rules
import ./state { State }

pub type WaveDetails = rows.WaveDetails
pub type Wave = rows.Wave

// In order of start.
pub fn waves_of(db: State, race_id: Str) -> List<Wave> {
  later = db.waves.all().under(race_id).keys().map(key => access.wave(db, race_id, key.1))
  [access.wave(db, race_id, first_wave_id)] + later.sorted_by(wave => wave.details.starts)
}

// Of the waves after the first, one that doesn't start before this time. It's the last to start.
pub fn not_started_by(db: State, race_id: Str, time: Moment) -> WaveDetails? {
  claim (result is none) == db.later_waves(race_id).all(wave => wave.starts < time)

  db.later_waves(race_id).filter(it => it.starts >= time).max_by(it => it.starts)
}

export mutation add(
  _: Staff,
  edit db: State,
  edit tx: Tx,
  race_id: Text,
  details: WaveDetails,
) -> Text {
  id = tx.new_id()
  if db.wave(race_id, id) is not none { panic("a new id isn't in use") }
  save(edit db, tx, race_id, id, to_the_second(details))
  id
}

export mutation update(
  _: Staff,
  edit db: State,
  edit tx: Tx,
  race_id: Text,
  wave_id: Text,
  change: Edit<WaveDetails>,
) -> WaveDetails {
  details = to_the_second(change.over(access.wave(db, race_id, wave_id).details))
  save(edit db, tx, race_id, wave_id, details)
  details
}

fn to_the_second(details: WaveDetails) -> WaveDetails {
  WaveDetails { ..details, starts: details.starts.round_down(1s) }
}

fn save(edit db: State, tx: Tx, race_id: Str, id: Str, details: WaveDetails) {
  race = access.open_race(db, race_id)
  for other in waves_of(db, race_id) {
    if other.id != id and unicode.name_key(other.details.name) == unicode.name_key(details.name) {
      fail calls.invalid("There's already a wave named {other.details.name}.", field: "name")
    }
  }

  if id == first_wave_id {
    renamed = Race { ..race, first_wave_name: details.name }
    races.save(edit db, tx, race_id, renamed, RaceDetails {
      ..race.details,
      starts: details.starts,
    })
  } else {
    check_later_start(db, race_id, id, details.starts)
    race_log.note_wave_start(edit db, tx, race_id, id, details)
    db.waves.put((race_id, id), LaterWave { details })
  }
}

pub fn check_later_start(db: State, race_id: Str, id: Str, starts: Moment) {
  claim if succeeds {
    db.races.row(race_id) is some(race)
      and race.details.starts < starts
      and rules.precedes_cutoffs(db, race_id, starts)
      and rules.precedes_send_offs(db, race_id, starts)
  }

  first = access.wave(db, race_id, first_wave_id).details
  if starts <= first.starts {
    fail calls.invalid("The start has to be after the first wave, {first.name}.", field: "starts")
  }

  for other in waves_of(db, race_id) {
    if other.id != id and other.details.starts == starts {
      fail calls.invalid("{other.details.name} already starts then.", field: "starts")
    }
  }

  races.check_is_before_cutoffs(db, race_id, starts)
  for (key, timing) in db.times.all().under(race_id).to_list() {
    if key.2 == send_off_key and timing.latest.time() is some(time) and time <= starts {
      place = access.point(db, race_id, key.1).details.name
      fail calls.invalid("The start has to be before the send-off at {place}.", field: "starts")
    }
  }
}

export mutation remove(_: Staff, edit db: State, race_id: Text, seen: Seen<Wave>) {
  _ = access.open_race(db, race_id)
  id = seen.value.id
  if id == first_wave_id {
    fail calls.invalid("The first wave is the race's start, so it can't be removed.")
  }

  details = db.wave(race_id, id) else return
  seen.check_unchanged(Wave { id, details })
  if db.teams.all().under(race_id).values().any(team => team.details.wave_id == id) {
    fail calls.invalid("{details.name} has teams. Move them to another wave first.")
  }

  db.waves.remove((race_id, id))
}
