// The races on this server.
import calls { Edit }
import server/backend { Staff, Tx, User }
import ./access
import ./course { CoursePoint }
import ./jobs { Jobs }
import ./race_log
import ./rows { Race }
import ./rules
import ./state { State }
import ./waves { Wave }

pub type RaceDetails = rows.RaceDetails
pub type Unit = rows.Unit

pub type Stage = no_times | provisional | final

pub data ListedRace { key id: Text, details: RaceDetails, stage: Stage, mine: Jobs }

// The race that starts last comes first.
export query list(user: User?, db: State) -> List<ListedRace> by anyone {
  var listed = List<ListedRace>()
  for row in db.races.all() {
    (id, race) = (row.key(), row.value())
    listed.push(ListedRace {
      id,
      details: race.details,
      stage: stage_of(db, id, race),
      mine: jobs.jobs_in(db, user, id),
    })
  }

  listed.sorted_by(race => race.details.starts).reversed()
}

// The waves are in order of start, and there's always the first.
pub data RaceView {
  id: Text,
  details: RaceDetails,
  stage: Stage,
  points: List<CoursePoint>,
  waves: List<Wave>,
}

export query get(db: State, race_id: Text) -> RaceView by anyone {
  race = access.race(db, race_id)
  points = course.points_of(db, race_id)
  RaceView {
    id: race_id,
    details: race.details,
    stage: stage_of(db, race_id, race),
    points,
    waves: waves.waves_of(db, race_id),
  }
}

fn stage_of(db: State, id: Str, race: Race) -> Stage {
  if race.is_final { return :final }
  if db.has_times(id) { :provisional } else { :no_times }
}

export mutation create(_: Staff, edit db: State, edit tx: Tx, details: RaceDetails) -> Text {
  id = tx.new_id()
  db.races.insert(id, Race { details })
  id
}

export mutation update(
  _: Staff,
  edit db: State,
  edit tx: Tx,
  race_id: Text,
  change: Edit<RaceDetails>,
) -> RaceDetails {
  race = access.open_race(db, race_id)
  details = change.over(race.details)
  save(edit db, tx, race_id, race, details)
  details
}

// Gives the race these details, which may move its first wave.
pub fn save(edit db: State, tx: Tx, race_id: Str, take race: Race, details: RaceDetails) {
  check_start(db, race_id, details.starts)
  race_log.note_start(db, tx, race_id, edit race, details.starts)
  db.races.put(race_id, Race { ..race, details })
}

fn check_start(db: State, race_id: Str, starts: Moment) {
  claim if succeeds {
    db.times.all()
      .under(race_id)
      .values()
      .all(timing => timing.latest.mark is not some(:time(time)) or starts < time)
  }

  claim if succeeds { db.later_waves(race_id).all(wave => starts < wave.starts) }
  claim if succeeds { rules.precedes_cutoffs(db, race_id, starts) }

  if db.later_waves(race_id).min_by(it => it.starts) is some(wave) and wave.starts <= starts {
    fail calls.invalid(
      "The race's start has to be before the start of {wave.name}. Move that first.",
      field: "starts",
    )
  }

  for row in db.times.all().under(race_id) {
    if row.value().latest.time() is some(time) and time <= starts {
      fail calls.invalid("The start has to be before every recorded time.", field: "starts")
    }
  }

  check_is_before_cutoffs(db, race_id, starts)
}

pub fn check_is_before_cutoffs(db: State, race_id: Str, starts: Moment) {
  claim succeeds == rules.precedes_cutoffs(db, race_id, starts)

  passed = db.points.all()
    .under(race_id)
    .values()
    .filter(point => point.details.cutoff is some(cutoff) and cutoff <= starts)
  if passed.min_by(point => point.details.distance) is some(point) {
    fail calls.invalid(
      "The start has to be before the cutoff at {point.details.name}. Move that first.",
      field: "starts",
    )
  }
}
