// A made-up race, for a director who wants to try the app. They marshal each of its points, and
// captain one of its teams.
import server/backend { Staff, Tx }
import ../share/first_wave { first_wave_id }
import ./rows {
  Distance, Lineup, Name, Point, PointDetails, Race, RaceDetails, RunnerName, Slot, Team,
  TeamDetails, WaveDetails, LaterWave,
}
import ./rules
import ./state { State }
import ./access
import ./times
import ./waves

pub type Stage = under_way | finished

// `usual` is how long the leg takes a middling runner, and `cutoff` counts from the start.
data Leg { name: Name, distance: Distance, usual: Duration, cutoff: Duration? = none }

const legs: List<Leg> = [
  Leg { name: "Alder Mill", distance: 10.4, usual: 52m },
  Leg { name: "Crow Ford", distance: 22.1, usual: 61m, cutoff: 125m },
  Leg { name: "High Cairn", distance: 30.5, usual: 47m, cutoff: 175m },
  Leg { name: "Tarn Foot", distance: 43.8, usual: 66m, cutoff: 240m },
  Leg { name: "Old Quarry", distance: 54.6, usual: 55m, cutoff: 295m },
  Leg { name: "Saltby Harbor", distance: 64, usual: 49m },
]

// Slow teams go first. `delay` counts from the race's start.
table StartWave | title: Name | delay: Duration {
  main          | "Main"      | 0s
  brisk         | "Brisk"     | 5m
  fast          | "Fast"      | 10m
}

fn StartWave.id(self) -> Text {
  if self is :main { first_wave_id } else { @name }
}

fn wave_for(pace: Int) -> StartWave {
  if pace > 106 { :main } else if pace > 102 { :brisk } else { :fast }
}

// Each team's name, and its pace as a percentage of the usual time.
const entries: List<(Name, Int)> = [
  ("Dale Harriers", 98), ("Night Owls", 112), ("Fell Foxes", 101), ("Second Wind", 104),
  ("Mud Larks", 118), ("Harbor Striders", 103), ("Tea and Cake AC", 109), ("Crag Hoppers", 105),
  ("Late Starters", 115), ("River Otters", 102), ("Stile Council", 106), ("Puffins", 100),
]

const runner_names: List<RunnerName> = [
  "Ada Okafor", "Ben Holt", "Carys Pugh", "Dev Rao", "Elin Berg", "Femi Cole", "Gus Marsh",
  "Hana Sato", "Ivo Kral", "Jo Tanner", "Kit Lowe", "Lena Voss", "Milo Reyes", "Nia Boyd",
  "Omar Aziz", "Pia Lund", "Quinn Shaw", "Rosa Vidal", "Sam Ekwe",
]

const captained_bib = 10

// The marshal at Crow Ford misses this team, which leaves the director something to put right.
const missed_bib = 12

export mutation load(_: Staff, edit db: State, edit tx: Tx, stage: Stage) -> Text {
  // A race that's under way has just reached its last cutoff, and nobody has been sent off yet.
  starts = match stage {
    :under_way => tx.now.round_down(1m) - 295m
    :finished => tx.now.round_down(24h) - 16h
  }

  name: Name = if stage is :under_way {
    "Sample: Moor to Sea"
  } else {
    "Sample: Moor to Sea, finished"
  }

  race_id = tx.new_id()
  db.races.insert(race_id, Race { details: RaceDetails { name, starts } })
  for index, (team_name, pace) in entries {
    add_team(edit db, tx, race_id, index + 1, team_name, wave_for(pace))
  }

  for index, leg in legs { add_point(edit db, tx, race_id, index, leg, starts) }
  record_past_times(edit db, tx, race_id, race_times(race_id, starts))
  add_waves(edit db, race_id, starts)
  race_id
}

// These come last, so that each is checked against all of the cutoffs and send-offs.
fn add_waves(edit db: State, race_id: Str, starts: Moment) {
  claim if succeeds {
    every id: Text {
      if db.points.row((race_id, id))?.details.cutoff is some(cutoff) {
        starts < cutoff and db.later_waves(race_id).all(wave => wave.starts < cutoff)
      }
    }
  }

  claim if succeeds {
    every key: (Text, Text, Text) {
      if key.0 == race_id
          and key.2 == rows.send_off_key
          and db.times.row(key)?.latest.mark is some(:time(time)) {
        db.later_waves(race_id).all(wave => wave.starts < time)
      }
    }
  }

  claim if succeeds {
    every id: Text {
      if db.waves.row((race_id, id)) is some(wave) {
        rules.precedes_send_offs(db, race_id, wave.details.starts)
      }
    }
  }

  if db.has_waves(race_id) { panic("a new race has no waves") }
  prove every id: Text { db.waves.row((race_id, id)) is none }
  add_wave(edit db, race_id, :brisk, starts)
  add_wave(edit db, race_id, :fast, starts)

  // Those two are all the later waves, and Fast is the last to start.
  spec last = starts + StartWave.fast.delay
  prove every id: Text {
    if db.waves.row((race_id, id)) is some(wave) { wave.details.starts <= last }
  }

  prove every wave in db.later_waves(race_id) { wave.starts <= last }
  prove rules.precedes_cutoffs(db, race_id, last)
  prove rules.precedes_send_offs(db, race_id, last)
}

fn add_wave(edit db: State, race_id: Str, wave: StartWave, starts: Moment) {
  details = WaveDetails { name: wave.title, starts: starts + wave.delay }
  waves.check_later_start(db, race_id, wave.id(), details.starts)
  db.waves.insert((race_id, wave.id()), LaterWave { details })
}

// Times that are still to come are left for the director to record.
fn record_past_times(edit db: State, tx: Tx, race_id: Str, all: [(Slot, Moment)]) {
  claim every key: (Text, Text, Text) {
    if key.0 != race_id { identical(db.times.row(key), (old db).times.row(key)) }
  }

  spec original = db.times
  for (slot, time) in all {
    // This only adds times that have no history, which is how the prover sees that none is lost.
    invariant every key: (Text, Text, Text) {
      match original.row(key) {
        some(timing) => db.times.row(key) == some(timing)
        none => (db.times.row(key)?.earlier.size else 0) == 0
      }
    }

    if time > tx.now { continue }
    access.check_may_record(db, access.writer(tx), race_id, slot)
    if db.times.has(slot.key(race_id)) { panic("a new race has no times") }
    times.enter(edit db, tx, race_id, slot, :time(time), :marshal)
  }
}

fn point_id(leg: Size) -> Text { "point-{leg + 1}" }

// A team's id owns its queries, so no two races may share one.
fn team_id(race_id: Str, bib: Int) -> Text { "{race_id}-{bib}" }

fn add_point(edit db: State, tx: Tx, race_id: Str, index: Size, leg: Leg, starts: Moment) {
  cutoff = leg.cutoff.map(it => starts + it)
  details = PointDetails { name: leg.name, distance: leg.distance, cutoff }
  db.points.insert((race_id, point_id(index)), Point { details, marshal_ids: [tx.user_id] })
}

fn add_team(edit db: State, tx: Tx, race_id: Str, bib: rows.Bib, name: Name, wave: StartWave) {
  captain_id = if bib == captained_bib { some(copy tx.user_id) } else { none }
  runners =
    List.filled_by(legs.size, leg => copy runner_names[(bib * 7 + leg * 3) % runner_names.size])
  details = TeamDetails { bib, name, captain_id, wave_id: wave.id() }
  team = Team { details, lineup: Lineup { runners } }
  db.teams.insert((race_id, team_id(race_id, bib)), team)
}

// Each runner is up to a fifth faster or slower than their team, the same way every time.
fn leg_time(leg: Size, team: Size, pace: Int) -> Duration {
  form = (team * 17 + leg * 29 + team * leg * 11) % 41 - 20
  (legs[leg].usual * (pace + form) / 100 + team * 1s).round_down(1s)
}

// Runs the whole race. Each send-off comes two minutes after its cutoff.
fn race_times(race_id: Str, starts: Moment) -> List<(Slot, Moment)> {
  var all = List<(Slot, Moment)>()
  var departures = entries.map(((_, pace)) => starts + wave_for(pace).delay)
  for index, leg in legs {
    send_off = leg.cutoff.map(it => starts + it + 2m)
    if send_off is some(time) {
      all.push((Slot { point_id: point_id(index), subject: :send_off }, time))
    }

    for team, (_, pace) in entries {
      arrival = departures[team] + leg_time(index, team, pace)
      departures[team] = min(arrival, send_off else arrival)
      if index == 1 and team + 1 == missed_bib { continue }
      all.push(
        (Slot { point_id: point_id(index), subject: :arrival(team_id(race_id, team + 1)) }, arrival)
      )
    }
  }

  all
}
