// Generated races, scored by a slow and plain model that's written from NOTES.md and calls none of
// the server's code. Times are a few seconds apart, so that ties and impossible legs are common.
import csv
import random
import ../share/first_wave { first_wave_id }
import ./desk
import ./results_sheet
import ./rows {
  Entry, Lineup, Mark, Point, PointDetails, Race, RaceDetails, Team, TeamDetails, Timing, LaterWave,
  Wave, WaveDetails,
}
import ./splits
import ./standings { RoadStanding, Standing }
import ./state { State }

// Teams are in order of bib, and points in the order that they're run. Times are on the race's
// clock.
pub data Model {
  stage: Stage,
  // When each wave starts, the first at 0, and which of them each team is in.
  waves: List<Int>,
  entered_in: List<Size>,
  cutoffs: List<Int?>,
  send_offs: List<Int?>,
  // Where there's no send-off, whether it's on record that nobody was sent off.
  waited: List<Bool>,
  arrivals: List<List<Int?>>,
}

pub type Stage = open | reopened | final | final_in_earlier_release

// The team missed the cutoff at the end of this leg, and nobody has said what happened there.
fn Model.is_unaccounted(self, team: Size, leg: Size) -> Bool {
  match (@arrivals[team][leg], @cutoffs[leg], @send_offs[leg]) {
    (some(arrival), some(cutoff), none) =>
      arrival > cutoff and not @waited[leg] and @stage is not :final_in_earlier_release
    else => false
  }
}

fn Model.began(self, team: Size, leg: Size) -> Int? {
  if leg == 0 { return @waves[@entered_in[team]] }
  if @is_unaccounted(team, leg - 1) { return none }
  [@arrivals[team][leg - 1], @send_offs[leg - 1]].filter_map(it => it).min()
}

fn Model.leg_time(self, team: Size, leg: Size) -> Int? {
  time = (try @arrivals[team][leg]) - (try @began(team, leg))
  if time > 0 { time } else { none }
}

fn Model.lateness(self, team: Size, leg: Size) -> Int {
  match (@arrivals[team][leg], @send_offs[leg]) {
    (some(arrival), some(send_off)) if arrival > send_off => arrival - send_off
    else => 0
  }
}

// How many of the first `legs` have times, up to the first that doesn't, and their total.
fn Model.timed(self, team: Size, legs: Size) -> (Size, Int) {
  var total = 0
  for leg in 0..legs { total += @leg_time(team, leg) else return (leg, total) }
  (legs, total)
}

fn Model.furthest(self, team: Size, legs: Size) -> (Size, Int)? {
  for leg in reverse 0..legs {
    if @arrivals[team][leg] is some(time) { return (leg, time) }
  }

  none
}

// The first team to be listed is the earliest by bib of those that nobody beats.
pub fn Model.standings(self, legs: Size, team_ids: [Text], waves: [Wave]) -> List<Standing> {
  teams = List.filled_by(@arrivals.size, team => team)
  places = teams.map(team => {
    (own_legs, own_total) = @timed(team, legs)
    1 + teams.count(rival => {
      (rival_legs, rival_total) = @timed(rival, legs)
      rival_legs > own_legs or (rival_legs == own_legs and rival_total < own_total)
    })
  })

  order = teams.sorted_by(team => (places[team], team))
  order.map(team => {
    ((legs_timed, total), (leaders_legs, leaders_total)) =
      (@timed(team, legs), @timed(order[0], legs))
    handoffs = List.filled_by(max(0, legs - 1), leg => leg)
    Standing {
      id: team_ids[team],
      bib: team + 1,
      name: "Team {team}",
      wave: waves[@entered_in[team]],
      place: if legs_timed > 0 { places[team] } else { none },
      status: @status(team, legs),
      legs_timed,
      total,
      behind: if 0 < legs_timed and legs_timed == leaders_legs {
        total - leaders_total
      } else {
        none
      },
      deficit: handoffs.sum(leg => @lateness(team, leg)),
      is_deficit_growing: handoffs.any(
        leg => (@send_offs[leg] is not none and @arrivals[team][leg] is none)
          or @is_unaccounted(team, leg)
      ),
      road: @furthest(team, legs).map(((leg, elapsed)) => RoadStanding {
        place: 1 + teams.count(rival => {
          @furthest(rival, legs) is some((theirs, time))
            and (theirs > leg or (theirs == leg and time < elapsed))
        }),
        point: "Point {leg}",
        elapsed,
      }),
    }
  })
}

fn Model.status(self, team: Size, legs: Size) -> standings.Status {
  if legs == 0 { return :no_time("the finish") }
  leg = @timed(team, legs).0
  if leg == legs { return :complete }
  if leg > 0 and @is_unaccounted(team, leg - 1) { return :no_send_off("Point {leg - 1}") }
  if @arrivals[team][leg] is not none { return :conflict("Point {leg}") }
  is_running = @stage is :open | :reopened and @arrivals[team][leg..].all(time => time is none)
  if is_running { :out(leg + 1) } else { :no_time("Point {leg}") }
}

// The spreadsheet's rows, below its headings. Every time here is under an hour.
pub fn Model.sheet(self, team_ids: [Text], waves: [Wave]) -> List<List<Text>> {
  @standings(@send_offs.size, team_ids, waves).map(it => {
    var row: List<Text> = if it.status is :complete {
      ["{it.place else 0}", "{it.bib}", it.name, clock(it.total), clock(it.deficit)]
    } else {
      ["Incomplete", "{it.bib}", it.name, "", ""]
    }

    if @waves.size > 1 { row.insert(3, it.wave.details.name) }
    for leg in 0..@send_offs.size {
      row.extend(["Runner {it.bib - 1} {leg}", @leg_time(it.bib - 1, leg).map(clock) else ""])
    }

    row
  })
}

fn clock(seconds: Int) -> Text {
  "0:{(seconds / 60).zero_pad(2)}:{(seconds % 60).zero_pad(2)}"
}

// ## Saving a race

// Most legs follow the one before. A few have no time, or one that can't be right.
fn drawn_model(edit rng: random.Rng) -> Model {
  (legs, teams) = (rng.below(5), rng.below(7))
  var waves: List<Int> = [0]
  for _ in 0..rng.below(4) { waves.push(waves[waves.size - 1] + 1 + rng.below(3)) }
  last_start = waves[waves.size - 1]
  var model = Model {
    stage: Stage.all[rng.below(4)],
    entered_in: List.filled_by(teams, _ => rng.below(waves.size)),
    waves,
    cutoffs: [],
    send_offs: [],
    waited: [],
    arrivals: List.filled(teams, List<Int?>()),
  }

  for leg in 0..legs {
    earliest = last_start + leg * 3 + 1
    model.cutoffs.push(if rng.below(4) == 0 { none } else { earliest + rng.below(4) })
    model.send_offs.push(if rng.below(2) == 0 { none } else { earliest + rng.below(4) })
    model.waited.push(model.send_offs[leg] is none and rng.below(3) == 0)
    for team in 0..teams {
      began = model.began(team, leg) else leg * 3
      model.arrivals[team].push(match rng.below(10) {
        0 => none
        1 => 1 + rng.below(began + 1)
        else => began + 1 + rng.below(5)
      })
    }
  }

  model
}

// Ids are in neither the order of the course nor that of the bibs.
fn shuffled_ids(edit rng: random.Rng, kind: Str, count: Size) -> List<Text> {
  var ids = List.filled_by(count, index => Text("{kind}-{index}"))
  rng.shuffle(edit ids)
  ids
}

data Saved { model: Model, point_ids: List<Text>, team_ids: List<Text>, waves: List<Wave> }

fn save_drawn_race(edit db: State, edit rng: random.Rng, race_id: Str) -> Saved {
  model = drawn_model(edit rng)
  point_ids = shuffled_ids(edit rng, "point", model.send_offs.size)
  team_ids = shuffled_ids(edit rng, "team", model.arrivals.size)
  second = Moment.from_seconds(rng.below(2_000) - 1_000)
  starts = second + rng.below(2) * 700ms
  var waves: List<Wave> = [
    Wave { id: first_wave_id, details: WaveDetails { name: "Main", starts } },
  ]
  for index, id in shuffled_ids(edit rng, "wave", model.waves.size - 1) {
    details = WaveDetails { name: "Wave {index + 1}", starts: second + model.waves[index + 1] * 1s }
    db.waves.insert((race_id, id), LaterWave { details })
    waves.push(Wave { id, details })
  }

  db.races.insert(race_id, Race {
    details: RaceDetails { name: "Relay", starts },
    is_final: model.stage is :final | :final_in_earlier_release,
    needs_send_offs: model.stage is :final | :reopened,
  })

  for team, id in team_ids {
    details = TeamDetails {
      bib: team + 1,
      name: "Team {team}",
      wave_id: waves[model.entered_in[team]].id,
    }

    lineup = Lineup { runners: List.filled_by(point_ids.size, leg => "Runner {team} {leg}") }
    db.teams.insert((race_id, id), Team { details, lineup })
  }

  for leg, id in point_ids {
    details = PointDetails {
      name: "Point {leg}",
      distance: rows.Hundredths.units(leg * 450 + 900),
      cutoff: model.cutoffs[leg].map(it => second + it * 1s + rng.below(2) * 300ms),
    }

    db.points.insert((race_id, id), Point { details })
    send_off: Mark? = if model.waited[leg] {
      :nobody_sent_off
    } else {
      mark(second, model.send_offs[leg])
    }

    save_time(edit db, edit rng, (race_id, id, rows.send_off_key), second, send_off)
    for team, team_id in team_ids {
      save_time(
        edit db,
        edit rng,
        (race_id, id, team_id),
        second,
        mark(second, model.arrivals[team][leg]),
      )
    }
  }

  Saved { model, point_ids, team_ids, waves }
}

fn mark(start: Moment, elapsed: Int?) -> Mark? { :time(start + (try elapsed) * 1s) }

// Half of the times replace an earlier one, which must count for nothing.
fn save_time(
  edit db: State,
  edit rng: random.Rng,
  key: (Text, Text, Text),
  start: Moment,
  given: Mark?,
) {
  latest = Entry { mark: given, source: :marshal, author_id: "mo", entered: start + 1h }

  if rng.below(2) == 0 {
    db.times.insert(key, Timing { latest, earlier: [Entry { ..latest, mark: mark(start, 99) }] })
  } else if given is not none {
    db.times.insert(key, Timing { latest })
  }
}

// The other races use the same ids for their points, waves and teams.
fn one_of_three_races(seed: u32) -> (State, Saved) {
  var db = State {}, rng = random.new(seed)
  _ = save_drawn_race(edit db, edit rng, "rac")
  _ = save_drawn_race(edit db, edit rng, "race-2")
  saved = save_drawn_race(edit db, edit rng, "race")
  (db, saved)
}

// ## Comparing

test "the standings agree with the model, overall and after each leg" (seed: u32) {
  (db, Saved { model, point_ids, team_ids, waves }) = one_of_three_races(seed)
  expect standings.get(db, "race", none).teams == model.standings(point_ids.size, team_ids, waves)
  for through in -1..=point_ids.size + 1 {
    legs = min(max(through, 1), point_ids.size)
    shown = standings.get(db, "race", through)
    expect shown.legs == legs and shown.teams == model.standings(legs, team_ids, waves)
    expect shown.progress.map(it => it.arrived) == List.filled_by(
      point_ids.size,
      leg => model.arrivals.count(times => times[leg] is not none),
    )
  }
}

test "each team's legs, and each point's deficits, agree with the model" (seed: u32) {
  (db, Saved { model, point_ids, team_ids, waves }) = one_of_three_races(seed)
  for team, team_id in team_ids {
    shown = splits.get(none, db, "race", team_id)
    expect shown.standing
      == model.standings(point_ids.size, team_ids, waves).first_where(it => it.id == team_id)
    expect shown.splits.size == point_ids.size
    for leg, split in shown.splits {
      expect (split.leg, split.runner, split.to) == (leg + 1, "Runner {team} {leg}", "Point {leg}")
      start = model.waves[model.entered_in[team]]
      expect (split.began.map(it => start + it), split.ended.map(it => start + it), split.time)
        == (model.began(team, leg), model.arrivals[team][leg], model.leg_time(team, leg))
      is_finish = leg + 1 == point_ids.size
      expect split.deficit == if is_finish { 0 } else { model.lateness(team, leg) }
      if not is_finish {
        expect desk.get(none, db, "race", point_ids[leg]).teams[team].deficit == split.deficit
      }

      expect split.start == model.start(team, leg)
    }
  }
}

fn Model.start(self, team: Size, leg: Size) -> splits.Start {
  if leg == 0 { return :race_start }
  match (@arrivals[team][leg - 1], @began(team, leg)) {
    (none, none) => :not_known
    (_, none) => :no_send_off
    (none, _) => :presumed_send_off
    (arrival, began) => if arrival == began { :teammate } else { :send_off }
  }
}

test "the spreadsheet agrees with the model" (seed: u32) {
  (db, saved) = one_of_three_races(seed)
  var writer = results_sheet.write(db, "race")
  lines = csv.rows(writer.take_text(), ',')
  var headings: List<Text> = ["Place", "Bib", "Team"]
  if saved.waves.size > 1 { headings.push("Wave") }
  headings.extend(["True time", "Hidden deficit"])
  for leg in 0..saved.point_ids.size {
    headings.extend(["Leg {leg + 1} runner", "Leg {leg + 1} to Point {leg}"])
  }

  expect lines[0] == headings and lines[1..] == saved.model.sheet(saved.team_ids, saved.waves)
}
