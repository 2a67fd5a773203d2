// The brief's scoring rules, said of the saved rows. The claims on the standings, a team's legs and
// the spreadsheet use these, which call none of the code that they judge. Legs count from 0.
import ../share/first_wave { first_wave_id }
import ./rows { Wave, WaveDetails, send_off_key }
import ./scoring { Score }
import ./splits { Split }
import ./standings { Standing }
import ./state { State }

// The race's points, each of them once, from the nearest to the furthest.
pub spec fn is_course(db: State, race_id: Str, ids: [Text]) -> Bool {
  (every id: Text { ids.has(id) == (db.points.row((race_id, id)) is not none) })
    and every later in 0..ids.size {
      every earlier in 0..later {
        ids[earlier] != ids[later]
          and db.points.row((race_id, ids[earlier])) is some(near)
          and db.points.row((race_id, ids[later])) is some(far)
          and near.details.distance <= far.details.distance
      }
    }
}

// The race's teams, each of them once.
pub spec fn is_field(db: State, race_id: Str, ids: [Text]) -> Bool {
  (every id: Text { ids.has(id) == (db.teams.row((race_id, id)) is not none) })
    and ids.all_distinct(id => id)
}

// The team's own wave. The race's start is its first wave.
pub spec fn wave_of(db: State, race_id: Str, team_id: Str) -> Wave? {
  id = (try db.teams.row((race_id, team_id))).details.wave_id
  if id != first_wave_id {
    return Wave { id, details: (try db.waves.row((race_id, id))).details }
  }

  race = try db.races.row(race_id)
  Wave { id, details: WaveDetails { name: race.first_wave_name, starts: race.details.starts } }
}

// The latest time that's saved for a team or a send-off.
pub spec fn saved_time(db: State, race_id: Str, point_id: Str, subject: Str) -> Moment? {
  some(:time(time)) = db.times.row((race_id, point_id, subject))?.latest.mark else return none
  time
}

// The same, in seconds from this team's own start.
pub spec fn recorded(db: State, race_id: Str, point_id: Str, subject: Str, team_id: Str) -> Int? {
  (try saved_time(db, race_id, point_id, subject)).seconds()
    - (try wave_of(db, race_id, team_id)).details.starts.seconds()
}

// The team arrived after the point's cutoff, and nothing is on record for the send-off there.
pub spec fn missed_unrecorded(db: State, race_id: Str, point_id: Str, team_id: Str) -> Bool {
  cutoff = db.points.row((race_id, point_id))?.details.cutoff else return false
  some(:time(arrived)) = db.times.row((race_id, point_id, team_id))?.latest.mark else return false
  arrived.seconds() > cutoff.seconds()
    and db.times.row((race_id, point_id, send_off_key))?.latest.mark is none
}

// An earlier release made this race final, and it hasn't been reopened since.
pub spec fn keeps_earlier_results(db: State, race_id: Str) -> Bool {
  db.races.row(race_id) is some(race) and race.is_final and not race.needs_send_offs
}

pub spec fn lacks_send_off(db: State, race_id: Str, point_id: Str, team_id: Str) -> Bool {
  missed_unrecorded(db, race_id, point_id, team_id) and not keeps_earlier_results(db, race_id)
}

// ## One team's race, over the points in `course`

// The first leg starts with the team's wave. Any other starts at the teammate's arrival or the
// send-off, whichever came first. It has no start if there may have been a send-off that nobody
// recorded.
pub spec fn leg_start(db: State, race_id: Str, course: [Text], team_id: Str, leg: Int) -> Int? {
  if leg == 0 { return 0 }
  if lacks_send_off(db, race_id, course[leg - 1], team_id) { return none }
  send_off = recorded(db, race_id, course[leg - 1], send_off_key, team_id)
  teammate = recorded(db, race_id, course[leg - 1], team_id, team_id) else return send_off
  min(teammate, send_off else teammate)
}

pub spec fn leg_time(db: State, race_id: Str, course: [Text], team_id: Str, leg: Int) -> Int? {
  start = try leg_start(db, race_id, course, team_id, leg)
  end = try recorded(db, race_id, course[leg], team_id, team_id)
  if end > start { end - start } else { none }
}

// How long after a point's send-off the team's runner arrived there.
pub spec fn lateness(db: State, race_id: Str, point_id: Str, team_id: Str) -> Int {
  arrived = recorded(db, race_id, point_id, team_id, team_id) else return 0
  max(0, arrived - (recorded(db, race_id, point_id, send_off_key, team_id) else arrived))
}

// A team's time is its legs added up, as far as the first that has no time. It's complete if they
// all have one, and its time is then also its time at the finish plus its deficit.
pub spec fn is_score(db: State, race_id: Str, course: [Text], team_id: Str, it: Score) -> Bool {
  it.legs_timed <= course.size
    and (every leg in 0..it.legs_timed { leg_time(db, race_id, course, team_id, leg) is not none })
    and (it.legs_timed == course.size
      or leg_time(db, race_id, course, team_id, it.legs_timed) is none)
    and it.is_complete == (0 < course.size and it.legs_timed == course.size)
    and it.total
      == range_list(0, it.legs_timed).sum(leg => leg_time(db, race_id, course, team_id, leg) else 0)
    and it.deficit
      == course[..max(0, course.size - 1)].sum(id => lateness(db, race_id, id, team_id))
    and (not it.is_complete
      or recorded(db, race_id, course[course.size - 1], team_id, team_id)
        == some(it.total - it.deficit))
}

// The line has its own team's bib, name, wave and score.
pub spec fn is_standing(db: State, race_id: Str, course: [Text], line: Standing) -> Bool {
  db.teams.row((race_id, line.id)) is some(team)
    and (line.bib, line.name) == (team.details.bib, team.details.name)
    and wave_of(db, race_id, line.id) == some(line.wave)
    and is_score(db, race_id, course, line.id, Score {
      is_complete: line.status is :complete,
      legs_timed: line.legs_timed,
      total: line.total,
      deficit: line.deficit,
    })
}

// The harm with waves: a team never gains or pays for the time between another's start and its own.
pub proof fn a_team_is_timed_from_its_own_start(
  db: State,
  race_id: Str,
  course: [Text],
  line: Standing,
) {
  require is_standing(db, race_id, course, line) and line.status is :complete
  claim saved_time(db, race_id, course[course.size - 1], line.id) is some(finish)
    and wave_of(db, race_id, line.id) is some(own)
    and line.total == finish.seconds() - own.details.starts.seconds() + line.deficit
}

// So however the other waves and teams differ, the same times and the same start give the same
// result.
pub proof fn no_other_wave_counts(
  db: State,
  other: State,
  race_id: Str,
  course: [Text],
  line: Standing,
  others: Standing,
) {
  require identical(db.times, other.times) and line.id == others.id
  require line.wave.details.starts == others.wave.details.starts
  require is_standing(db, race_id, course, line) and line.status is :complete
  require is_standing(other, race_id, course, others) and others.status is :complete
  claim line.total == others.total and line.deficit == others.deficit
}

// ## The whole field

// A complete team has times for every leg, so it beats any that's incomplete.
pub spec fn beats(one: Standing, other: Standing) -> Bool {
  one.legs_timed > other.legs_timed
    or (one.legs_timed == other.legs_timed and one.total < other.total)
}

// Each team has one line. Nobody is listed above a team that beats them, and ties share a place.
pub spec fn are_standings(db: State, race_id: Str, course: [Text], lines: [Standing]) -> Bool {
  is_field(db, race_id, lines.map(it => it.id))
    and (every line in lines { is_standing(db, race_id, course, line) })
    and (every later in 0..lines.size {
      every earlier in 0..later { not beats(lines[later], lines[earlier]) }
    })
    and every line in lines {
      line.place
        == if line.legs_timed == 0 { none } else { some(1 + lines.count(it => beats(it, line))) }
    }
}

// The harm, from a runner's side: a team that's missing a time never beats one that's complete.
pub proof fn a_missing_time_never_wins(
  db: State,
  race_id: Str,
  course: [Text],
  lines: [Standing],
  missing: Size,
  complete: Size,
  leg: Size,
) {
  require are_standings(db, race_id, course, lines)
  require missing < lines.size and complete < lines.size and leg < course.size
  require saved_time(db, race_id, course[leg], lines[missing].id) is none
  require lines[complete].status is :complete
  claim lines[missing].status is not :complete and complete < missing
  claim lines[complete].place is some(better)
    and (lines[missing].place is not some(worse) or better < worse)
}

// Nor does one whose next runner may have had a head start that nobody recorded.
pub proof fn an_unrecorded_send_off_never_wins(
  db: State,
  race_id: Str,
  course: [Text],
  lines: [Standing],
  late: Size,
  handoff: Size,
) {
  require are_standings(db, race_id, course, lines)
  require db.races.row(race_id)?.is_final == false
  require late < lines.size and handoff + 1 < course.size
  require missed_unrecorded(db, race_id, course[handoff], lines[late].id)
  claim lines[late].status is not :complete and lines[late].legs_timed <= handoff + 1
  claim every index, line in lines {
    if line.status is :complete { index < late }
  }
}

// ## A team's screen, and the spreadsheet

// There's a split for each leg, with the times that are saved for this team.
pub spec fn are_splits(
  db: State,
  race_id: Str,
  course: [Text],
  team_id: Str,
  splits: [Split],
) -> Bool {
  splits.size == course.size and every leg, it in splits {
    it.leg == leg + 1
      and db.points.row((race_id, course[leg]))?.details.name == it.to
      and it.began == leg_start(db, race_id, course, team_id, leg)
      and it.ended == recorded(db, race_id, course[leg], team_id, team_id)
      and it.time == leg_time(db, race_id, course, team_id, leg)
      and it.deficit
        == if leg + 1 == course.size { 0 } else { lateness(db, race_id, course[leg], team_id) }
  }
}

// The place, bib, name, wave, time and deficit, and then each leg's runner and time. A race with
// only its first wave has no cell for that, and an incomplete team has no place, time or deficit.
pub spec fn is_sheet_row(
  db: State,
  race_id: Str,
  course: [Text],
  line: Standing,
  cells: [Text],
) -> Bool {
  wave_cells = if db.waves.count_in(:under(race_id)) > 0 { 1 } else { 0 }
  cells.size == 5 + wave_cells + 2 * course.size
    and cells[1] == "{line.bib}"
    and cells[2] == line.name
    and (wave_cells == 0 or cells[3] == line.wave.details.name)
    and (if line.status is :complete {
      line.place is some(place)
        and cells[0] == "{place}"
        and shows(cells[3 + wave_cells], line.total)
        and shows(cells[4 + wave_cells], line.deficit)
    } else {
      cells[0] == "Incomplete" and cells[3 + wave_cells] == "" and cells[4 + wave_cells] == ""
    })
    and every leg in 0..course.size {
      cells[5 + wave_cells + 2 * leg]
          == (db.teams.row((race_id, line.id))?.lineup.runners.get(leg) else "")
        and shows(cells[6 + wave_cells + 2 * leg], leg_time(db, race_id, course, line.id, leg))
    }
}

spec fn shows(cell: Str, seconds: Int?) -> Bool {
  time = seconds else return cell == ""
  time >= 0 and cell == "{time / 3600}:{(time / 60 % 60).zero_pad(2)}:{(time % 60).zero_pad(2)}"
}
