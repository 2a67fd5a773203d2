// The true order of a race, beside the order on the road.
import fields
import ./access
import ./course { CoursePoint }
import ./ranking { Entrant }
import ./results_spec
import ./rows { Mark, Slot, Wave }
import ./state { State }
import ./timesheet { Timesheet }

// An incomplete team's case is about its first untimed leg. It's `out` on that, counting from 1, if
// it may still be running or its wave hasn't gone. `no_send_off` names the point where that leg
// began, and the others name the one at its end.
pub type Status =
  | complete
  | out(leg: Size)
  | no_send_off(point: Text)
  | no_time(point: Text)
  | conflict(point: Text)

// Lengths of time are in seconds. `place` is none until the team has a timed leg.
pub data Standing {
  key id: Text,
  bib: Int,
  name: Text,
  wave: Wave,
  place: Int?,
  status: Status,
  legs_timed: Size,
  total: Int,
  // This is none unless the team has times for just the same legs as the leader.
  behind: Int?,
  deficit: Int,
  // Some of the deficit isn't known, since a runner is still out or a send-off isn't recorded.
  is_deficit_growing: Bool,
  road: RoadStanding?,
}

pub Standing is fields.Fields

// `elapsed` is from the race's start, whichever wave the team is in.
pub data RoadStanding { place: Int, point: Text, elapsed: Int }

pub data PointProgress { point: CoursePoint, arrived: Size, send_off: Mark? }

// `legs` is how many legs were counted.
pub data Standings { legs: Size, teams: List<Standing>, progress: List<PointProgress> }

// With `through`, it's the standings as if the race had ended after that many legs.
export query get(db: State, race_id: Text, through: Int?) -> Standings by anyone {
  claim succeeds == (db.races.row(race_id) is not none)
  claim if succeeds {
    course = result.progress.map(it => it.point.id)
    results_spec.is_course(db, race_id, course)
      and result.legs == min(course.size, max(1, through else course.size))
      and results_spec.are_standings(db, race_id, course[..result.legs], result.teams)
  }

  var sheet = Timesheet(db, race_id)
  team_ids = access.teams(db, race_id).map(((id, _)) => id)
  progress = sheet.points.map(point => progress_at(db, race_id, point, team_ids))
  if through is some(legs) {
    sheet.uncounted = sheet.points.filter(point => point.leg > max(1, legs))
    sheet.points.truncate(max(1, legs))
  }

  Standings { legs: sheet.points.size, teams: rank_teams(db, sheet), progress }
}

pub fn rank_teams(db: State, sheet: Timesheet) -> List<Standing> {
  proved require sheet.is_from(db)
  claim results_spec.are_standings(db, sheet.race_id, sheet.course(), result)

  // Sorting keeps each team once, with its score.
  entrants = ranking.in_true_order(entrants_of(db, sheet))
  prove every it in entrants { is_entrant(db, sheet, it) }
  prove entrants.all_distinct(it => it.id)
  prove every id: Text {
    if db.teams.row((sheet.race_id, id)) is not none {
      any it in entrants { it.id == id }
    }
  }

  prove every it in entrants {
    it.score.legs_timed <= sheet.points.size
      and it.score.is_complete
        == (0 < sheet.points.size and it.score.legs_timed == sheet.points.size)
  }

  // Each line has its entrant's score, so the two compare alike.
  lines = entrants.map(entrant => standing(db, sheet, entrant, entrants))
  prove lines.size == entrants.size
  prove every i, line in lines {
    line.id == entrants[i].id
      and line.legs_timed == entrants[i].score.legs_timed
      and line.total == entrants[i].score.total
  }

  prove every i, line in lines {
    every j, other in lines {
      results_spec.beats(other, line) == ranking.is_ahead(entrants[j].score, entrants[i].score)
    }
  }

  prove every i, line in lines {
    lines.count(it => results_spec.beats(it, line))
      == entrants.count(it => ranking.is_ahead(it.score, entrants[i].score))
  }

  lines
}

// The entrant is a team in this race, scored from its own saved times.
spec fn is_entrant(db: State, sheet: Timesheet, entrant: Entrant) -> Bool {
  db.teams.row((sheet.race_id, entrant.id)) is not none
    and results_spec.is_score(db, sheet.race_id, sheet.course(), entrant.id, entrant.score)
}

fn entrants_of(db: State, sheet: Timesheet) -> List<Entrant> {
  proved require sheet.is_from(db)
  claim results_spec.is_field(db, sheet.race_id, result.map(it => it.id))
  claim every it in result { is_entrant(db, sheet, it) }

  access.teams(db, sheet.race_id).map(((id, _)) => scored(db, sheet, id))
}

fn scored(db: State, sheet: Timesheet, team_id: Str) -> Entrant {
  proved require sheet.is_from(db)
  claim result.id == team_id
  claim results_spec.is_score(db, sheet.race_id, sheet.course(), team_id, result.score)

  handoffs = sheet.handoffs(db, team_id)
  proof sheet.scorer_agrees(db, team_id, handoffs)
  start = db.wave_of(sheet.race_id, team_id).details.starts.seconds() - sheet.starts.seconds()
  entrant = Entrant(team_id, handoffs, start: start)
  prove entrant.score.deficit == sheet.course()[..max(0, handoffs.size - 1)]
    .sum(id => results_spec.lateness(db, sheet.race_id, id, team_id))
  entrant
}

fn standing(db: State, sheet: Timesheet, entrant: Entrant, entrants: [Entrant]) -> Standing {
  proved require is_entrant(db, sheet, entrant)
  claim results_spec.is_standing(db, sheet.race_id, sheet.course(), result)
  claim result.id == entrant.id
    and result.legs_timed == entrant.score.legs_timed
    and result.total == entrant.score.total
  claim result.place
    == if result.legs_timed == 0 {
      none
    } else {
      some(1 + entrants.count(it => ranking.is_ahead(it.score, entrant.score)))
    }

  team = db.teams.get((sheet.race_id, entrant.id))?.details else panic("each entrant is a team")
  (handoffs, points) = (entrant.handoffs, sheet.points)
  (score, best) = (entrant.score, entrants[0].score)
  has_time = score.legs_timed > 0
  Standing {
    id: entrant.id,
    bib: team.bib,
    name: team.name,
    wave: db.wave_of(sheet.race_id, entrant.id),
    place: if has_time { ranking.place(entrants, score) } else { none },
    status: status(db, sheet, entrant),
    legs_timed: score.legs_timed,
    total: score.total,
    behind: if has_time and score.legs_timed == best.legs_timed {
      score.total - best.total
    } else {
      none
    },
    deficit: score.deficit,
    is_deficit_growing: handoffs[..max(0, handoffs.size - 1)].any(
      it => it.is_overdue() or it.lacks_send_off
    ),
    road: entrant.position.map(position => RoadStanding {
      place: ranking.road_place(entrants, position),
      point: points[position.point - 1].details.name,
      elapsed: position.at,
    }),
  }
}

fn status(db: State, sheet: Timesheet, entrant: Entrant) -> Status {
  claim (result is :complete) == entrant.score.is_complete

  (score, handoffs, points) = (entrant.score, entrant.handoffs, sheet.points)
  if score.is_complete { return :complete }
  untimed = handoffs.get(score.legs_timed) else return :no_time("the finish")
  if score.legs_timed > 0 and handoffs[score.legs_timed - 1].lacks_send_off {
    return :no_send_off(points[score.legs_timed - 1].details.name)
  }

  name = points[score.legs_timed].details.name
  if untimed.arrival is not none { return :conflict(name) }
  was_missed = handoffs[score.legs_timed..].any(it => it.arrival is not none)
    or sheet.uncounted.any(point => has_arrived(db, sheet.race_id, point, entrant.id))
  if was_missed or sheet.is_final { :no_time(name) } else { :out(score.legs_timed + 1) }
}

fn has_arrived(db: State, race_id: Str, point: CoursePoint, team_id: Str) -> Bool {
  db.time(race_id, Slot { point_id: point.id, subject: :arrival(team_id) }) is not none
}

fn progress_at(db: State, race_id: Str, point: CoursePoint, team_ids: [Text]) -> PointProgress {
  PointProgress {
    point,
    arrived: team_ids.count(id => has_arrived(db, race_id, point, id)),
    send_off: db.mark(race_id, Slot { point_id: point.id, subject: :send_off }),
  }
}
