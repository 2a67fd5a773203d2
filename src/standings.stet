// The true order of a race, beside the order on the road.
import fields
import ./access
import ./course { CoursePoint }
import ./ranking { Entrant }
import ./rows { Slot }
import ./scoring { Handoff }
import ./state { State }
import ./timesheet { Timesheet }

// An incomplete team's case names the point at the end of its first untimed leg.
pub type Status = complete | no_time(point: Text) | conflict(point: Text)

// Lengths of time are in seconds. `place` is none until the team has a timed leg.
pub data Standing {
  key id: Text,
  bib: Int,
  name: Text,
  place: Int?,
  status: Status,
  legs_timed: Size,
  total: Int,
  // This is none unless the team has times for just the same legs as the leader.
  behind: Int?,
  deficit: Int,
  is_deficit_growing: Bool,
  road: RoadStanding?,
}

pub Standing is fields.Fields

pub data RoadStanding { place: Int, point: Text, elapsed: Int }

pub data PointProgress { point: CoursePoint, arrived: Size, send_off: Moment? }

// `legs` is how many legs were counted.
pub data Standings { legs: Size, teams: List<Standing>, progress: List<PointProgress> }

// With `through`, it's the standings as if the race had ended after that many legs.
export query get(db: State, race_id: Text, through: Int?) -> Standings by anyone {
  var sheet = Timesheet(db, race_id)
  team_ids = access.teams(db, race_id).map(((id, _)) => id)
  progress = sheet.points.map(point => progress_at(db, race_id, point, team_ids))
  if through is some(legs) { sheet.points.truncate(max(1, legs)) }
  Standings { legs: sheet.points.size, teams: rank_teams(db, sheet), progress }
}

pub fn rank_teams(db: State, sheet: Timesheet) -> List<Standing> {
  teams = Map.of(access.teams(db, sheet.race_id), entry => entry)
  handoffs = Map.of(teams.keys(), id => (id, sheet.handoffs(db, id)))
  entrants = ranking.in_true_order(handoffs.map((id, times) => Entrant(id, times)))
  entrants.map(entrant => {
    team = teams.get(entrant.id) else panic("each entrant is a team")
    times = handoffs.get(entrant.id) else panic("each team has handoffs")
    standing(entrant, entrants, team.details, times, sheet.points)
  })
}

fn standing(
  entrant: Entrant,
  entrants: [Entrant],
  team: rows.TeamDetails,
  handoffs: [Handoff],
  points: [CoursePoint],
) -> Standing {
  (score, best) = (entrant.score, entrants[0].score)
  has_time = score.legs_timed > 0
  Standing {
    id: entrant.id,
    bib: team.bib,
    name: team.name,
    place: if has_time { ranking.place(entrants, score) } else { none },
    status: status(score, handoffs, points),
    legs_timed: score.legs_timed,
    total: score.total,
    behind: if has_time and score.legs_timed == best.legs_timed {
      score.total - best.total
    } else {
      none
    },
    deficit: score.deficit,
    is_deficit_growing: handoffs[..max(0, handoffs.size - 1)].any(it => it.is_overdue()),
    road: entrant.position.map(position => RoadStanding {
      place: ranking.road_place(entrants, position),
      point: points[position.point - 1].details.name,
      elapsed: position.at,
    }),
  }
}

fn status(score: scoring.Score, handoffs: [Handoff], points: [CoursePoint]) -> Status {
  if score.is_complete { return :complete }
  untimed = handoffs.get(score.legs_timed) else return :no_time("the finish")
  name = points[score.legs_timed].details.name
  if untimed.arrival is none { :no_time(name) } else { :conflict(name) }
}

fn progress_at(db: State, race_id: Str, point: CoursePoint, team_ids: [Text]) -> PointProgress {
  PointProgress {
    point,
    arrived: team_ids.count(id => {
      db.time(race_id, Slot { point_id: point.id, subject: :arrival(id) }) is not none
    }),
    send_off: db.time(race_id, Slot { point_id: point.id, subject: :send_off }),
  }
}
