// What's happening at one point. Its marshals work from this, and anyone may watch.
import calls
import fields
import server/backend { User }
import ./access
import ./clues
import ./course { CoursePoint }
import ./results_spec
import ./rows { Slot }
import ./shown_time { ShownTime }
import ./state { State }
import ./teams
import ./time_spec
import ./timesheet { Timesheet }

// `runner` is the one who comes in here, and `deficit` is how many seconds after the send-off.
// `starts` is the team's own start. A desk that a phone kept before there were waves has none.
pub data DeskTeam {
  key id: Text,
  bib: Int,
  name: Text,
  runner: Text,
  arrival: ShownTime,
  deficit: Int,
  starts: Moment? = none,
}

pub DeskTeam is fields.Fields

// The teams are in order of bib.
pub data Desk { point: CoursePoint, send_off: ShownTime, teams: List<DeskTeam>, may_record: Bool }

export query get(user: User?, db: State, race_id: Text, point_id: Text) -> Desk by anyone {
  // Each team has one button, and a tap on it is for that team at this point.
  claim if succeeds {
    results_spec.is_field(db, race_id, result.teams.map(it => it.id))
      and time_spec.is_shown(db, race_id, Slot { point_id, subject: :send_off }, result.send_off)
      and every it in result.teams {
        db.teams.row((race_id, it.id)) is some(team)
          and (it.bib, it.name) == (team.details.bib, team.details.name)
          and it.starts == results_spec.wave_of(db, race_id, it.id)?.details.starts
          and time_spec.is_shown(
            db,
            race_id,
            Slot { point_id, subject: :arrival(it.id) },
            it.arrival,
          )
      }
  }

  (sheet, caller) = (Timesheet(db, race_id), user.map(access.reader))
  saved_point = access.point(db, race_id, point_id)
  point = sheet.points.first_where(it => it.id == point_id) else panic("it's on the course")
  (leg, clues_here) = (point.leg - 1, clues.at_point(db, caller, race_id, point_id))

  var lines = List<DeskTeam>()
  for (id, team) in access.teams(db, race_id) {
    lines.push(DeskTeam {
      id,
      bib: team.details.bib,
      name: team.details.name,
      runner: team.lineup.runners.get(leg) else "",
      arrival: ShownTime(db, caller, race_id, Slot { point_id, subject: :arrival(id) }, clues_here),
      deficit: sheet.handoffs(db, id)[leg].deficit(),
      starts: db.wave_of(race_id, id).details.starts,
    })
  }

  is_marshal = caller is some(who) and who.marshals(saved_point)
  Desk {
    point,
    send_off: ShownTime(db, caller, race_id, Slot { point_id, subject: :send_off }, clues_here),
    teams: lines,
    may_record: not access.race(db, race_id).is_final and is_marshal,
  }
}
