// One team's race, leg by leg.
import fields
import server/backend { User }
import ../share/form_start { Clues }
import ./access { Caller }
import ./clues
import ./course { CoursePoint }
import ./history { HistoryLine }
import ./history_spec
import ./results_spec
import ./rows { Lineup, Slot }
import ./scoring { Handoff }
import ./shown_time { ShownTime }
import ./standings { Standing }
import ./state { State }
import ./teams
import ./time_spec
import ./timesheet { Timesheet }

// `presumed_send_off` is for a runner whose teammate has no time yet.
pub type Start = race_start | teammate | send_off | presumed_send_off | no_send_off | not_known

// Times are in seconds, and `began` and `ended` count from the team's start. `deficit` is how long
// this runner was still out after the next was sent off.
pub data Split {
  key leg: Size,
  runner: Text,
  to: Text,
  start: Start,
  began: Int?,
  ended: Int?,
  time: Int?,
  deficit: Int,
  arrival: ShownTime,
  // The send-off at the point where this leg began, if that point can have one.
  send_off: ShownTime?,
  arrival_history: List<HistoryLine>,
  // A send-off that was taken away has a history, even where there's no `send_off` to show.
  send_off_history: List<HistoryLine>,
}

pub Split is fields.Fields

pub data TeamSplits {
  standing: Standing,
  splits: List<Split>,
  lineup: Lineup,
  may_line_up: Bool,
  may_query: Bool,
}

export query get(user: User?, db: State, race_id: Text, team_id: Text) -> TeamSplits by anyone {
  claim if succeeds {
    results_spec.are_splits(db, race_id, db.course(race_id), team_id, result.splits)
      and result.standing.id == team_id
      and any lines: List<Standing> {
        results_spec.are_standings(db, race_id, db.course(race_id), lines)
          and lines.has(result.standing)
      }
  }

  claim if succeeds {
    every leg, it in result.splits {
      slot = Slot { point_id: db.course(race_id)[leg], subject: :arrival(team_id) }
      time_spec.is_shown(db, race_id, slot, it.arrival)
    }
  }

  // Each leg has the history of the arrival that ended it, and of the send-off where it began.
  claim if succeeds {
    points = db.course(race_id)
    every leg, it in result.splits {
      history_spec.is_history(
        db,
        race_id,
        Slot { point_id: points[leg], subject: :arrival(team_id) },
        it.arrival_history,
      )
        and if leg == 0 {
          it.send_off_history.is_empty()
        } else {
          history_spec.is_history(
            db,
            race_id,
            Slot { point_id: points[leg - 1], subject: :send_off },
            it.send_off_history,
          )
        }
    }
  }

  (sheet, caller) = (Timesheet(db, race_id), user.map(access.reader))
  team = access.team(db, race_id, team_id)
  (handoffs, lineup) = (sheet.handoffs(db, team_id), teams.lineup_of(db, race_id, team))
  lines = standings.rank_teams(db, sheet)
  standing = lines.first_where(it => it.id == team_id) else panic("every team is ranked")
  prove results_spec.are_standings(db, race_id, db.course(race_id), lines) and lines.has(standing)

  proof sheet.scorer_agrees(db, team_id, handoffs)
  clues_at = clues.by_point(db, caller, race_id)
  var splits = List<Split>()
  for leg, point in sheet.points {
    arrival = Slot { point_id: point.id, subject: :arrival(team_id) }
    splits.push(Split {
      leg: point.leg,
      runner: lineup.runners[leg],
      to: point.details.name,
      start: if leg == 0 { :race_start } else { start_after(handoffs[leg - 1]) },
      began: scoring.leg_start(handoffs, leg),
      ended: handoffs[leg].arrival,
      time: scoring.leg_time(handoffs, leg),
      deficit: if point.is_finish { 0 } else { handoffs[leg].deficit() },
      arrival: ShownTime(db, caller, race_id, arrival, clues_at[point.id]),
      send_off: if leg == 0 {
        none
      } else {
        send_off_at(db, caller, race_id, sheet.points[leg - 1], clues_at)
      },
      arrival_history: history.of(db, race_id, arrival),
      send_off_history: if leg == 0 {
        []
      } else {
        history.of(db, race_id, Slot { point_id: sheet.points[leg - 1].id, subject: :send_off })
      },
    })
  }

  is_open = not access.race(db, race_id).is_final
  TeamSplits {
    standing,
    splits,
    lineup,
    may_line_up: is_open and caller is some(who) and who.may_line_up(team),
    may_query: is_open and caller is some(who) and who.captains(team),
  }
}

fn start_after(handoff: Handoff) -> Start {
  if handoff.lacks_send_off { return :no_send_off }
  if handoff.is_overdue() { return :presumed_send_off }
  if handoff.arrival is none { return :not_known }
  if handoff.deficit() > 0 { :send_off } else { :teammate }
}

fn send_off_at(
  db: State,
  caller: Caller?,
  race_id: Str,
  point: CoursePoint,
  clues_at: Map<Text, Clues>,
) -> ShownTime? {
  slot = Slot { point_id: point.id, subject: :send_off }
  shown = ShownTime(db, caller, race_id, slot, clues_at[point.id])
  if point.details.cutoff is none and shown.mark is none { none } else { shown }
}
