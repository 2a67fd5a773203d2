// Turns a race's saved times into what the scorer takes.
import ./course { CoursePoint }
import ./results_spec
import ./rows { Slot }
import ./scoring { Handoff, RaceTime }
import ./state { State }
import ./access

pub data Timesheet {
  race_id: Text,
  starts: Moment,
  is_final: Bool,
  excuses_send_offs: Bool,
  points: List<CoursePoint>,
  // The standings after a leg leave out the points beyond it.
  uncounted: List<CoursePoint> = [],
}

pub fn Timesheet.new(db: State, race_id: Str) -> Timesheet {
  race = access.race(db, race_id)
  Timesheet {
    race_id,
    starts: race.details.starts,
    is_final: race.is_final,
    excuses_send_offs: race.excuses_send_offs(),
    points: course.points_of(db, race_id),
  }
}

// Whether this has the race's start and its cutoffs as they're saved in `db`.
pub spec fn Timesheet.is_from(self, db: State) -> Bool {
  db.races.row(@race_id)?.details.starts == @starts
    and @excuses_send_offs == results_spec.keeps_earlier_results(db, @race_id)
    and every it in @points { db.points.row((@race_id, it.id))?.details == it.details }
}

pub spec fn Timesheet.course(self) -> [Text] { @points.map(it => it.id) }

// Whether these are the team's saved arrivals, and the saved send-offs, at each point in turn.
pub spec fn Timesheet.are_times_of(self, db: State, team_id: Str, handoffs: [Handoff]) -> Bool {
  handoffs.size == @points.size and every leg, it in handoffs {
    it.arrival == results_spec.recorded(db, @race_id, @points[leg].id, team_id, team_id)
      and it.send_off
        == results_spec.recorded(db, @race_id, @points[leg].id, rows.send_off_key, team_id)
      and it.lacks_send_off == results_spec.lacks_send_off(db, @race_id, @points[leg].id, team_id)
  }
}

// Given those times, the scorer's answers are the brief's.
pub proof fn Timesheet.scorer_agrees(self, db: State, team_id: Str, handoffs: [Handoff]) {
  require @are_times_of(db, team_id, handoffs)
  claim every leg in 0..handoffs.size {
    scoring.leg_start(handoffs, leg)
        == results_spec.leg_start(db, @race_id, @course(), team_id, leg)
      and scoring.leg_time(handoffs, leg)
        == results_spec.leg_time(db, @race_id, @course(), team_id, leg)
      and handoffs[leg].deficit() == results_spec.lateness(db, @race_id, @course()[leg], team_id)
  }
}

// One team's times, at each point in turn, counted from its own start.
pub fn Timesheet.handoffs(self, db: State, team_id: Str) -> List<Handoff> {
  proved require @is_from(db)
  claim @are_times_of(db, team_id, result)

  starts = db.wave_of(@race_id, team_id).details.starts
  @points.map(point => @handoff(db, point, team_id, starts))
}

fn Timesheet.handoff(self, db: State, point: CoursePoint, team_id: Str, starts: Moment) -> Handoff {
  arrival =
    since(starts, db.time(@race_id, Slot { point_id: point.id, subject: :arrival(team_id) }))
  send_off = db.mark(@race_id, Slot { point_id: point.id, subject: :send_off })
  is_late =
    arrival is some(time) and since(starts, point.details.cutoff) is some(cutoff) and time > cutoff
  is_missing = is_late and send_off is none
  Handoff {
    arrival,
    send_off: if send_off is some(:time(time)) { since(starts, time) } else { none },
    lacks_send_off: is_missing and not @excuses_send_offs,
    is_excused: is_missing and @excuses_send_offs,
  }
}

fn since(starts: Moment, time: Moment?) -> RaceTime? { (try time).seconds() - starts.seconds() }
