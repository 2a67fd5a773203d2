// Turns a race's saved times into what the scorer takes.
import ./course { CoursePoint }
import ./results_spec
import ./rows { Slot }
import ./scoring { Handoff, RaceTime }
import ./state { State }
import ./access

pub data Timesheet { race_id: Text, starts: Moment, points: List<CoursePoint> }

pub fn Timesheet.new(db: State, race_id: Str) -> Timesheet {
  starts = access.race(db, race_id).details.starts
  Timesheet { race_id, starts, points: course.points_of(db, race_id) }
}

// Whether this has the race's start as it's saved in `db`.
pub spec fn Timesheet.is_from(self, db: State) -> Bool {
  db.races.row(@race_id)?.details.starts == @starts
}

pub spec fn Timesheet.course(self) -> [Text] { @points.map(it => it.id) }

// Whether these are the team's saved arrivals, and the saved send-offs, at each point in turn.
pub spec fn Timesheet.are_times_of(self, db: State, team_id: Str, handoffs: [Handoff]) -> Bool {
  handoffs.size == @points.size and every leg, it in handoffs {
    it.arrival == results_spec.recorded(db, @race_id, @points[leg].id, team_id)
      and it.send_off == results_spec.recorded(db, @race_id, @points[leg].id, rows.send_off_key)
  }
}

// Given those times, the scorer's answers are the brief's.
pub proof fn Timesheet.scorer_agrees(self, db: State, team_id: Str, handoffs: [Handoff]) {
  require @are_times_of(db, team_id, handoffs)
  claim every leg in 0..handoffs.size {
    scoring.leg_start(handoffs, leg)
        == results_spec.leg_start(db, @race_id, @course(), team_id, leg)
      and scoring.leg_time(handoffs, leg)
        == results_spec.leg_time(db, @race_id, @course(), team_id, leg)
      and handoffs[leg].deficit() == results_spec.lateness(db, @race_id, @course()[leg], team_id)
  }
}

// One team's times, at each point in turn.
pub fn Timesheet.handoffs(self, db: State, team_id: Str) -> List<Handoff> {
  proved require @is_from(db)
  claim @are_times_of(db, team_id, result)

  @points.map(point => Handoff {
    arrival: @race_time(db, Slot { point_id: point.id, subject: :arrival(team_id) }),
    send_off: @race_time(db, Slot { point_id: point.id, subject: :send_off }),
  })
}

fn Timesheet.race_time(self, db: State, slot: Slot) -> RaceTime? {
  time = try db.time(@race_id, slot)
  time.seconds() - @starts.seconds()
}
