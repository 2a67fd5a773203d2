// Turns a race's saved times into what the scorer takes.
import ./course { CoursePoint }
import ./rows { Slot }
import ./scoring { Handoff, RaceTime }
import ./state { State }
import ./access

pub data Timesheet { race_id: Text, starts: Moment, points: List<CoursePoint> }

pub fn Timesheet.new(db: State, race_id: Str) -> Timesheet {
  starts = access.race(db, race_id).details.starts
  Timesheet { race_id, starts, points: course.points_of(db, race_id) }
}

// One team's times, at each point in turn.
pub fn Timesheet.handoffs(self, db: State, team_id: Str) -> List<Handoff> {
  @points.map(point => Handoff {
    arrival: @race_time(db, Slot { point_id: point.id, subject: :arrival(team_id) }),
    send_off: @race_time(db, Slot { point_id: point.id, subject: :send_off }),
  })
}

fn Timesheet.race_time(self, db: State, slot: Slot) -> RaceTime? {
  time = try db.time(@race_id, slot)
  time.seconds() - @starts.seconds()
}
