// A race's points, and who marshals each. They're in order of distance, and the last is the finish.
import calls { Edit, Seen }
import server/backend { Staff, Tx }
import ./access
import ./race_log
import ./results_spec
import ./rows { Point }
import ./state { State }
import ./waves

pub type PointDetails = rows.PointDetails

// `leg` is the number of the leg that ends here, counting from 1.
pub data CoursePoint { key id: Text, leg: Size, is_finish: Bool, details: PointDetails }

pub fn points_of(db: State, race_id: Str) -> List<CoursePoint> {
  claim succeeds and results_spec.is_course(db, race_id, result.map(it => it.id))
  claim succeeds and result.map(it => it.id) == db.course(race_id)
  claim succeeds and every index, it in result {
    it.leg == index + 1
      and it.is_finish == (index + 1 == result.size)
      and db.points.row((race_id, it.id))?.details == it.details
  }

  ids = db.course(race_id)
  var points = List<CoursePoint>()
  for index, id in ids {
    details = access.point(db, race_id, id).details
    points.push(CoursePoint { id, leg: index + 1, is_finish: index + 1 == ids.size, details })
  }

  points
}

pub data StaffedPoint { point: CoursePoint, marshal_ids: List<Text> }

export query with_marshals(_: Staff, db: State, race_id: Text) -> List<StaffedPoint> {
  _ = access.race(db, race_id)
  points_of(db, race_id).map(point => {
    StaffedPoint { point, marshal_ids: access.point(db, race_id, point.id).marshal_ids }
  })
}

export mutation add_point(
  _: Staff,
  edit db: State,
  edit tx: Tx,
  race_id: Text,
  details: PointDetails,
) -> Text {
  id = tx.new_id()
  if db.points.has((race_id, id)) { panic("a new id isn't in use") }
  save_point(edit db, race_id, id, Point { details })
  id
}

export mutation edit_point(
  _: Staff,
  edit db: State,
  edit tx: Tx,
  race_id: Text,
  point_id: Text,
  change: Edit<PointDetails>,
) -> PointDetails {
  var saved = access.point(db, race_id, point_id)
  details = change.over(saved.details)
  race_log.note_cutoff(db, tx, race_id, edit saved, details.cutoff)
  save_point(edit db, race_id, point_id, Point { ..saved, details })
  details
}

fn save_point(edit db: State, race_id: Str, id: Str, point: Point) {
  race = access.open_race(db, race_id)
  if point.details.cutoff is some(cutoff) {
    if cutoff <= race.details.starts {
      fail calls.invalid("The cutoff has to be after the race's start.", field: "cutoff")
    }

    if waves.not_started_by(db, race_id, cutoff) is some(wave) {
      fail calls.invalid("The cutoff has to be after the start of {wave.name}.", field: "cutoff")
    }
  }

  for other in points_of(db, race_id) {
    if other.id != id and other.details.distance == point.details.distance {
      fail calls.invalid("{other.details.name} is already at that distance.", field: "distance")
    }
  }

  order = db.course(race_id)
  db.points.put((race_id, id), point)
  if db.course(race_id) != order { check_is_untimed(db, race_id) }
}

fn check_is_untimed(db: State, race_id: Str) {
  if db.has_times(race_id) {
    fail calls.invalid("This race has times, so its points can't be added, removed or reordered.")
  }
}

export mutation remove_point(_: Staff, edit db: State, race_id: Text, seen: Seen<CoursePoint>) {
  _ = access.open_race(db, race_id)
  point = points_of(db, race_id).first_where(it => it.id == seen.value.id) else return
  seen.check_unchanged(point)
  check_is_untimed(db, race_id)
  db.points.remove((race_id, point.id))
}

// This adds or removes one person, so two directors who staff a point at once both succeed.
export mutation set_marshal(
  _: Staff,
  edit db: State,
  race_id: Text,
  point_id: Text,
  user_id: Text,
  is_marshal: Bool,
) {
  _ = access.open_race(db, race_id)
  var point = access.point(db, race_id, point_id)
  point.marshal_ids.retain(id => id != user_id)
  if is_marshal {
    access.check_is_member(db, user_id)
    point.marshal_ids.push(user_id)
  }

  db.points.put((race_id, point_id), point)
}
