// Looks up the times that a form can begin from. share/form_start.stet says how they're used.
import ../share/form_start { Clues }
import ./access { Caller }
import ./state { State }

// For a point's own screen, which has its marshals' forms and the directors'.
pub fn at_point(db: State, caller: Caller?, race_id: Str, point_id: Str) -> Clues {
  has_forms =
    caller is some(who) and (who.is_director or who.marshals(access.point(db, race_id, point_id)))
  look_up(db, race_id, point_id, has_forms)
}

// By the point's id, for the other screens. Only a director changes a time on those.
pub fn by_point(db: State, caller: Caller?, race_id: Str) -> Map<Text, Clues> {
  has_forms = caller?.is_director == true
  Map.of(db.course(race_id), id => (copy id, look_up(db, race_id, id, has_forms)))
}

// `last_known` reads a whole point, so it's only found for someone who may change a time.
fn look_up(db: State, race_id: Str, point_id: Str, has_forms: Bool) -> Clues {
  Clues {
    same_point: any_time(db, race_id, point_id),
    last_known: if has_forms { last_known(db, race_id, point_id) } else { none },
  }
}

fn any_time(db: State, race_id: Str, point_id: Str) -> Moment? {
  for row in db.times.all().under((race_id, point_id)) {
    if row.value().latest.time() is some(time) { return time }
  }

  none
}

fn last_known(db: State, race_id: Str, point_id: Str) -> Moment {
  points = db.course(race_id)
  position = points.find(point_id) else panic("it's on the course")
  for _, id in reverse points[..position + 1] {
    times = db.times.all().under((race_id, id)).map(row => row.read(it => it.latest.time()))
    if times.filter_map(it => it).max() is some(time) { return time }
  }

  access.race(db, race_id).details.starts
}
