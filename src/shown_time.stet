// One time as a screen shows it, with what the person who is looking may do about it.
import ./access { Caller }
import ./rows { Mark, Slot }
import ./state { State }
import ./time_spec

// `title` says which time it is, and `correction` is a director's reason for changing it.
pub data ShownTime {
  slot: Slot,
  title: Text,
  mark: Mark?,
  time: Moment?,  // The mark's, if it is one.
  around: Moment?,
  correction: Text?,
  is_confirmed: Bool,
  may_amend: Bool,
  may_correct: Bool,
}

pub fn ShownTime.new(db: State, caller: Caller?, race_id: Str, slot: Slot) -> ShownTime {
  claim if succeeds { time_spec.is_shown(db, race_id, slot, result) }

  timing = db.times.get(slot.key(race_id))
  latest = timing?.latest
  is_open = not access.race(db, race_id).is_final
  ShownTime {
    slot,
    title: title(db, race_id, slot),
    mark: latest?.mark,
    time: latest?.time(),
    around: around(db, race_id, slot),
    correction: timing?.origin()?.reason(),
    // Only an answer lets a time stand empty, so saying that would give a query away.
    is_confirmed: latest?.source == :confirmation and latest?.mark is not none,
    may_amend: is_open and caller is some(who) and access.may_record(db, who, race_id, slot),
    may_correct: is_open and caller?.is_director == true,
  }
}

// Where a form for this time starts. If there's none, it's another from the same point, so that
// someone who fills it in the next morning has the right day.
pub fn around(db: State, race_id: Str, slot: Slot) -> Moment? {
  if db.time(race_id, slot) is some(time) { return time }
  for row in db.times.all().under((race_id, slot.point_id)) {
    if row.value().latest.time() is some(time) { return time }
  }

  none
}

// The latest time on record at this point, or else at the nearest earlier one that has any, or else
// the race's start. This reads a whole point, so only ask for someone who has a form to fill in.
pub fn latest_by(db: State, race_id: Str, point_id: Str) -> Moment {
  points = db.course(race_id)
  position = points.find(point_id) else panic("it's on the course")
  for _, id in reverse points[..position + 1] {
    times = db.times.all().under((race_id, id)).map(row => row.value().latest.time())
    if times.filter_map(it => it).max() is some(time) { return time }
  }

  access.race(db, race_id).details.starts
}

// By the point's id.
pub fn latest_by_each(db: State, race_id: Str) -> Map<Text, Moment> {
  Map.of(db.course(race_id), id => (copy id, latest_by(db, race_id, id)))
}

pub fn title(db: State, race_id: Str, slot: Slot) -> Text {
  place = access.point(db, race_id, slot.point_id).details.name
  match slot.subject {
    :arrival(team_id) => "{access.team(db, race_id, team_id).details.name} at {place}"
    :send_off => "Send-off at {place}"
  }
}
