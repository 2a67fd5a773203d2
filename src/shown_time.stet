// One time as a screen shows it, with what the person who is looking may do about it.
import ../share/form_start { Clues }
import ./access { Caller }
import ./rows { Mark, Slot }
import ./state { State }
import ./time_spec

// `title` says which time it is, and `correction` is a director's reason for changing it.
pub data ShownTime {
  slot: Slot,
  title: Text,
  mark: Mark?,
  time: Moment?,            // The mark's, if it is one.
  clues: Clues = Clues {},  // A desk that an earlier release kept on a phone has none.
  correction: Text?,
  is_confirmed: Bool,
  may_amend: Bool,
  may_correct: Bool,
}

// `clues` are those of the slot's point.
pub fn ShownTime.new(
  db: State,
  caller: Caller?,
  race_id: Str,
  slot: Slot,
  clues: Clues,
) -> ShownTime {
  claim if succeeds { time_spec.is_shown(db, race_id, slot, result) }

  timing = db.times.get(slot.key(race_id))
  latest = timing?.latest
  is_open = not access.race(db, race_id).is_final
  ShownTime {
    slot,
    title: title(db, race_id, slot),
    mark: latest?.mark,
    time: latest?.time(),
    clues: clues.about(latest?.time()),
    correction: timing?.origin()?.reason(),
    // Only an answer lets a time stand empty, so saying that would give a query away.
    is_confirmed: latest?.source == :confirmation and latest?.mark is not none,
    may_amend: is_open and caller is some(who) and access.may_record(db, who, race_id, slot),
    may_correct: is_open and caller?.is_director == true,
  }
}

pub fn title(db: State, race_id: Str, slot: Slot) -> Text {
  place = access.point(db, race_id, slot.point_id).details.name
  match slot.subject {
    :arrival(team_id) => "{access.team(db, race_id, team_id).details.name} at {place}"
    :send_off => "Send-off at {place}"
  }
}
