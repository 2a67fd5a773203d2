// What the claims on saving a time, and on querying one, mean. This reads the rows directly, and
// shares no code with times.stet or queries.stet.
import server/backend { Tx }
import server/private_rows { Private }
import ./rows { Entry, Mark, Message, Slot, Source, TeamQuery, Timing, Topic, send_off_key }
import ./shown_time { ShownTime }
import ./state { State }

pub spec fn timing(db: State, race_id: Str, slot: Slot) -> Timing? {
  db.times.row(slot.key(race_id))
}

pub spec fn on_record(db: State, race_id: Str, slot: Slot) -> Mark? {
  timing(db, race_id, slot)?.latest.mark
}

pub spec fn to_the_second(mark: Mark?) -> Mark? {
  if mark is some(:time(time)) { :time(time.round_down(1s)) } else { mark }
}

// A screen has this slot's time, and the slot that a tap, a correction or a query will send back.
pub spec fn is_shown(db: State, race_id: Str, slot: Slot, shown: ShownTime) -> Bool {
  shown.slot == slot
    and shown.mark == on_record(db, race_id, slot)
    and shown.time == if shown.mark is some(:time(time)) { some(time) } else { none }
    and shown.is_confirmed
      == (shown.mark is not none and timing(db, race_id, slot)?.latest.source == :confirmation)
}

// The slot has this time, in the caller's name, and no other time in any race has changed.
pub spec fn saves_just(
  before: State,
  after: State,
  tx: Tx,
  race_id: Str,
  slot: Slot,
  mark: Mark?,
  source: Source,
) -> Bool {
  timing(after, race_id, slot)?.latest
      == some(Entry { mark: to_the_second(mark), source, author_id: tx.user_id, entered: tx.now })
    and after.times.differs_only_at(before.times, slot.key(race_id))
}

// The slot has just what it had, now in the caller's name, and no other time has changed.
pub spec fn confirms_just(before: State, after: State, tx: Tx, race_id: Str, slot: Slot) -> Bool {
  timing(after, race_id, slot)?.latest == some(Entry {
    mark: on_record(before, race_id, slot),
    source: :confirmation,
    author_id: tx.user_id,
    entered: tx.now,
  }) and after.times.differs_only_at(before.times, slot.key(race_id))
}

// The race has this point and this team. Nobody is sent off from the finish.
pub spec fn is_slot(db: State, race_id: Str, slot: Slot) -> Bool {
  db.points.row((race_id, slot.point_id)) is not none and match slot.subject {
    :arrival(team_id) => team_id != send_off_key and db.teams.row((race_id, team_id)) is not none
    :send_off => db.course(race_id).last() != slot.point_id
  }
}

pub spec fn is_open_slot(db: State, race_id: Str, slot: Slot) -> Bool {
  db.races.row(race_id)?.is_final == false and is_slot(db, race_id, slot)
}

// A time is between the race's start and now, a send-off is after every wave's start, and an
// arrival is a time. Taking one away is always possible.
pub spec fn is_possible(db: State, race_id: Str, slot: Slot, given: Mark?, now: Moment) -> Bool {
  match given {
    none => true
    some(:nobody_sent_off) => slot.subject is :send_off
    some(:time(time)) => db.races.row(race_id) is some(race)
      and race.details.starts < time <= now + 5s
      and (slot.subject is :arrival(_) or db.later_waves(race_id).all(wave => wave.starts < time))
  }
}

// They marshal this point, no director has ruled on it, and a send-off isn't before the cutoff.
// Nor is their word that nobody was sent off.
pub spec fn marshal_may_give(db: State, tx: Tx, race_id: Str, slot: Slot, given: Mark?) -> Bool {
  point = db.points.row((race_id, slot.point_id)) else return false
  point.marshal_ids.has(tx.user_id)
    and (on_record(db, race_id, slot) is none
      or timing(db, race_id, slot)?.latest.source == :marshal)
    and (slot.subject is :arrival(_)
      or given is none
      or (point.details.cutoff is some(cutoff)
        and cutoff <= if to_the_second(given) is some(:time(time)) { time } else { tx.now }))
}

// The slot's log has a line in which this person gave it this time, as a marshal.
pub spec fn is_logged(db: State, user_id: Str, race_id: Str, slot: Slot, given: Moment) -> Bool {
  saved = timing(db, race_id, slot) else return false
  is_given_by(saved.latest, user_id, given)
    or any entry in saved.earlier { is_given_by(entry, user_id, given) }
}

spec fn is_given_by(entry: Entry, user_id: Str, given: Moment) -> Bool {
  entry.mark == to_the_second(:time(given))
    and entry.source is :marshal
    and entry.author_id == user_id
}

// The slot's last entry that isn't a confirmation.
spec fn origin(db: State, race_id: Str, slot: Slot) -> Entry? {
  saved = try timing(db, race_id, slot)
  if saved.latest.source is not :confirmation { return saved.latest }
  saved.earlier.last_where(it => it.source is not :confirmation)
}

// This time is on record, and this marshal put it there.
pub spec fn is_own_tap(db: State, user_id: Str, race_id: Str, slot: Slot, given: Moment) -> Bool {
  on_record(db, race_id, slot) == to_the_second(:time(given))
    and origin(db, race_id, slot) is some(entry)
    and entry.source is :marshal
    and entry.author_id == user_id
}

pub spec fn is_corrected_to(db: State, race_id: Str, slot: Slot, given: Mark?) -> Bool {
  on_record(db, race_id, slot) == to_the_second(given)
    and origin(db, race_id, slot)?.source is some(:correction(_))
}

// The team's captain has one new query, which is this one, and nothing else has changed.
pub spec fn files_just(
  before: State,
  after: State,
  tx: Tx,
  race_id: Str,
  team_id: Str,
  topic: Topic,
  message: Message,
) -> Bool {
  before.teams.row((race_id, team_id))?.details.captain_id == tx.user_id
    and identical(after, State { ..before, queries: after.queries })
    and any id: Text {
      key: (Text, Text, Text) = (race_id, team_id, id)
      before.queries.row(key) is none
        and after.queries.differs_only_at(before.queries, key)
        and after.queries.row(key)?.owner == team_id
        and saved_query(after, key)
          == some(TeamQuery { topic, message, captain_id: tx.user_id, asked: tx.now })
    }
}

pub spec fn saved_query(db: State, key: (Text, Text, Text)) -> TeamQuery? {
  opened(try db.queries.row(key))
}

pub spec fn opened(stored: Private<TeamQuery>) -> TeamQuery? {
  stored.read(private_rows.read_as(stored.owner))
}
