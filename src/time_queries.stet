// A query about a time: when a captain may raise one, and what an answer does to that time.
import calls
import server/backend { Tx }
import ./access
import ./rows { Mark, Reason, Slot, TimeTopic, Verdict }
import ./state { State }
import ./time_spec
import ./times

// The verdicts that a time can be given.
pub type TimeVerdict = corrected(time: Mark?) | stands

// Refuses a query that can't be raised, and otherwise notes what's on record.
pub fn new_topic(
  db: State,
  tx: Tx,
  race_id: Str,
  team_id: Str,
  slot: Slot,
  suggested: Mark?,
) -> TimeTopic {
  access.check_may_query(db, access.writer(tx), race_id, team_id, slot)
  _ = access.open_race(db, race_id)
  times.check_slot(db, race_id, slot)
  times.check_race_has_times(db, race_id)
  if suggested is some(mark) { times.check_is_possible(db, race_id, slot, mark, tx.now) }

  if db.queries.count_by(it => it.open_about, (team_id, slot.point_id, slot.key(race_id).2)) > 0 {
    fail calls.invalid("Your team already has an open query about that time.")
  }

  TimeTopic { slot, time_then: db.mark(race_id, slot), suggested }
}

// Does to the time what the verdict says, and returns that as it's saved.
pub fn carry_out(
  edit db: State,
  tx: Tx,
  race_id: Str,
  asked: TimeTopic,
  verdict: TimeVerdict,
) -> Verdict {
  claim identical(db, State { ..old db, times: db.times })
  claim if succeeds {
    db.times.differs_only_at((old db).times, asked.slot.key(race_id)) and match verdict {
      :corrected(time) => result == :corrected(time_spec.to_the_second(time))
        and time_spec.is_corrected_to(db, race_id, asked.slot, time)
      :stands => result is :stands and time_spec.confirms_just(old db, db, tx, race_id, asked.slot)
    }
  }

  if verdict is :corrected(given) {
    return :corrected(uphold(edit db, tx, race_id, asked, given))
  }

  times.let_stand(edit db, tx, race_id, asked.slot)
  :stands
}

// This doesn't quote the reply, which is for the captain.
const public_reason: Reason = "After a captain's query"

// Puts a time on record in a director's name, and returns it as it's saved. Someone may have mended
// it to that since it was queried.
fn uphold(edit db: State, tx: Tx, race_id: Str, asked: TimeTopic, given: Mark?) -> Mark? {
  claim if succeeds {
    time_spec.timing(db, race_id, asked.slot) is some(saved)
      and saved.latest.mark == result
      and saved.origin()?.source is some(:correction(_))
  }

  time = given?.to_the_second()
  is_mended = time == db.mark(race_id, asked.slot) and time != asked.time_then
  if not is_mended {
    times.enter(edit db, tx, race_id, asked.slot, time, :correction(public_reason))
    return time
  }

  // A marshal's mend is adopted, or they could still change it after the answer. A director's is
  // left alone, since another entry would replace its reason and undo any confirmation.
  is_directors = db.times.get(asked.slot.key(race_id))?.origin()?.reason() is not none
  if not is_directors { times.adopt(edit db, tx, race_id, asked.slot, public_reason) }
  time
}
