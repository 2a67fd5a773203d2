// Recording arrivals and send-offs, and correcting and confirming them.
import calls { Seen }
import server/backend { Now, Staff, Tx }
import ./access
import ./rows { Entry, Source, Timing, send_off_key }
import ./state { State }
import ./shown_time
import ./time_spec
import ./waves

pub type Slot = rows.Slot
pub type Mark = rows.Mark
pub type Reason = rows.Reason

// How far ahead of the server a marshal's clock may be. The rules have their own copy, to judge it
// by.
const clock_slack = 5s

// A marshal's phone sets its clock by this, so that every point keeps the same time.
export query server_time(now: Now) -> Moment by anyone { now }

// A marshal's tap. It brings its own time, so a slow connection costs the runner nothing. Sending
// the same tap again does no harm.
export mutation record(edit db: State, edit tx: Tx, race_id: Text, slot: Slot, time: Moment) {
  // A phone forgets a tap once it's accepted, so it has to be in the log by then.
  claim if succeeds {
    time_spec.is_logged(db, (old tx).user_id, race_id, slot, time)
  }

  spec is_repeat = time_spec.is_logged(old db, (old tx).user_id, race_id, slot, time)
  claim if succeeds and not is_repeat {
    time_spec.on_record(old db, race_id, slot) is none
      and time_spec.saves_just(old db, db, old tx, race_id, slot, :time(time), :marshal)
  } else {
    identical(db.times, (old db).times)
  }

  claim if succeeds { time_spec.is_slot(old db, race_id, slot) }

  // A first tap that's within the rules is never refused.
  claim if time_spec.on_record(old db, race_id, slot) is none
      and time_spec.is_open_slot(old db, race_id, slot)
      and time_spec.is_possible(
        old db,
        race_id,
        slot,
        time_spec.to_the_second(:time(time)),
        (old tx).now,
      )
      and time_spec.marshal_may_give(old db, old tx, race_id, slot, :time(time)) {
    succeeds
  }

  check_slot(db, race_id, slot)
  (caller, second) = (access.writer(tx), time.round_down(1s))
  was_given = access.has_given(db, caller, race_id, slot, second)

  // A tap whose reply was lost mustn't be called unsaved while it's on record, even if a director
  // has since confirmed it or stood its marshal down.
  is_on_record = was_given and db.time(race_id, slot) == second
  if not is_on_record { access.check_may_record(db, caller, race_id, slot) }

  // A repeat saves nothing, or it could bring back a time that was mended or taken away.
  if was_given { return }
  if db.mark(race_id, slot) is some(mark) {
    what = if mark is :time(_) {
      "already has a time"
    } else {
      `is on record as "Nobody was sent off"`
    }

    fail calls.invalid("{shown_time.title(db, race_id, slot)} {what}, which stands.")
      .with_code("already_recorded")
  }

  enter(edit db, tx, race_id, slot, :time(time), :marshal)
}

// A marshal has discarded a tap, and their phone can't tell whether it was saved. If that tap is
// what's on record, it's taken away. A colleague's time stays, even if it's the same.
export mutation take_back(edit db: State, edit tx: Tx, race_id: Text, slot: Slot, time: Moment) {
  spec is_theirs = time_spec.is_own_tap(old db, (old tx).user_id, race_id, slot, time)
  claim if succeeds and is_theirs {
    time_spec.saves_just(old db, db, old tx, race_id, slot, none, :marshal)
  } else {
    identical(db.times, (old db).times)
  }

  claim succeeds
    == (not is_theirs
      or (time_spec.is_open_slot(old db, race_id, slot)
        and time_spec.marshal_may_give(old db, old tx, race_id, slot, none)))

  caller = access.writer(tx)
  if not access.is_own_time(db, caller, race_id, slot, time.round_down(1s)) { return }
  access.check_may_record(db, caller, race_id, slot)
  enter(edit db, tx, race_id, slot, none, :marshal)
}

// A marshal types a time in or says that nobody was sent off, changes that, or takes it away.
export mutation amend(
  edit db: State,
  edit tx: Tx,
  race_id: Text,
  slot: Slot,
  seen: Seen<Mark?>,
  mark: Mark?,
) {
  claim if succeeds {
    time_spec.saves_just(old db, db, old tx, race_id, slot, mark, :marshal)
  }

  claim succeeds
    == (time_spec.is_open_slot(old db, race_id, slot)
      and time_spec.is_possible(old db, race_id, slot, time_spec.to_the_second(mark), (old tx).now)
      and time_spec.marshal_may_give(old db, old tx, race_id, slot, mark)
      and seen.value == time_spec.on_record(old db, race_id, slot)
      and seen.value != time_spec.to_the_second(mark))

  access.check_may_record(db, access.writer(tx), race_id, slot)
  seen.check_unchanged(db.mark(race_id, slot))
  enter(edit db, tx, race_id, slot, mark, :marshal)
}

export mutation correct(
  _: Staff,
  edit db: State,
  edit tx: Tx,
  race_id: Text,
  slot: Slot,
  seen: Seen<Mark?>,
  mark: Mark?,
  reason: Reason,
) {
  claim if succeeds {
    time_spec.saves_just(old db, db, old tx, race_id, slot, mark, :correction(reason))
  }

  claim succeeds
    == (time_spec.is_open_slot(old db, race_id, slot)
      and time_spec.is_possible(old db, race_id, slot, time_spec.to_the_second(mark), (old tx).now)
      and seen.value == time_spec.on_record(old db, race_id, slot)
      and seen.value != time_spec.to_the_second(mark))

  seen.check_unchanged(db.mark(race_id, slot))
  enter(edit db, tx, race_id, slot, mark, :correction(reason))
}

// This leaves just what letting a time stand does, so nobody can tell whether a query led to it.
export mutation confirm(
  _: Staff,
  edit db: State,
  edit tx: Tx,
  race_id: Text,
  slot: Slot,
  seen: Seen<Mark?>,
) {
  claim if succeeds { time_spec.confirms_just(old db, db, old tx, race_id, slot) }
  claim succeeds
    == (time_spec.is_open_slot(old db, race_id, slot)
      and seen.value == time_spec.on_record(old db, race_id, slot)
      and seen.value is not none
      and time_spec.is_possible(old db, race_id, slot, seen.value, (old tx).now))

  seen.check_unchanged(db.mark(race_id, slot))
  if seen.value is none { fail calls.invalid("There's no time to confirm.") }
  let_stand(edit db, tx, race_id, slot)
}

// Every new time is saved here. It isn't compared with other points', since the wrong one may be
// theirs. A leg that can't be right is left untimed instead, for a director to look at.
pub fn enter(edit db: State, tx: Tx, race_id: Str, slot: Slot, given: Mark?, source: Source) {
  _ = access.open_race(db, race_id)
  check_slot(db, race_id, slot)
  key = slot.key(race_id)
  mark = given?.to_the_second()
  if mark == db.mark(race_id, slot) {
    fail calls.invalid("That wouldn't change anything.", field: "time")
  }

  if mark is some(it) {
    check_is_possible(db, race_id, slot, it, tx.now)
    if key.2 == send_off_key and source is :marshal {
      check_cutoff(it, access.point(db, race_id, slot.point_id).details.cutoff, tx.now)
    }
  }

  append(edit db, tx, key, mark, source)
}

// Enters what's on record again, in a director's name, even if that's nothing.
pub fn let_stand(edit db: State, tx: Tx, race_id: Str, slot: Slot) {
  claim if succeeds { time_spec.confirms_just(old db, db, tx, race_id, slot) }
  claim identical(db, State { ..old db, times: db.times })

  enter_again(edit db, tx, race_id, slot, :confirmation)
}

// The same, but as the director's own correction.
pub fn adopt(edit db: State, tx: Tx, race_id: Str, slot: Slot, reason: Reason) {
  enter_again(edit db, tx, race_id, slot, :correction(reason))
}

fn enter_again(edit db: State, tx: Tx, race_id: Str, slot: Slot, source: Source) {
  _ = access.open_race(db, race_id)
  check_slot(db, race_id, slot)
  mark = db.mark(race_id, slot)
  if mark is some(it) { check_is_possible(db, race_id, slot, it, tx.now) }
  append(edit db, tx, slot.key(race_id), mark, source)
}

fn append(edit db: State, tx: Tx, key: (Text, Text, Text), mark: Mark?, source: Source) {
  latest = Entry { mark, source, author_id: tx.user_id, entered: tx.now }
  earlier: List<Entry> = match db.times.get(key) {
    some(timing) => timing.earlier + [timing.latest]
    none => []
  }

  db.times.put(key, Timing { latest, earlier })
}

pub fn check_race_has_times(db: State, race_id: Str) {
  if not db.has_times(race_id) { fail calls.invalid("No times have been recorded yet.") }
}

pub fn check_slot(db: State, race_id: Str, slot: Slot) {
  _ = access.point(db, race_id, slot.point_id)
  match slot.subject {
    :arrival(team_id) => {
      _ = access.team(db, race_id, team_id)
      if team_id == send_off_key { panic("a team's id would share the send-off's row") }
    }
    :send_off => if db.course(race_id).last() == slot.point_id {
      fail calls.invalid("Nobody is sent off from the finish.")
    }
  }
}

// An arrival may be before its own team's start, since teams sometimes leave with the wrong wave.
pub fn check_is_possible(db: State, race_id: Str, slot: Slot, mark: Mark, now: Moment) {
  :time(time) = mark else {
    if slot.subject is :arrival(_) { fail calls.invalid("That's an arrival, and not a send-off.") }
    return
  }

  if time <= access.race(db, race_id).details.starts {
    fail calls.invalid("That's before the race's start.", field: "time")
  }

  if slot.subject is :send_off and waves.not_started_by(db, race_id, time) is some(wave) {
    fail calls.invalid("A send-off has to be after the start of {wave.name}.", field: "time")
  }

  if time > now + clock_slack {
    fail calls.invalid("That time hasn't come yet.", field: "time")
  }
}

fn check_cutoff(mark: Mark, cutoff: Moment?, now: Moment) {
  earliest = cutoff else fail calls.invalid("This point has no cutoff, so runners have to wait.")
  match mark {
    :time(time) => if time < earliest {
      fail calls.invalid("Runners can't be sent off before the cutoff.", field: "time")
    }
    :nobody_sent_off => if now < earliest { fail calls.invalid("The cutoff hasn't come yet.") }
  }
}
