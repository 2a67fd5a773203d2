// What a director checks before the results are final: times that look wrong, and who entered what.
import server/backend { Staff, User }
import ./access
import ./clues
import ./race_log { LoggedEntry }
import ./rows { Slot }
import ./scoring { Handoff }
import ./shown_time { ShownTime }
import ./state { State }
import ./timesheet { Timesheet }

pub type ProblemKind =
  | missed_arrival
  | before_own_start
  | ends_before_start
  | no_send_off
  | put_back

pub data Problem { kind: ProblemKind, time: ShownTime }

export query problems(staff: Staff, db: State, race_id: Text) -> List<Problem> {
  (sheet, caller) = (Timesheet(db, race_id), access.reader(User.of_staff(staff)))
  teams = access.teams(db, race_id).map(((id, _)) => (id, sheet.handoffs(db, id)))
  stood_empty = let_stand_empty(db, caller, race_id)
  var found = List<(ProblemKind, Slot)>()
  for leg, point in sheet.points {
    send_off = Slot { point_id: point.id, subject: :send_off }
    if not point.is_finish and teams.any(((_, handoffs)) => needs_send_off(handoffs[leg])) {
      found.push((:no_send_off, send_off))
    }

    if is_put_back(db, race_id, send_off, stood_empty) { found.push((:put_back, send_off)) }
    for (id, handoffs) in teams {
      slot = Slot { point_id: point.id, subject: :arrival(id) }
      if problem_with(handoffs, leg) is some(kind) { found.push((kind, slot)) }
      if is_put_back(db, race_id, slot, stood_empty) { found.push((:put_back, slot)) }
    }
  }

  clues_at = clues.by_point(db, caller, race_id)
  found.map(((kind, slot)) => Problem {
    kind,
    time: ShownTime(db, caller, race_id, slot, clues_at[slot.point_id]),
  })
}

// One that's excused is listed too, since its teams will be incomplete if the race is reopened.
fn needs_send_off(handoff: Handoff) -> Bool { handoff.lacks_send_off or handoff.is_excused }

fn problem_with(handoffs: [Handoff], leg: Size) -> ProblemKind? {
  arrival = handoffs[leg].arrival else {
    return if handoffs[leg..].any(it => it.arrival is not none) { :missed_arrival } else { none }
  }

  if arrival <= 0 { return :before_own_start }
  has_start = scoring.leg_start(handoffs, leg) is not none
  if has_start and scoring.leg_time(handoffs, leg) is none { :ends_before_start } else { none }
}

// A marshal can only follow a director's entry if that left the slot empty.
fn is_put_back(db: State, race_id: Str, slot: Slot, stood_empty: [Slot]) -> Bool {
  timing = db.times.get(slot.key(race_id)) else return false
  timing.latest.source is :marshal
    and timing.latest.mark is not none
    and (timing.earlier.any(entry => entry.source is not :marshal) or stood_empty.has(slot))
}

// An earlier release made no entry for a time that was let stand, so only its query can tell.
fn let_stand_empty(db: State, caller: access.Caller, race_id: Str) -> List<Slot> {
  db.queries.all()
    .under(race_id)
    .values()
    .filter_map(row => access.read_query(db, caller, race_id, row))
    .filter(asked => asked.answer?.verdict == :stands)
    .filter_map(asked => if asked.topic is :time(it) and it.time_then is none {
      it.slot
    } else {
      none
    })
}

// Every entry that anyone has made in the race, newest first.
export query log(_: Staff, db: State, race_id: Text) -> List<LoggedEntry> {
  race_log.entries(db, race_id)
}
