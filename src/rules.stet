// What each of the rules in state.stet means. These look only at the saved data, and share no code
// with access.stet, so one slip can't weaken both.
import server/private_rows { Private }
import ../share/first_wave { first_wave_id }
import ./results_spec
import ./rows { Move, Race, TeamMove, TeamQuery, Wave, WaveDetails, WaveMove, send_off_key }
import ./state { State }

// ## Setting up

pub fn setup_is_unchanged(before: State, after: State) -> Bool {
  after.races.all_changes(before.races, (_, _, _) => false)
    and after.points.all_changes(before.points, (_, _, _) => false)
    and after.waves.all_changes(before.waves, (_, _, _) => false)
}

pub fn only_own_runners_change(before: State, after: State, user_id: Str) -> Bool {
  after.teams.all_changes(before.teams, (_, old_team, new_team) => {
    old_team?.details == new_team?.details and old_team?.details.captain_id == user_id
  })
}

// Only a point that's added, removed or moved can change the course.
pub fn timed_courses_are_kept(before: State, after: State) -> Bool {
  after.points.all_changes(before.points, ((race_id, _), old_point, new_point) => {
    old_point?.details.distance == new_point?.details.distance
      or not (before.races.has(race_id) and after.races.has(race_id))
      or before.times.count_under(race_id) == 0
      or before.course(race_id) == after.course(race_id)
  })
}

// Once a race has a time, each change to its start or a cutoff adds one line to the log, and
// nothing else does.
pub fn moves_are_logged(before: State, after: State, user_id: Str, now: Moment) -> Bool {
  after.races.all_changes(before.races, (race_id, old_race, new_race) => {
    was = old_race else return true
    race = new_race else return true
    move = Move {
      was: was.details.starts,
      time: race.details.starts,
      author_id: user_id,
      entered: now,
    }

    is_logged(before, race_id, move, was.start_moves, race.start_moves)
  })
    and after.points.all_changes(before.points, ((race_id, _), old_point, new_point) => {
      was = old_point else return true
      point = new_point else return true
      move = Move {
        was: was.details.cutoff,
        time: point.details.cutoff,
        author_id: user_id,
        entered: now,
      }

      is_logged(before, race_id, move, was.cutoff_moves, point.cutoff_moves)
    })
}

fn is_logged(
  before: State,
  race_id: Str,
  move: Move,
  old_log: List<Move>,
  log: List<Move>,
) -> Bool {
  if move.was == move.time or before.times.count_under(race_id) == 0 { return log == old_log }
  log == old_log + [move]
}

// ## Waves

pub fn waves_differ(before: State, after: State) -> Bool {
  after.waves.all_changes(before.waves, ((race_id, _), _, _) => are_distinct(after, race_id))
    and after.races.all_changes(before.races, (race_id, _, _) => are_distinct(after, race_id))
}

fn are_distinct(db: State, race_id: Str) -> Bool {
  race = db.races.get(race_id) else return true
  first = WaveDetails { name: race.first_wave_name, starts: race.details.starts }
  all = db.later_waves(race_id) + [first]
  Set.of(all.map(it => it.name)).size == all.size
    and Set.of(all.map(it => it.starts)).size == all.size
}

pub fn teams_have_waves(before: State, after: State) -> Bool {
  after.teams.all_changes(before.teams, ((race_id, _), old_team, new_team) => {
    wave_id = new_team?.details.wave_id else return true
    old_team?.details.wave_id == wave_id
      or wave_id == first_wave_id
      or after.waves.has((race_id, wave_id))
  })
    and after.waves.all_changes(before.waves, ((race_id, id), _, wave) => {
      wave is not none
        or after.teams.all().under(race_id).values().all(team => team.details.wave_id != id)
    })
}

// Each of the next three can be broken from either side.
pub fn waves_follow_the_first(before: State, after: State) -> Bool {
  after.waves.all_changes(before.waves, ((race_id, _), _, wave) => {
    starts = wave?.details.starts else return true
    after.races.get(race_id) is some(race) and race.details.starts < starts
  })
    and after.races.all_changes(before.races, (race_id, old_race, new_race) => {
      starts = moved_start(old_race, new_race) else return true
      after.later_waves(race_id).all(wave => starts < wave.starts)
    })
}

pub fn waves_precede_cutoffs(before: State, after: State) -> Bool {
  after.points.all_changes(before.points, ((race_id, _), old_point, new_point) => {
    cutoff = new_point?.details.cutoff else return true
    old_point?.details.cutoff == cutoff
      or (after.races.get(race_id) is some(race)
        and race.details.starts < cutoff
        and after.later_waves(race_id).all(wave => wave.starts < cutoff))
  })
    and after.waves.all_changes(before.waves, ((race_id, _), _, wave) => {
      precedes_cutoffs(after, race_id, wave?.details.starts else return true)
    })
    and after.races.all_changes(before.races, (race_id, old_race, new_race) => {
      precedes_cutoffs(after, race_id, moved_start(old_race, new_race) else return true)
    })
}

// `times_follow_the_start` covers the first wave.
pub fn waves_precede_send_offs(before: State, after: State) -> Bool {
  after.times.all_changes(before.times, ((race_id, _, subject), _, timing) => {
    some(:time(time)) = timing?.latest.mark else return true
    subject != send_off_key or after.later_waves(race_id).all(wave => wave.starts < time)
  })
    and after.waves.all_changes(before.waves, ((race_id, _), _, wave) => {
      precedes_send_offs(after, race_id, wave?.details.starts else return true)
    })
}

pub fn precedes_send_offs(db: State, race_id: Str, starts: Moment) -> Bool {
  db.times.all().under(race_id).to_list().all(((key, timing)) => {
    key.2 != send_off_key or timing.latest.mark is not some(:time(time)) or starts < time
  })
}

fn moved_start(old_race: Race?, new_race: Race?) -> Moment? {
  starts = try new_race?.details.starts
  if starts == try old_race?.details.starts { none } else { starts }
}

pub fn precedes_cutoffs(db: State, race_id: Str, starts: Moment) -> Bool {
  db.points.all()
    .under(race_id)
    .values()
    .all(point => point.details.cutoff is not some(cutoff) or starts < cutoff)
}

// Once a race has a time, each change to a later wave's start adds one line to the log. Nothing
// else changes that, until the race is deleted.
pub fn wave_moves_are_logged(before: State, after: State, user_id: Str, now: Moment) -> Bool {
  after.waves.all_changes(
    before.waves,
    (key, _, _) => is_wave_logged(before, after, key, user_id, now),
  )
    and after.wave_moves.all_changes(
      before.wave_moves,
      (key, _, _) => is_wave_logged(before, after, key, user_id, now),
    )
}

fn is_wave_logged(
  before: State,
  after: State,
  key: (Text, Text),
  user_id: Str,
  now: Moment,
) -> Bool {
  (old_log, log) = (before.wave_moves.get(key), after.wave_moves.get(key))
  if before.waves.get(key)?.details is some(was)
      and after.waves.get(key)?.details is some(wave)
      and was.starts != wave.starts
      and before.times.count_under(key.0) > 0 {
    move = Move { was: was.starts, time: wave.starts, author_id: user_id, entered: now }
    return log == some((old_log else []) + [WaveMove { wave: wave.name, move }])
  }

  log == old_log or (log is none and not after.races.has(key.0))
}

// The same goes for each change to a team's wave.
pub fn team_moves_are_logged(before: State, after: State, user_id: Str, now: Moment) -> Bool {
  after.teams.all_changes(
    before.teams,
    (key, _, _) => is_team_logged(before, after, key, user_id, now),
  )
    and after.team_moves.all_changes(
      before.team_moves,
      (key, _, _) => is_team_logged(before, after, key, user_id, now),
    )
}

pub fn is_team_logged(
  before: State,
  after: State,
  key: (Text, Text),
  user_id: Str,
  now: Moment,
) -> Bool {
  (old_log, log) = (before.team_moves.get(key), after.team_moves.get(key))
  if before.teams.get(key)?.details.wave_id is some(old_id)
      and after.teams.get(key)?.details is some(team)
      and old_id != team.wave_id
      and before.times.count_under(key.0) > 0 {
    was = before.wave(key.0, old_id) else return false
    wave = after.wave(key.0, team.wave_id) else return false
    move = TeamMove { team: team.name, was, wave, author_id: user_id, entered: now }
    return log == some((old_log else []) + [move])
  }

  log == old_log or (log is none and not after.races.has(key.0))
}

// The harm that those three logs guard against: a team's start changes, and no line says so.
pub spec fn no_start_changes_unlogged(
  before: State,
  after: State,
  user_id: Str,
  now: Moment,
) -> Bool {
  every key: (Text, Text) {
    if before.times.count_in(:under(key.0)) > 0
        and results_spec.wave_of(before, key.0, key.1) is some(was)
        and results_spec.wave_of(after, key.0, key.1) is some(wave)
        and was.details.starts != wave.details.starts {
      move = Move {
        was: was.details.starts,
        time: wave.details.starts,
        author_id: user_id,
        entered: now,
      }

      after.races.row(key.0)?.start_moves.last() == some(move)
        or after.wave_moves.row((key.0, wave.id))?.last()?.move == some(move)
        or (after.team_moves.row(key)?.last() is some(line)
          and (line.was, line.wave, line.author_id, line.entered)
            == (was.details, wave.details, user_id, now))
    }
  }
}

// ## Times

pub fn marshals_keep_to_their_points(before: State, after: State, user_id: Str) -> Bool {
  after.times.all_changes(before.times, ((race_id, point_id, _), _, timing) => {
    timing?.latest.source != :marshal
      or (after.points.get((race_id, point_id)) is some(point) and point.marshal_ids.has(user_id))
  })
}

pub fn nothing_is_corrected(before: State, after: State) -> Bool {
  after.times.all_changes(before.times, (_, _, timing) => timing?.latest.source == :marshal)
}

// A director who takes a time away, or lets it stand empty, leaves the marshal free to record it.
pub fn corrections_stand(before: State, after: State) -> Bool {
  after.times.all_changes(before.times, (_, old_timing, new_timing) => {
    previous = old_timing?.latest else return true
    previous.source is :marshal or previous.mark is none or new_timing?.latest.source != :marshal
  })
}

pub fn confirmations_change_nothing(before: State, after: State) -> Bool {
  after.times.all_changes(before.times, (_, old_timing, new_timing) => {
    new_timing?.latest.source != :confirmation or new_timing?.latest.mark == old_timing?.latest.mark
  })
}

pub fn send_offs_wait_for_cutoffs(before: State, after: State, now: Moment) -> Bool {
  after.times.all_changes(before.times, ((race_id, point_id, subject), _, timing) => {
    entry = timing?.latest else return true
    mark = entry.mark else return true
    time = if mark is :time(given) { given } else { now }
    subject != send_off_key
      or entry.source is not :marshal
      or (after.points.get((race_id, point_id))?.details.cutoff is some(cutoff) and cutoff <= time)
  })
}

pub fn arrivals_are_times(before: State, after: State) -> Bool {
  after.times.all_changes(before.times, ((_, _, subject), _, timing) => {
    subject == send_off_key or timing?.latest.mark != :nobody_sent_off
  })
}

pub fn times_have_happened(before: State, after: State, now: Moment) -> Bool {
  after.times.all_changes(before.times, (_, _, timing) => {
    some(:time(time)) = timing?.latest.mark else return true
    time <= now + 5s
  })
}

// This can be broken by saving a time, or by moving the start.
pub fn times_follow_the_start(before: State, after: State) -> Bool {
  after.times.all_changes(before.times, ((race_id, _, _), _, timing) => {
    some(:time(time)) = timing?.latest.mark else return true
    after.races.get(race_id) is some(race) and race.details.starts < time
  })
    and after.races.all_changes(before.races, (race_id, old_race, new_race) => {
      was = old_race?.details.starts else return true
      starts = new_race?.details.starts else return true
      starts <= was
        or after.times.all()
          .under(race_id)
          .values()
          .all(timing => timing.latest.mark is not some(:time(time)) or starts < time)
    })
}

pub fn entries_are_signed(before: State, after: State, user_id: Str, now: Moment) -> Bool {
  after.times.all_changes(before.times, (_, _, timing) => {
    entry = timing?.latest else return true
    entry.author_id == user_id and entry.entered == now
  })
}

pub fn history_is_kept(before: State, after: State) -> Bool {
  after.times.all_changes(before.times, ((race_id, _, _), old_timing, new_timing) => {
    timing = new_timing else return not after.races.has(race_id)
    previous = old_timing else return timing.earlier.is_empty()
    timing.earlier == previous.earlier + [previous.latest]
  })
}

// ## Queries

pub fn queries_are_in_the_right_hands(
  before: State,
  after: State,
  user_id: Str,
  is_director: Bool,
) -> Bool {
  after.queries.all_changes(before.queries, ((race_id, team_id, _), old_row, new_row) => {
    is_captain = before.teams.get((race_id, team_id))?.details.captain_id == user_id
    match (opened(old_row), opened(new_row)) {
      (none, some(raised)) => is_captain and raised.answer is none
      (some(raised), some(answered)) =>
        is_director and TeamQuery { ..answered, answer: raised.answer } == raised
      (_, none) => is_captain or not after.races.has(race_id)
    }
  })
}

// A query's owner decides who may read it, and its key decides who may raise and withdraw it. The
// last case is for the prover, which starts from any rows at all. A server won't start on such a
// row, since it then counts as new.
pub fn queries_are_their_teams_own(before: State, after: State) -> Bool {
  after.queries.all_changes(before.queries, ((_, team_id, _), old_row, new_row) => {
    new_row is none
      or is_teams_own(new_row, team_id)
      or (old_row is not none and not is_teams_own(old_row, team_id))
  })
}

fn is_teams_own(row: Private<TeamQuery>?, team_id: Str) -> Bool {
  asked = opened(row) else return false
  row?.owner == team_id
    and (asked.topic is not :time(it) or it.slot.subject is not :arrival(id) or id == team_id)
}

pub fn queries_are_signed(before: State, after: State, user_id: Str, now: Moment) -> Bool {
  after.queries.all_changes(before.queries, ((race_id, team_id, _), _, row) => {
    asked = opened(row) else return true
    match asked.answer {
      some(answer) => answer.director_id == user_id
      none => asked.captain_id == user_id and asked.asked == now and match asked.topic {
        :time(it) => it.time_then == after.times.get(it.slot.key(race_id))?.latest.mark
        :start(it) => is_in_wave(after, race_id, team_id, it.wave_then)
      }
    }
  })
}

fn is_in_wave(db: State, race_id: Str, team_id: Str, wave: Wave) -> Bool {
  db.teams.get((race_id, team_id))?.details.wave_id == wave.id
    and db.wave(race_id, wave.id) == some(wave.details)
}

pub fn answers_stand(before: State, after: State) -> Bool {
  after.queries.all_changes(before.queries, ((race_id, _, _), old_row, _) => {
    opened(old_row)?.answer is none or not after.races.has(race_id)
  })
}

// With `corrections_stand`, this keeps a marshal from changing a time after the answer has named
// it.
pub fn corrected_answers_are_on_record(before: State, after: State) -> Bool {
  after.queries.all_changes(before.queries, ((race_id, _, _), _, row) => {
    asked = opened(row) else return true
    some(:corrected(time)) = asked.answer?.verdict else return true
    :time(topic) = asked.topic else return false
    timing = after.times.get(topic.slot.key(race_id)) else return false
    timing.latest.mark == time and timing.origin()?.source is some(:correction(_))
  })
}

// The same goes for any answer about a time. One that lets a time stand leaves it as it was.
pub fn answered_times_are_directors(before: State, after: State) -> Bool {
  after.queries.all_changes(before.queries, ((race_id, _, _), _, row) => {
    asked = opened(row) else return true
    answer = asked.answer else return true
    :time(topic) = asked.topic else return true
    key = topic.slot.key(race_id)
    entry = after.times.get(key)?.latest else return false
    entry.source is not :marshal
      and (answer.verdict is not :stands or entry.mark == before.times.get(key)?.latest.mark)
  })
}

pub fn answered_starts_are_on_record(before: State, after: State) -> Bool {
  after.queries.all_changes(before.queries, ((race_id, team_id, _), _, row) => {
    asked = opened(row) else return true
    match (asked.topic, asked.answer?.verdict) {
      (:start(_), some(:moved(wave))) => is_in_wave(after, race_id, team_id, wave)
      (:start(_), some(:stands)) =>
        after.teams.get((race_id, team_id)) == before.teams.get((race_id, team_id))
      (:time(_), some(:moved(_))) => false
      else => true
    }
  })
}

fn opened(row: Private<TeamQuery>?) -> TeamQuery? {
  stored = try row
  stored.read(private_rows.read_as(stored.owner))
}

// ## Final results

// This reads the queries themselves, and not the index of open ones that `make_final` counts.
pub fn final_races_have_no_open_queries(before: State, after: State) -> Bool {
  after.races.all_changes(before.races, (race_id, _, race) => {
    race?.is_final != true
      or after.queries.all().under(race_id).values().all(row => opened(row)?.answer is not none)
  })
}

// Otherwise the sign-off itself would change the results that the director was vouching for.
pub fn sign_offs_need_send_offs(before: State, after: State) -> Bool {
  after.races.all_changes(before.races, (_, _, race) => {
    race?.is_final != true or race?.needs_send_offs == true
  })
}

// All that can happen to a final race is that it's reopened.
pub fn final_races_are_unchanged(before: State, after: State) -> Bool {
  after.races.all_changes(before.races, (_, old_race, new_race) => {
    old_race?.is_final != true or new_race == old_race.map(it => Race { ..it, is_final: false })
  })
    and after.points.all_changes(before.points, (key, _, _) => is_open(before, key.0))
    and after.waves.all_changes(before.waves, (key, _, _) => is_open(before, key.0))
    and after.teams.all_changes(before.teams, (key, _, _) => is_open(before, key.0))
    and after.times.all_changes(before.times, (key, _, _) => is_open(before, key.0))
    and after.queries.all_changes(before.queries, (key, _, _) => is_open(before, key.0))
}

fn is_open(db: State, race_id: Str) -> Bool { db.races.get(race_id)?.is_final != true }

// ## References

pub fn new_rows_belong(before: State, after: State) -> Bool {
  after.points.all_changes(before.points, (key, _, row) => row is none or after.races.has(key.0))
    and after.teams.all_changes(
      before.teams,
      (key, _, row) => row is none or after.races.has(key.0),
    )
    and after.times.all_changes(before.times, ((race_id, point_id, subject), _, row) => {
      row is none
        or (after.points.has((race_id, point_id))
          and (subject == send_off_key or after.teams.has((race_id, subject))))
    })
    and after.queries.all_changes(before.queries, ((race_id, team_id, _), old_row, row) => {
      // An edit keeps a query's key and its topic, so only a new one needs the test.
      raised = opened(row) else return true
      old_row is not none
        or (after.teams.has((race_id, team_id))
          and (raised.topic is not :time(it) or after.points.has((race_id, it.slot.point_id))))
    })
}

pub fn no_rows_are_orphaned(before: State, after: State) -> Bool {
  after.races.all_changes(before.races, (id, _, race) => {
    race is not none
      or after.points.count_under(id) + after.waves.count_under(id) + after.teams.count_under(id)
        == 0
  })
    and after.points.all_changes(before.points, (key, _, point) => {
      point is not none or after.times.count_under(key) == 0
    })
    and after.teams.all_changes(before.teams, ((race_id, id), _, team) => {
      has_times = after.course(race_id).any(point_id => after.times.has((race_id, point_id, id)))
      team is not none or not (has_times or after.queries.count_under((race_id, id)) > 0)
    })
}
