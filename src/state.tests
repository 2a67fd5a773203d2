// These tests break each rule in `State.rules` on purpose. The mutations never do, so nothing else
// would notice if a rule were weakened or removed.
import ./rows { Entry, Move, StartTopic, TimeTopic, PointDetails, Source, RaceDetails, TeamDetails }

const start = Moment.epoch()

const otters = TeamDetails { bib: 1, name: "Otters", captain_id: "cat" }

fn staffed_point(name: rows.Name, distance: rows.Distance, marshal_id: Text) -> Point {
  Point { details: PointDetails { name, distance, cutoff: start + 1h }, marshal_ids: [marshal_id] }
}

fn one_race() -> State {
  var db = State {}
  db.races.insert("race", Race { details: RaceDetails { name: "Relay", starts: start } })
  db.points.insert(("race", "mill"), staffed_point("Mill", 10, "mo"))
  db.points.insert(("race", "ford"), staffed_point("Ford", 20, "fay"))
  db.teams.insert(("race", "otters"), Team { details: otters })
  db
}

fn remove_race(edit db: State) {
  db.races.clear()
  db.points.clear()
  db.teams.clear()
}

// Returns whether the rules let `user_id` make this edit, three hours into the race. Dee directs.
fn is_allowed(user_id: Str, make_edit: fn(edit State), before: State = one_race()) -> Bool {
  role = if user_id == "dee" { Role.director } else { Role.member }
  var after = copy before, tx = saved_state.fake_tx(user_id, start + 3h, role.rank())
  make_edit(edit after)
  saved_state.run_rules(before, after, edit tx)
  tx.broken_rule is none
}

test "only a director can set someone else's name" {
  expect is_allowed("ann", db => db.names.put("ann", "Ann"))
  expect not is_allowed("bo", db => db.names.put("ann", "Ann"))
  expect is_allowed("dee", db => db.names.put("ann", "Ann"))
}

test "only a director sets up a race" {
  user = each("dee", "ann")
  race = Race { details: RaceDetails { name: "Other", starts: start } }
  expect is_allowed(user, db => db.races.put(each("race", "other"), race)) == (user == "dee")
  expect is_allowed(user, db => remove_race(edit db)) == (user == "dee")

  own_point = staffed_point("Mill", 10, "ann")
  expect is_allowed(user, db => db.points.put(("race", "mill"), own_point)) == (user == "dee")
}

test "a captain changes their own runners, and nothing else about a team" {
  key = ("race", "otters")
  lined_up = Team { details: otters, lineup: rows.Lineup { runners: ["Ada"] } }
  expect is_allowed(each("cat", "dee"), db => db.teams.put(key, lined_up))
  expect not is_allowed("ann", db => db.teams.put(key, lined_up))

  renumbered = Team { details: TeamDetails { ..otters, bib: 2 } }
  expect not is_allowed("cat", db => db.teams.put(each(key, ("race", "new")), renumbered))
  expect not is_allowed("cat", db => db.teams.remove(key))
}

// ## Waves

const fast_key: (Text, Text) = ("race", "fast")

fn wave(name: rows.Name, delay: Duration) -> LaterWave {
  LaterWave { details: WaveDetails { name, starts: start + delay } }
}

fn with_fast_wave() -> State {
  var db = one_race()
  db.waves.insert(fast_key, wave("Fast", 30m))
  db
}

test "only a director adds, edits or removes a wave" {
  (user, before) = (each("dee", "cat", "mo"), with_fast_wave())
  key = each(fast_key, ("race", "new"))
  expect is_allowed(user, db => db.waves.put(key, wave("Late", 40m)), before) == (user == "dee")
  expect is_allowed(user, db => db.waves.remove(fast_key), before) == (user == "dee")
}

test "no two waves share a name or a start" {
  twin = each(wave("Main", 40m), wave("Fast", 40m), wave("Late", 30m))
  expect not is_allowed("dee", db => db.waves.put(("race", "new"), twin), with_fast_wave())
  expect not is_allowed("dee", db => {
    _ = db.races.update("race", race => { race.first_wave_name = "Fast" })
  }, with_fast_wave())
}

fn may_move_start(delay: Duration, before: State) -> Bool {
  is_allowed("dee", db => {
    _ = db.races.update("race", race => { race.details.starts = start + delay })
  }, before)
}

test "a wave starts after the first and before every cutoff, whichever of them is changed" {
  delay = each(-1s, 0s, 1s, 30m, 30m + 1s, 1h - 1s, 1h)
  expect is_allowed("dee", db => db.waves.put(fast_key, wave("Fast", delay))) == (0s < delay < 1h)
  expect may_move_start(delay, one_race()) == (delay < 1h)
  expect may_move_start(delay, with_fast_wave()) == (delay < 30m)
  for (before, last_start) in [(one_race(), 0s), (with_fast_wave(), 30m)] {
    expect is_allowed("dee", db => {
      _ = db.points.update(("race", "mill"), point => { point.details.cutoff = start + delay })
    }, before) == (delay > last_start)
  }
}

test "a wave starts before every send-off, whichever is changed, but not before every arrival" {
  (key, elapsed) = (each(mill_arrival, ("race", "mill", rows.send_off_key)), each(30m, 30m + 1s))
  (timing, is_fine) = (
    Timing { latest: entry("dee", elapsed, :correction("Why")) },
    key == mill_arrival or elapsed > 30m,
  )
  expect is_allowed("dee", db => db.times.put(key, timing), with_fast_wave()) == is_fine

  var timed = one_race()
  timed.times.insert(key, timing)
  expect is_allowed("dee", db => db.waves.put(fast_key, wave("Fast", 30m)), timed) == is_fine
}

test "a team is in a wave that exists" {
  key = ("race", "otters")
  fast = Team { details: TeamDetails { ..otters, wave_id: "fast" } }
  expect is_allowed("dee", db => db.teams.put(key, fast), with_fast_wave())
  expect not is_allowed("cat", db => db.teams.put(key, fast), with_fast_wave())
  expect not is_allowed("dee", db => db.teams.put(key, fast))

  var entered = with_fast_wave()
  entered.teams.put(key, fast)
  expect not is_allowed("dee", db => db.waves.remove(fast_key), entered)
}

test "a wave can't be without its race" {
  expect not is_allowed("dee", db => db.waves.put(("no-race", "fast"), wave("Fast", 30m)))
  expect not is_allowed("dee", db => remove_race(edit db), with_fast_wave())
}

// ## Times

const mill_arrival: (Text, Text, Text) = ("race", "mill", "otters")

fn entry(author_id: Str, elapsed: Duration, source: Source = :marshal) -> Entry {
  Entry { mark: :time(start + elapsed), source, author_id, entered: start + 3h }
}

fn may_enter(key: (Text, Text, Text), latest: Entry) -> Bool {
  is_allowed(latest.author_id, db => db.times.put(key, Timing { latest }))
}

fn with_time(latest: Entry) -> State {
  var db = one_race()
  db.times.insert(mill_arrival, Timing { latest })
  db
}

test "a marshal records times only at their own point" {
  expect may_enter(mill_arrival, entry("mo", 1h))
  expect not may_enter(mill_arrival, entry(each("fay", "cat", "dee"), 1h))
}

test "only a director confirms a time, and only as it is" {
  (first, user, elapsed) = (entry("mo", 1h), each("dee", "mo"), each(1h, 2h))
  confirmed = Timing { latest: entry(user, elapsed, :confirmation), earlier: [first] }
  expect is_allowed(user, db => db.times.put(mill_arrival, confirmed), with_time(first))
    == (user == "dee" and elapsed == 1h)
}

test "only a director corrects a time" {
  expect may_enter(mill_arrival, entry("dee", 1h, :correction("Why")))
  expect not may_enter(mill_arrival, entry("mo", 1h, :correction("Why")))
}

test "a marshal can't overwrite a correction or a confirmation" {
  first =
    each(entry("mo", 1h), entry("dee", 1h, :correction("Why")), entry("dee", 1h, :confirmation))
  amended = Timing { latest: entry("mo", 2h), earlier: [first] }
  expect is_allowed("mo", db => db.times.put(mill_arrival, amended), with_time(first))
    == (first.author_id == "mo")
}

test "a marshal can't send runners off before the cutoff" {
  expect may_enter(("race", "mill", rows.send_off_key), entry("mo", 1h))
  expect not may_enter(("race", "mill", rows.send_off_key), entry("mo", 1h - 1s))
}

test "only a send-off can be recorded as nobody's, and by a marshal only once the cutoff has come" {
  key: (Text, Text, Text) = ("race", "mill", rows.send_off_key)
  nobody = Entry { ..entry("mo", 1h), mark: :nobody_sent_off }
  expect may_enter(key, nobody) and not may_enter(mill_arrival, nobody)

  cutoff = each(some(start + 3h), some(start + 3h + 1s), none)
  var before = one_race()
  _ = before.points.update(("race", "mill"), point => { point.details.cutoff = cutoff })
  expect is_allowed("mo", db => db.times.put(key, Timing { latest: nobody }), before)
    == (cutoff == start + 3h)
}

test "no time is recorded before it has happened" {
  expect may_enter(mill_arrival, entry("mo", 3h + 5s))
  expect not may_enter(mill_arrival, entry("mo", 3h + 6s))
}

test "a time is after its race's start, whichever of the two is changed" {
  expect may_enter(mill_arrival, entry("mo", 1s))
  expect not may_enter(mill_arrival, entry("mo", each(0s, -1h)))

  delay = each(-1h, 1h - 1s, 1h, 2h)
  moved = Race {
    details: RaceDetails { name: "Relay", starts: start + delay },
    start_moves: [move(start, start + delay)],
  }

  expect is_allowed("dee", db => db.races.put("race", moved), with_time(entry("mo", 1h)))
    == (delay < 1h)
}

fn move(was: Moment?, time: Moment?, author_id: Str = "dee") -> rows.Move {
  rows.Move { was, time, author_id, entered: start + 3h }
}

test "once a race has a time, a change to its start or a cutoff is logged, just as it was made" {
  (timed, author) = (with_time(entry("mo", 1h)), each(some("dee"), some("dot"), none))
  is_start_moved = is_allowed("dee", db => {
    _ = db.races.update("race", race => {
      race.details.starts = start + 5m
      if author is some(id) { race.start_moves.push(move(start, start + 5m, id)) }
    })
  }, timed)

  cutoff = each(some(start + 2h), none)
  is_cutoff_moved = is_allowed("dee", db => {
    _ = db.points.update(("race", "mill"), point => {
      point.details.cutoff = cutoff
      if author is some(id) { point.cutoff_moves.push(move(start + 1h, cutoff, id)) }
    })
  }, timed)

  expect is_start_moved == (author == "dee") and is_cutoff_moved == (author == "dee")

  var logged = copy timed
  _ = logged.races.update("race", race => race.start_moves.push(move(start - 5m, start)))
  expect not is_allowed("dee", db => {
    _ = db.races.update("race", race => race.start_moves.clear())
  }, logged)
}

fn timed_with_fast_wave() -> State {
  var db = with_time(entry("mo", 1h))
  db.waves.insert(fast_key, wave("Fast", 30m))
  db
}

test "once a race has a time, a change to a wave's start is logged, just as it was made" {
  made = move(start + 30m, start + 40m)
  line = each(
    some(made),
    some(Move { ..made, author_id: "dot" }),
    some(Move { ..made, was: start }),
    none,
  )
  expect is_allowed("dee", db => {
    db.waves.put(fast_key, wave("Fast", 40m))
    if line is some(it) {
      db.wave_moves.put(fast_key, [WaveMove { wave: "Fast", move: it }])
    }
  }, timed_with_fast_wave()) == (line == made)

  var logged = timed_with_fast_wave()
  lines: List<WaveMove> = [WaveMove { wave: "Fast", move: made }]
  expect not is_allowed("dee", db => db.wave_moves.put(fast_key, lines), logged)
  logged.wave_moves.put(fast_key, lines)
  expect not is_allowed("dee", db => db.wave_moves.remove(fast_key), logged)
}

test "once a race has a time, a change to a team's wave is logged, just as it was made" {
  key = ("race", "otters")
  (was, fast) = (wave("Main", 0s).details, wave("Fast", 30m).details)
  made = TeamMove { team: "Otters", was, wave: fast, author_id: "dee", entered: start + 3h }
  line = each(
    some(made),
    some(TeamMove { ..made, author_id: "dot" }),
    some(TeamMove { ..made, was: fast }),
    none,
  )
  expect is_allowed("dee", db => {
    db.teams.put(key, Team { details: TeamDetails { ..otters, wave_id: "fast" } })
    if line is some(it) { db.team_moves.put(key, [it]) }
  }, timed_with_fast_wave()) == (line == made)

  var logged = timed_with_fast_wave()
  expect not is_allowed("dee", db => db.team_moves.put(key, [made]), logged)
  logged.team_moves.put(key, [made])
  expect not is_allowed("dee", db => db.team_moves.remove(key), logged)
}

test "every change to a time is kept, with who made it" {
  (first, second) = (entry("mo", 1h), entry("dee", 2h, :correction("Why")))
  before = with_time(first)
  kept = Timing { latest: second, earlier: [first] }
  expect is_allowed("dee", db => db.times.put(mill_arrival, kept), before)
  expect not is_allowed("dee", db => db.times.put(mill_arrival, Timing { latest: second }), before)
  expect not is_allowed("dee", db => db.times.remove(mill_arrival), before)
  expect not is_allowed("mo", db => db.times.put(mill_arrival, Timing { latest: entry("fay", 1h) }))
  expect not may_enter(mill_arrival, Entry { ..first, entered: start + 1h })
  expect not is_allowed("mo", db => db.times.put(mill_arrival, Timing {
    latest: first,
    earlier: [first],
  }))
}

test "a race that has times keeps its course" {
  key = ("race", "ford")
  before = with_time(entry("mo", 1h))
  expect is_allowed("dee", db => db.points.put(key, staffed_point("Ford", 11, "fay")), before)
  expect not is_allowed("dee", db => db.points.put(key, staffed_point("Ford", 9, "fay")), before)
  expect not is_allowed("dee", db => db.points.remove(key), before)
}

// ## Queries

const query_key: (Text, Text, Text) = ("race", "otters", "1")
const answer = rows.Answer { verdict: :stands, reply: "No", director_id: "dee" }

const send_off_topic = TimeTopic {
  slot: Slot { point_id: "mill", subject: :send_off },
  time_then: none,
  suggested: none,
}

const cats_query = TeamQuery {
  topic: :time(send_off_topic),
  message: "Why?",
  captain_id: "cat",
  asked: start + 3h,
}

fn query_about(topic: TimeTopic) -> TeamQuery { TeamQuery { ..cats_query, topic: :time(topic) } }

fn query_row(message: rows.Message, given: rows.Answer? = none) -> Private<TeamQuery> {
  Private("otters", TeamQuery { ..cats_query, message, answer: given })
}

fn may_raise(asked: TeamQuery, owner: Str = "otters") -> Bool {
  is_allowed("cat", db => db.queries.put(query_key, Private(owner, asked)))
}

// The send-off is a director's to begin with, so that no answer has to change it.
fn with_query(
  row: Private<TeamQuery>,
  send_off: Entry? = entry("dee", 1h, :confirmation),
) -> State {
  var db = one_race()
  db.queries.insert(query_key, row)
  if send_off is some(latest) {
    db.times.insert(("race", "mill", rows.send_off_key), Timing { latest })
  }

  db
}

test "only a team's captain raises or withdraws its query, and only a director answers it" {
  (user, open) = (each("cat", "dee", "mo"), with_query(query_row("Why?")))
  expect is_allowed(user, db => db.queries.put(query_key, query_row("Why?"))) == (user == "cat")
  expect is_allowed(user, db => db.queries.remove(query_key), open) == (user == "cat")
  expect is_allowed(user, db => db.queries.put(query_key, query_row("Why?", answer)), open)
    == (user == "dee")
  expect not is_allowed(user, db => db.queries.put(query_key, query_row("Why?", answer)))
  expect not is_allowed(user, db => db.queries.put(query_key, query_row("Sorry", answer)), open)
}

test "a query is filed under its own team, and is about that team's arrival or a send-off" {
  expect may_raise(cats_query) and not may_raise(cats_query, owner: "hares")
  team_id = each("otters", "hares")
  slot = Slot { point_id: "mill", subject: :arrival(team_id) }
  expect may_raise(query_about(TimeTopic { ..send_off_topic, slot })) == (team_id == "otters")

  refiled = Private("hares", TeamQuery { ..cats_query, answer })
  expect not is_allowed(
    "dee",
    db => db.queries.put(query_key, refiled),
    with_query(query_row("Why?")),
  )
}

test "a query says who raised it, when and against what time, and who answered it" {
  expect not may_raise(TeamQuery { ..cats_query, captain_id: "kim" })
  expect not may_raise(TeamQuery { ..cats_query, asked: start })
  expect not may_raise(query_about(TimeTopic { ..send_off_topic, time_then: :time(start + 1h) }))
  forged = query_row("Why?", rows.Answer { ..answer, director_id: "dot" })
  expect not is_allowed(
    "dee",
    db => db.queries.put(query_key, forged),
    with_query(query_row("Why?")),
  )
}

test "an answered query never changes" {
  answered = with_query(query_row("Why?", answer))
  expect not is_allowed("dee", db => db.queries.put(query_key, query_row("Why?")), answered)
  expect not is_allowed("cat", db => db.queries.remove(query_key), answered)
}

test "a query is answered as corrected only with that time on record as a director's" {
  (directors, marshals) = (entry("dee", 1h, :correction("Why")), entry("mo", 1h))
  (on_record, said) = (each(some(directors), some(marshals), none), each(1h, 2h))
  before = with_query(query_row("Why?"), send_off: on_record)
  answered = query_row("Why?", rows.Answer { ..answer, verdict: :corrected(:time(start + said)) })
  expect is_allowed("dee", db => db.queries.put(query_key, answered), before)
    == (on_record == directors and said == 1h)
}

test "a query is answered as standing only with its time unchanged, and in a director's name" {
  first = entry("mo", 1h)
  saved =
    each(none, some(entry("dee", 1h, :confirmation)), some(entry("dee", 2h, :correction("Why"))))
  is_answered = is_allowed(
    "dee",
    db => {
      db.queries.put(query_key, query_row("Why?", answer))
      if saved is some(latest) {
        db.times.put(("race", "mill", rows.send_off_key), Timing { latest, earlier: [first] })
      }
    },
    with_query(query_row("Why?"), send_off: first),
  )

  expect is_answered == (saved?.source == :confirmation)
}

test "a query about a start has the team's wave, and its answer is what's done to the team" {
  main = Wave { id: first_wave_id, details: wave("Main", 0s).details }
  fast = Wave { id: "fast", details: wave("Fast", 30m).details }
  asked = TeamQuery { ..cats_query, topic: :start(StartTopic { wave_then: main, suggested: none }) }
  expect may_raise(asked)
  expect not may_raise(TeamQuery {
    ..asked,
    topic: :start(StartTopic { wave_then: fast, suggested: none }),
  })

  var before = with_fast_wave()
  before.queries.insert(query_key, Private("otters", asked))
  verdict = each(rows.Verdict.stands, :moved(fast), :corrected(none))
  wave_id = each(first_wave_id, "fast")
  expect is_allowed("dee", db => {
    db.queries.put(query_key, Private("otters", TeamQuery {
      ..asked,
      answer: rows.Answer { ..answer, verdict },
    }))

    db.teams.put(("race", "otters"), Team { details: TeamDetails { ..otters, wave_id } })
  }, before) == (verdict == if wave_id == "fast" { :moved(fast) } else { :stands })

  moved = query_row("Why?", rows.Answer { ..answer, verdict: :moved(main) })
  expect not is_allowed(
    "dee",
    db => db.queries.put(query_key, moved),
    with_query(query_row("Why?")),
  )
}

// ## Final results

fn set_final(edit db: State, is_final: Bool) {
  _ = db.races.update("race", race => {
    race.is_final = is_final
    if is_final { race.needs_send_offs = true }
  })
}

test "a sign-off can't excuse missing send-offs, and a final race can't change whether it does" {
  excusing = Race { details: RaceDetails { name: "Relay", starts: start }, is_final: true }
  var closed = one_race(), closed_earlier = one_race()
  set_final(edit closed, true)
  closed_earlier.races.put("race", excusing)
  expect not is_allowed("dee", db => db.races.put("race", excusing), each(one_race(), closed))
  expect not is_allowed("dee", db => set_final(edit db, true), closed_earlier)
  expect is_allowed("dee", db => set_final(edit db, false), closed_earlier)
}

test "results aren't made final while a query is open" {
  expect is_allowed("dee", db => set_final(edit db, true), with_query(query_row("Why?", answer)))
  expect not is_allowed("dee", db => set_final(edit db, true), with_query(query_row("Why?")))
}

test "while results are final, nothing in the race changes" {
  var closed = one_race()
  set_final(edit closed, true)
  expect is_allowed("dee", db => set_final(edit db, false), closed)
  expect not is_allowed("dee", db => remove_race(edit db), closed)
  expect not is_allowed("dee", db => db.points.remove(("race", "ford")), closed)
  expect not is_allowed("dee", db => db.teams.remove(("race", "otters")), closed)
  expect not is_allowed("dee", db => db.waves.put(fast_key, wave("Fast", 30m)), closed)
  expect not is_allowed("cat", db => db.queries.put(query_key, query_row("Why?")), closed)
  recorded = Timing { latest: entry("mo", 1h) }
  expect not is_allowed("mo", db => db.times.put(mill_arrival, recorded), closed)
}

// ## References

test "a row can't be added without what it refers to, or left without it" {
  (timed, queried) = (with_time(entry("mo", 1h)), with_query(query_row("Why?")))
  var after = copy timed
  after.times.put(each(("race", "mill", "nobody"), ("race", "nowhere", "otters")), Timing {
    latest: entry("mo", 1h),
  })

  expect rules.new_rows_belong(State {}, timed) and not rules.new_rows_belong(timed, after)

  for before in [timed, queried] {
    var without_team = copy before, without_race = copy before
    without_team.teams.remove(("race", "otters"))
    without_race.races.remove("race")
    expect not rules.no_rows_are_orphaned(before, without_team)
    expect not rules.no_rows_are_orphaned(before, without_race)
  }
}

test "each change is tested for those references" {
  expect not may_enter(("race", "mill", "nobody"), entry("mo", 1h))
  expect not may_raise(query_about(TimeTopic {
    ..send_off_topic,
    slot: Slot { point_id: "nowhere", subject: :send_off },
  }))

  expect not is_allowed("dee", db => db.teams.put(("no-race", "otters"), Team { details: otters }))
  expect not is_allowed(
    "dee",
    db => db.points.put(("no-race", "mill"), staffed_point("Mill", 10, "mo")),
  )
  expect is_allowed("dee", db => db.teams.remove(("race", "otters")))
  expect not is_allowed(
    "dee",
    db => db.teams.remove(("race", "otters")),
    with_time(entry("mo", 1h)),
  )
}

test "the store refuses a bib that another team in the same race has" {
  (teams, twin) = (one_race().teams, Team { details: otters })
  expect teams.has_conflict(("race", "hares"), twin)
  expect not teams.has_conflict(("other", "hares"), twin)
}
