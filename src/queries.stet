// A captain's queries about a time or their team's start, and the director's answers.
import calls { Seen }
import server/backend { Staff, Tx, User }
import server/private_rows { Private }
import ../share/first_wave { first_wave_id }
import ../share/form_start { Clues }
import ./access
import ./account
import ./clues
import ./roles { Role }
import ./rows { Answer, Mark, Slot, StartTopic, TeamQuery, TimeTopic, Topic, Wave }
import ./shown_time
import ./state { State }
import ./results_spec
import ./teams
import ./time_spec
import ./times

pub type Message = rows.Message
pub type Verdict = rows.Verdict

// The verdicts that a time can be given.
pub type TimeVerdict = corrected(time: Mark?) | stands

pub data QueryId { race_id: Text, team_id: Text, id: Text }

fn QueryId.key(self) -> (Text, Text, Text) { (@race_id, @team_id, @id) }

pub data ShownAnswer { verdict: Verdict, reply: Text, director: Text }

pub data QueriedTime {
  slot: Slot,
  time_then: Mark?,
  time_now: Mark?,
  suggested: Mark?,
  clues: Clues,
}

pub data QueriedStart { wave_then: Wave, wave_now: Wave, suggested: Wave? }
pub type ShownTopic = time(QueriedTime) | start(QueriedStart)

pub data ShownQuery {
  id: QueryId,
  team: Text,
  topic: ShownTopic,
  title: Text,
  captain: Text,
  asked: Moment,
  message: Text,
  answer: ShownAnswer?,
  may_withdraw: Bool,
  may_answer: Bool,
}

// The queries that this user may read. Open ones come first, and then the newest.
export query list(user: User, db: State, race_id: Text) -> List<ShownQuery> {
  claim if succeeds {
    every it in result { may_read(db, user, it.id) }
  }

  caller = access.reader(user)
  clues_at = clues.by_point(db, caller, race_id)
  var listed = List<ShownQuery>()
  for row in db.queries.all().under(race_id) {
    invariant every it in listed { may_read(db, user, it.id) }

    saved = access.read_query(db, caller, race_id, row.value()) else continue
    listed.push(
      shown(db, caller, QueryId { race_id, team_id: row.key().1, id: row.key().2 }, saved, clues_at)
    )
  }

  listed.sorted_by(it => (it.answer is not none, -it.asked.micros()))
}

// A rule in state.stet says that a query's owner is the team that it's filed under.
spec fn may_read(db: State, user: User, id: QueryId) -> Bool {
  stored = db.queries.row(id.key()) else return false
  user.role >= Role.director.rank()
    or db.teams.row((id.race_id, stored.owner))?.details.captain_id == user.id
}

fn shown(
  db: State,
  caller: access.Caller,
  id: QueryId,
  saved: TeamQuery,
  clues_at: Map<Text, Clues>,
) -> ShownQuery {
  claim if succeeds { result.id == id }

  team = access.team(db, id.race_id, id.team_id)
  ShownQuery {
    id,
    team: team.details.name,
    topic: shown_topic(db, id, saved.topic, clues_at),
    title: match saved.topic {
      :time(it) => shown_time.title(db, id.race_id, it.slot)
      :start(_) => "{team.details.name} at the start"
    },
    captain: account.name_of(db, saved.captain_id),
    asked: saved.asked,
    message: saved.message,
    answer: saved.answer.map(it => ShownAnswer {
      verdict: it.verdict,
      reply: it.reply,
      director: account.name_of(db, it.director_id),
    }),
    may_withdraw: saved.answer is none and caller.captains(team),
    may_answer: saved.answer is none and caller.is_director,
  }
}

fn shown_topic(db: State, id: QueryId, topic: Topic, clues_at: Map<Text, Clues>) -> ShownTopic {
  match topic {
    :time(it) => :time(QueriedTime {
      slot: it.slot,
      time_then: it.time_then,
      time_now: db.mark(id.race_id, it.slot),
      suggested: it.suggested,
      clues: Clues {
        ..clues_at[it.slot.point_id].about(db.time(id.race_id, it.slot)),
        suggested: if it.suggested is some(:time(time)) { time } else { none },
      },
    })
    :start(it) => :start(QueriedStart {
      wave_then: it.wave_then,
      wave_now: db.wave_of(id.race_id, id.team_id),
      suggested: it.suggested,
    })
  }
}

export mutation raise(
  edit db: State,
  edit tx: Tx,
  race_id: Text,
  team_id: Text,
  slot: Slot,
  suggested: Mark?,
  message: Message,
) {
  claim if succeeds {
    asked = TimeTopic { slot, time_then: time_spec.on_record(old db, race_id, slot), suggested }
    time_spec.files_just(old db, db, old tx, race_id, team_id, :time(asked), message)
  }

  // Once the race has a time, a captain's query is never refused, unless one like it is open.
  claim if (old db).teams.row((race_id, team_id))?.details.captain_id == (old tx).user_id
      and (slot.subject is :send_off or slot.subject == :arrival(team_id))
      and time_spec.is_open_slot(old db, race_id, slot)
      and (old db).times.count_in(:under(race_id)) > 0
      and time_spec.is_possible(old db, race_id, slot, suggested, (old tx).now)
      and (old db).queries.count_by(
        it => it.open_about,
        (team_id, slot.point_id, slot.key(race_id).2),
      ) == 0 {
    succeeds
  }

  access.check_may_query(db, access.writer(tx), race_id, team_id, slot)
  _ = access.open_race(db, race_id)
  times.check_slot(db, race_id, slot)
  check_is_timed(db, race_id)
  if suggested is some(mark) { times.check_is_possible(db, race_id, slot, mark, tx.now) }

  if db.queries.count_by(it => it.open_about, (team_id, slot.point_id, slot.key(race_id).2)) > 0 {
    fail calls.invalid("Your team already has an open query about that time.")
  }

  topic = TimeTopic { slot, time_then: db.mark(race_id, slot), suggested }
  file(edit db, edit tx, race_id, team_id, :time(topic), message)
}

// `suggested` is a wave's id.
export mutation raise_start(
  edit db: State,
  edit tx: Tx,
  race_id: Text,
  team_id: Text,
  suggested: Text?,
  message: Message,
) {
  claim if succeeds {
    wave: Wave? = if suggested is some(id) and (old db).wave(race_id, id) is some(details) {
      Wave { id, details }
    } else {
      none
    }

    results_spec.wave_of(old db, race_id, team_id) is some(wave_then)
      and wave?.id == suggested
      and time_spec.files_just(
        old db,
        db,
        old tx,
        race_id,
        team_id,
        :start(StartTopic { wave_then, suggested: wave }),
        message,
      )
  }

  // The terms are a time's, and the race has to have waves.
  claim succeeds
    == ((old db).teams.row((race_id, team_id))?.details.captain_id == (old tx).user_id
      and (old db).races.row(race_id)?.is_final == false
      and (old db).waves.count_in(:under(race_id)) > 0
      and (old db).times.count_in(:under(race_id)) > 0
      and (suggested is not some(id)
        or id == first_wave_id
        or (old db).waves.row((race_id, id)) is not none)
      and (old db).queries.count_by(it => it.open_about_start, team_id) == 0)

  access.check_is_captain(db, access.writer(tx), race_id, team_id)
  _ = access.open_race(db, race_id)
  if not db.has_waves(race_id) {
    fail calls.invalid("Every team in this race has the same start.")
  }

  check_is_timed(db, race_id)
  if db.queries.count_by(it => it.open_about_start, team_id) > 0 {
    fail calls.invalid("Your team already has an open query about its start.")
  }

  topic = StartTopic {
    wave_then: db.wave_of(race_id, team_id),
    suggested: suggested.map(id => access.wave(db, race_id, id)),
  }

  file(edit db, edit tx, race_id, team_id, :start(topic), message)
}

fn check_is_timed(db: State, race_id: Str) {
  if not db.has_times(race_id) { fail calls.invalid("No times have been recorded yet.") }
}

fn file(edit db: State, edit tx: Tx, race_id: Str, team_id: Str, topic: Topic, message: Message) {
  raised = TeamQuery { topic, message, captain_id: tx.user_id, asked: tx.now }
  db.queries.insert((race_id, team_id, tx.new_id()), Private(team_id, raised))
}

export mutation withdraw(edit db: State, edit tx: Tx, id: QueryId) {
  claim if succeeds {
    db.queries.row(id.key()) is none and db.queries.differs_only_at((old db).queries, id.key())
  }

  access.check_is_captain(db, access.writer(tx), id.race_id, id.team_id)
  _ = unanswered(db, tx, id)
  db.queries.remove(id.key())
}

// `seen` is the time that was on record when the director decided. A correction is saved in the
// same change as the answer.
export mutation answer(
  _: Staff,
  edit db: State,
  edit tx: Tx,
  id: QueryId,
  seen: Seen<Mark?>,
  verdict: TimeVerdict,
  reply: Message,
) {
  // An answer changes no time but the one that was queried, and that only to what the director
  // said.
  claim if succeeds {
    time_spec.saved_query(old db, id.key())?.topic is some(:time(topic)) and match verdict {
      :corrected(time) => time_spec.is_corrected_to(db, id.race_id, topic.slot, time)
        and db.times.differs_only_at((old db).times, topic.slot.key(id.race_id))
      :stands => time_spec.confirms_just(old db, db, old tx, id.race_id, topic.slot)
    }
  }

  // The captain is told what the director decided, and no other query is answered with it.
  claim if succeeds {
    db.queries.differs_only_at((old db).queries, id.key())
      and time_spec.saved_query(db, id.key())?.answer is some(given)
      and given.reply == reply
      and given.verdict == match verdict {
        :corrected(time) => Verdict.corrected(time_spec.to_the_second(time))
        :stands => Verdict.stands
      }
  }

  saved = unanswered(db, tx, id)
  :time(topic) = saved.topic else fail calls.invalid("That query isn't about a time.")
  seen.check_unchanged(db.mark(id.race_id, topic.slot))
  decided = carry_out(edit db, tx, id.race_id, topic, verdict)
  answer = Answer { verdict: decided, reply, director_id: tx.user_id }
  save_answered(edit db, id, TeamQuery { ..saved, answer })
}

// `seen` is the team's wave when the director decided. With no `wave_id`, the team stays there. A
// move is just like any other, so nothing in public says that it followed a query.
export mutation answer_start(
  _: Staff,
  edit db: State,
  edit tx: Tx,
  id: QueryId,
  seen: Seen<Wave>,
  wave_id: Text?,
  reply: Message,
) {
  // Leaving a team changes nothing but the query, and moving it changes no time and no other team.
  claim if succeeds {
    key: (Text, Text) = (id.race_id, id.team_id)
    match wave_id {
      none => identical(db, State { ..old db, queries: db.queries })
      some(chosen) => db.teams.row(key)?.details.wave_id == chosen
        and db.teams.differs_only_at((old db).teams, key)
        and identical(db, State {
          ..old db,
          queries: db.queries,
          teams: db.teams,
          team_moves: db.team_moves,
        })
    }
  }

  claim if succeeds {
    db.queries.differs_only_at((old db).queries, id.key())
      and time_spec.saved_query(db, id.key())?.answer is some(given)
      and given.reply == reply
      and match given.verdict {
        :moved(wave) => wave_id == wave.id
        :stands => wave_id is none
        :corrected(_) => false
      }
  }

  saved = unanswered(db, tx, id)
  :start(topic) = saved.topic else fail calls.invalid("That query isn't about a start.")
  seen.check_unchanged(db.wave_of(id.race_id, id.team_id))
  verdict: Verdict = match wave_id {
    some(chosen) => :moved(move_team(edit db, tx, id, topic, chosen))
    none => :stands
  }

  answer = Answer { verdict, reply, director_id: tx.user_id }
  save_answered(edit db, id, TeamQuery { ..saved, answer })
}

// A director may have moved the team since it was queried, and can then answer with that wave.
fn move_team(edit db: State, tx: Tx, id: QueryId, asked: StartTopic, wave_id: Str) -> Wave {
  var team = access.team(db, id.race_id, id.team_id)
  if wave_id == team.details.wave_id and wave_id == asked.wave_then.id {
    fail calls.invalid("That wouldn't change anything.", field: "wave_id")
  }

  team.details.wave_id = wave_id
  teams.put(edit db, tx, id.race_id, id.team_id, team)
  access.wave(db, id.race_id, wave_id)
}

fn save_answered(edit db: State, id: QueryId, answered: TeamQuery) {
  // The rules on queries need just this of the row.
  claim db.queries.differs_only_at((old db).queries, id.key())
  claim time_spec.saved_query(db, id.key()) == some(answered)
  claim db.queries.row(id.key())?.owner == id.team_id

  db.queries.put(id.key(), Private(id.team_id, answered))
}

// Does to the time what the verdict says, and returns that as it's saved.
fn carry_out(
  edit db: State,
  tx: Tx,
  race_id: Str,
  asked: TimeTopic,
  verdict: TimeVerdict,
) -> Verdict {
  claim identical(db, State { ..old db, times: db.times })
  claim if succeeds {
    db.times.differs_only_at((old db).times, asked.slot.key(race_id)) and match verdict {
      :corrected(time) => result == :corrected(time_spec.to_the_second(time))
        and time_spec.is_corrected_to(db, race_id, asked.slot, time)
      :stands => result is :stands and time_spec.confirms_just(old db, db, tx, race_id, asked.slot)
    }
  }

  if verdict is :corrected(given) {
    return :corrected(uphold(edit db, tx, race_id, asked, given))
  }

  times.let_stand(edit db, tx, race_id, asked.slot)
  :stands
}

// This doesn't quote the reply, which is for the captain.
const public_reason: times.Reason = "After a captain's query"

// Puts a time on record in a director's name, and returns it as it's saved. Someone may have mended
// it to that since it was queried.
fn uphold(edit db: State, tx: Tx, race_id: Str, asked: TimeTopic, given: Mark?) -> Mark? {
  claim if succeeds {
    time_spec.timing(db, race_id, asked.slot) is some(saved)
      and saved.latest.mark == result
      and saved.origin()?.source is some(:correction(_))
  }

  time = given?.to_the_second()
  is_mended = time == db.mark(race_id, asked.slot) and time != asked.time_then
  if not is_mended {
    times.enter(edit db, tx, race_id, asked.slot, time, :correction(public_reason))
    return time
  }

  // A marshal's mend is adopted, or they could still change it after the answer. A director's is
  // left alone, since another entry would replace its reason and undo any confirmation.
  is_directors = db.times.get(asked.slot.key(race_id))?.origin()?.reason() is not none
  if not is_directors { times.adopt(edit db, tx, race_id, asked.slot, public_reason) }
  time
}

fn unanswered(db: State, tx: Tx, id: QueryId) -> TeamQuery {
  _ = access.open_race(db, id.race_id)
  stored = db.queries.get(id.key()) else fail calls.not_found("That query has been withdrawn.")
  saved = access.read_query(db, access.writer(tx), id.race_id, stored) else fail calls.not_found()
  if saved.answer is not none { fail calls.invalid("That query has already been answered.") }
  saved
}
