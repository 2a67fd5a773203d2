// The calls on captains' queries, with what's proved of each. This file keeps the queries
// themselves. What's special to each kind is in time_queries.stet and start_queries.stet.
import calls { Seen }
import server/backend { Staff, Tx, User }
import server/private_rows { Private }
import ../share/first_wave { first_wave_id }
import ./access
import ./clues
import ./results_spec
import ./roles { Role }
import ./rows { Answer, Mark, Slot, StartTopic, TeamQuery, TimeTopic, Topic, Verdict, Wave }
import ./shown_query { ShownQuery }
import ./start_queries
import ./state { State }
import ./time_queries { TimeVerdict }
import ./time_spec

pub type Message = rows.Message

pub data QueryId { race_id: Text, team_id: Text, id: Text }

fn QueryId.key(self) -> (Text, Text, Text) { (@race_id, @team_id, @id) }

// ## Listing

// The queries that this user may read. Open ones come first, and then the newest.
export query list(user: User, db: State, race_id: Text) -> List<ShownQuery> {
  claim if succeeds {
    every it in result { may_read(db, user, it.id) }
  }

  caller = access.reader(user)
  clues_at = clues.by_point(db, caller, race_id)
  var listed = List<ShownQuery>()
  for row in db.queries.all().under(race_id) {
    invariant every it in listed { may_read(db, user, it.id) }

    saved = access.read_query(db, caller, race_id, row.value()) else continue
    id = QueryId { race_id, team_id: row.key().1, id: row.key().2 }
    listed.push(ShownQuery(db, caller, id, saved, clues_at))
  }

  listed.sorted_by(it => (it.answer is not none, -it.asked.micros()))
}

// A rule in state.stet says that a query's owner is the team that it's filed under.
spec fn may_read(db: State, user: User, id: QueryId) -> Bool {
  stored = db.queries.row(id.key()) else return false
  user.role >= Role.director.rank()
    or db.teams.row((id.race_id, stored.owner))?.details.captain_id == user.id
}

// ## Raising and withdrawing

export mutation raise(
  edit db: State,
  edit tx: Tx,
  race_id: Text,
  team_id: Text,
  slot: Slot,
  suggested: Mark?,
  message: Message,
) {
  claim if succeeds {
    asked = TimeTopic { slot, time_then: time_spec.on_record(old db, race_id, slot), suggested }
    time_spec.files_just(old db, db, old tx, race_id, team_id, :time(asked), message)
  }

  // Once the race has a time, a captain's query is never refused, unless one like it is open.
  claim if (old db).teams.row((race_id, team_id))?.details.captain_id == (old tx).user_id
      and (slot.subject is :send_off or slot.subject == :arrival(team_id))
      and time_spec.is_open_slot(old db, race_id, slot)
      and (old db).times.count_in(:under(race_id)) > 0
      and time_spec.is_possible(old db, race_id, slot, suggested, (old tx).now)
      and (old db).queries.count_by(
        it => it.open_about,
        (team_id, slot.point_id, slot.key(race_id).2),
      ) == 0 {
    succeeds
  }

  topic = time_queries.new_topic(db, tx, race_id, team_id, slot, suggested)
  file(edit db, edit tx, race_id, team_id, :time(topic), message)
}

// `suggested` is a wave's id.
export mutation raise_start(
  edit db: State,
  edit tx: Tx,
  race_id: Text,
  team_id: Text,
  suggested: Text?,
  message: Message,
) {
  claim if succeeds {
    wave: Wave? = if suggested is some(id) and (old db).wave(race_id, id) is some(details) {
      Wave { id, details }
    } else {
      none
    }

    results_spec.wave_of(old db, race_id, team_id) is some(wave_then)
      and wave?.id == suggested
      and time_spec.files_just(
        old db,
        db,
        old tx,
        race_id,
        team_id,
        :start(StartTopic { wave_then, suggested: wave }),
        message,
      )
  }

  // The terms are a time's, and the race has to have waves.
  claim succeeds
    == ((old db).teams.row((race_id, team_id))?.details.captain_id == (old tx).user_id
      and (old db).races.row(race_id)?.is_final == false
      and (old db).waves.count_in(:under(race_id)) > 0
      and (old db).times.count_in(:under(race_id)) > 0
      and (suggested is not some(id)
        or id == first_wave_id
        or (old db).waves.row((race_id, id)) is not none)
      and (old db).queries.count_by(it => it.open_about_start, team_id) == 0)

  topic = start_queries.new_topic(db, tx, race_id, team_id, suggested)
  file(edit db, edit tx, race_id, team_id, :start(topic), message)
}

fn file(edit db: State, edit tx: Tx, race_id: Str, team_id: Str, topic: Topic, message: Message) {
  raised = TeamQuery { topic, message, captain_id: tx.user_id, asked: tx.now }
  db.queries.insert((race_id, team_id, tx.new_id()), Private(team_id, raised))
}

export mutation withdraw(edit db: State, edit tx: Tx, id: QueryId) {
  claim if succeeds {
    db.queries.row(id.key()) is none and db.queries.differs_only_at((old db).queries, id.key())
  }

  access.check_is_captain(db, access.writer(tx), id.race_id, id.team_id)
  _ = unanswered(db, tx, id)
  db.queries.remove(id.key())
}

// ## Answering

// `seen` is the time that was on record when the director decided. A correction is saved in the
// same change as the answer.
export mutation answer(
  _: Staff,
  edit db: State,
  edit tx: Tx,
  id: QueryId,
  seen: Seen<Mark?>,
  verdict: TimeVerdict,
  reply: Message,
) {
  // An answer changes no time but the one that was queried, and that only to what the director
  // said.
  claim if succeeds {
    time_spec.saved_query(old db, id.key())?.topic is some(:time(topic)) and match verdict {
      :corrected(time) => time_spec.is_corrected_to(db, id.race_id, topic.slot, time)
        and db.times.differs_only_at((old db).times, topic.slot.key(id.race_id))
      :stands => time_spec.confirms_just(old db, db, old tx, id.race_id, topic.slot)
    }
  }

  // The captain is told what the director decided, and no other query is answered with it.
  claim if succeeds {
    db.queries.differs_only_at((old db).queries, id.key())
      and time_spec.saved_query(db, id.key())?.answer is some(given)
      and given.reply == reply
      and given.verdict == match verdict {
        :corrected(time) => Verdict.corrected(time_spec.to_the_second(time))
        :stands => Verdict.stands
      }
  }

  saved = unanswered(db, tx, id)
  :time(topic) = saved.topic else fail calls.invalid("That query isn't about a time.")
  seen.check_unchanged(db.mark(id.race_id, topic.slot))
  decided = time_queries.carry_out(edit db, tx, id.race_id, topic, verdict)
  answer = Answer { verdict: decided, reply, director_id: tx.user_id }
  save_answered(edit db, id, TeamQuery { ..saved, answer })
}

// `seen` is the team's wave when the director decided. With no `wave_id`, the team stays there. A
// move is just like any other, so nothing in public says that it followed a query.
export mutation answer_start(
  _: Staff,
  edit db: State,
  edit tx: Tx,
  id: QueryId,
  seen: Seen<Wave>,
  wave_id: Text?,
  reply: Message,
) {
  // Leaving a team changes nothing but the query, and moving it changes no time and no other team.
  claim if succeeds {
    key: (Text, Text) = (id.race_id, id.team_id)
    match wave_id {
      none => identical(db, State { ..old db, queries: db.queries })
      some(chosen) => db.teams.row(key)?.details.wave_id == chosen
        and db.teams.differs_only_at((old db).teams, key)
        and identical(db, State {
          ..old db,
          queries: db.queries,
          teams: db.teams,
          team_moves: db.team_moves,
        })
    }
  }

  claim if succeeds {
    db.queries.differs_only_at((old db).queries, id.key())
      and time_spec.saved_query(db, id.key())?.answer is some(given)
      and given.reply == reply
      and match given.verdict {
        :moved(wave) => wave_id == wave.id
        :stands => wave_id is none
        :corrected(_) => false
      }
  }

  saved = unanswered(db, tx, id)
  :start(topic) = saved.topic else fail calls.invalid("That query isn't about a start.")
  seen.check_unchanged(db.wave_of(id.race_id, id.team_id))
  verdict = start_queries.carry_out(edit db, tx, id.race_id, id.team_id, topic, wave_id)
  answer = Answer { verdict, reply, director_id: tx.user_id }
  save_answered(edit db, id, TeamQuery { ..saved, answer })
}

fn save_answered(edit db: State, id: QueryId, answered: TeamQuery) {
  // The rules on queries need just this of the row.
  claim db.queries.differs_only_at((old db).queries, id.key())
  claim time_spec.saved_query(db, id.key()) == some(answered)
  claim db.queries.row(id.key())?.owner == id.team_id

  db.queries.put(id.key(), Private(id.team_id, answered))
}

fn unanswered(db: State, tx: Tx, id: QueryId) -> TeamQuery {
  _ = access.open_race(db, id.race_id)
  stored = db.queries.get(id.key()) else fail calls.not_found("That query has been withdrawn.")
  saved = access.read_query(db, access.writer(tx), id.race_id, stored) else fail calls.not_found()
  if saved.answer is not none { fail calls.invalid("That query has already been answered.") }
  saved
}
