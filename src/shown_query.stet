// One query as a screen shows it, with what the person who is looking may do about it.
import ../share/form_start { Clues }
import ./access { Caller }
import ./account
import ./queries { QueryId }
import ./rows { Mark, Slot, TeamQuery, Topic, Verdict, Wave }
import ./shown_time
import ./state { State }

pub data ShownAnswer { verdict: Verdict, reply: Text, director: Text }

pub data QueriedTime {
  slot: Slot,
  time_then: Mark?,
  time_now: Mark?,
  suggested: Mark?,
  clues: Clues,
}

pub data QueriedStart { wave_then: Wave, wave_now: Wave, suggested: Wave? }
pub type ShownTopic = time(QueriedTime) | start(QueriedStart)

pub data ShownQuery {
  id: QueryId,
  team: Text,
  topic: ShownTopic,
  title: Text,
  captain: Text,
  asked: Moment,
  message: Text,
  answer: ShownAnswer?,
  may_withdraw: Bool,
  may_answer: Bool,
}

// `clues_at` has each point's clues.
pub fn ShownQuery.new(
  db: State,
  caller: Caller,
  id: QueryId,
  saved: TeamQuery,
  clues_at: Map<Text, Clues>,
) -> ShownQuery {
  claim if succeeds { result.id == id }

  team = access.team(db, id.race_id, id.team_id)
  ShownQuery {
    id,
    team: team.details.name,
    topic: shown_topic(db, id, saved.topic, clues_at),
    title: match saved.topic {
      :time(it) => shown_time.title(db, id.race_id, it.slot)
      :start(_) => "{team.details.name} at the start"
    },
    captain: account.name_of(db, saved.captain_id),
    asked: saved.asked,
    message: saved.message,
    answer: saved.answer.map(it => ShownAnswer {
      verdict: it.verdict,
      reply: it.reply,
      director: account.name_of(db, it.director_id),
    }),
    may_withdraw: saved.answer is none and caller.captains(team),
    may_answer: saved.answer is none and caller.is_director,
  }
}

fn shown_topic(db: State, id: QueryId, topic: Topic, clues_at: Map<Text, Clues>) -> ShownTopic {
  match topic {
    :time(it) => :time(QueriedTime {
      slot: it.slot,
      time_then: it.time_then,
      time_now: db.mark(id.race_id, it.slot),
      suggested: it.suggested,
      clues: Clues {
        ..clues_at[it.slot.point_id].about(db.time(id.race_id, it.slot)),
        suggested: if it.suggested is some(:time(time)) { time } else { none },
      },
    })
    :start(it) => :start(QueriedStart {
      wave_then: it.wave_then,
      wave_now: db.wave_of(id.race_id, id.team_id),
      suggested: it.suggested,
    })
  }
}
