// A captain's own queries, or for a director, all of them.
import calls
import widgets/dialog
import widgets/relative_time { RelativeTime }
import ../../share/form_start
import ../../src/queries { Message }
import ../../src/races
import ../../src/shown_query { QueriedStart, QueriedTime, ShownQuery, ShownTopic }
import ../../src/time_queries { TimeVerdict }
import ../../src/waves { Wave }
import ./race_clock
import ./race_layout { RaceLayout }
import ./time_fields { Second, TimeFields, typed_mark }
import ./wave_setup { WaveOptions }
import ./wording

view QueriesScreen(race_id: Text) at "/races/{race_id}/queries" in RaceLayout {
  live race = await Server.races.get(race_id)
  live listed = await Server.queries.list(race_id)

  <h2>"Queries"</h2>
  if @listed.is_empty() {
    <p class="empty">"There are no queries. A captain can raise one from their team's screen."</p>
  }
  <ul class="queries">
    for asked in @listed key asked.id.id { <QueryCard asked={asked} waves={@race.waves}/> }
  </ul>
}

view QueryCard(asked: ShownQuery, waves: List<Wave>) {
  var is_answering = false

  fn withdraw() {
    if await dialog.confirm("Withdraw this query?", accept: "Withdraw", is_destructive: true) {
      await Server.queries.withdraw(asked.id)
    }
  }

  <li class="card stack">
    <div>
      <div class="row">
        <h3>{asked.title}</h3>
        match asked.answer?.verdict {
          none => <span class="badge warning end">"Open"</span>
          some(:stands) => <span class="badge end">
            if asked.topic is :start(_) { "Start stands" } else { "Time stands" }
          </span>
          some(:corrected(_)) => <span class="badge success end">"Corrected"</span>
          some(:moved(wave)) => <span class="badge success end">
            "Moved to {wave.details.name}"
          </span>
        }
      </div>
      <small class="muted">
        "{asked.captain}, for "
        <a href="/races/{asked.id.race_id}/team/{asked.id.team_id}">{asked.team}</a>
        ", "
        <RelativeTime at={asked.asked} is_past={true}/>
      </small>
    </div>
    <p class="message">{asked.message}</p>
    <Records topic={asked.topic}/>
    if asked.answer is some(answer) {
      <p class="message reply"><strong>"{answer.director}: "</strong>{answer.reply}</p>
    }
    if asked.may_answer or asked.may_withdraw {
      <div class="row">
        if asked.may_answer {
          <button
            class="primary"
            aria-label="Answer {asked.team} on {asked.title}"
            on.click={@is_answering = true}
          >
            "Answer"
          </button>
        }
        if asked.may_withdraw {
          <button aria-label="Withdraw {asked.title}" on.click={await withdraw()}>
            "Withdraw"
          </button>
        }
      </div>
    }
    if @is_answering {
      match asked.topic {
        :time(topic) => <TimeAnswer asked={asked} topic={topic} on.close={@is_answering = false}/>
        :start(topic) => <StartAnswer
          asked={asked}
          topic={topic}
          waves={waves}
          on.close={@is_answering = false}
        />
      }
    }
  </li>
}

view Records(topic: ShownTopic) {
  <dl class="query-times">
    for (label, value) in records_of(topic) key label {
      if value is some(text) { <div><dt>{label}</dt><dd>{text}</dd></div> }
    }
  </dl>
}

// What's on record now is only given if it has changed since the query.
fn records_of(topic: ShownTopic) -> List<(Text, Text?)> {
  (then, suggested, now, has_changed) = match topic {
    :time(it) => (
      wording.time_or_none(it.time_then),
      it.suggested.map(mark => wording.time_or_none(mark)),
      wording.time_or_none(it.time_now),
      it.time_now != it.time_then,
    )
    :start(it) => (
      wording.wave(it.wave_then.details),
      it.suggested.map(wave => wording.wave(wave.details)),
      wording.wave(it.wave_now.details),
      it.wave_now != it.wave_then,
    )
  }

  [
    ("When queried", some(then)),
    ("Captain says", suggested),
    ("On record now", if has_changed { some(now) } else { none }),
  ]
}

// Goes around the fields for either kind of answer, and gives the form `reply` and `changes`.
// That's true if `action` was pressed, and false for "Let it stand".
view AnswerDialog(asked: ShownQuery, action: Str, children: view(), on.close, ...form) {
  <dialog.Dialog aria-label="Answer the query" on.close={on.close()}>
    <h2>{asked.title}</h2>
    <form ...>
      <Records topic={asked.topic}/>
      children()
      <label>"Reply to the captain" <textarea name="reply" required></textarea></label>
      <footer>
        <button type="button" class="ghost" on.click={on.close()}>"Cancel"</button>
        // Enter presses the first of these, and someone who has typed a time means to use it.
        <button class="primary" name="changes" value="true">{action}</button>
        <button name="changes" value="false">"Let it stand"</button>
      </footer>
    </form>
  </dialog.Dialog>
}

view TimeAnswer(asked: ShownQuery, topic: QueriedTime, on.close) {
  live decision = calls.deciding_on(topic.time_now)
  var proposal = form_start.for_director(topic.clues, race_clock.now())

  fn answer(changes: Bool, time: Moment?, second: Second?, nobody: Bool?, reply: Message) {
    meant = typed_mark(time, second, nobody, @proposal)
    verdict: TimeVerdict = if changes { :corrected(meant) } else { :stands }
    await Server.queries.answer(asked.id, @decision.seen, verdict, reply)
    await on.close()
  }

  // allow(unchecked-edit): The call takes a Seen of the time that it replaces.
  <AnswerDialog
    asked={asked}
    action="Correct the time"
    on.close={on.close()}
    on.submit={await answer(form)}
  >
    <TimeFields
      label="Corrected time"
      slot={topic.slot}
      initial={@proposal}
      is_nobody={topic.suggested == :nobody_sent_off}
    />
  </AnswerDialog>
}

view StartAnswer(asked: ShownQuery, topic: QueriedStart, waves: List<Wave>, on.close) {
  live decision = calls.deciding_on(topic.wave_now)

  // The wave that the captain suggested may have been removed since.
  var proposal = waves.first_where(it => it.id == topic.suggested?.id)?.id else ""

  fn answer(changes: Bool, wave_id: Text?, reply: Message) {
    if changes and wave_id is none { fail calls.invalid("Choose a wave.", field: "wave_id") }
    chosen = if changes { wave_id } else { none }
    await Server.queries.answer_start(asked.id, @decision.seen, chosen, reply)
    await on.close()
  }

  // allow(unchecked-edit): The call takes a Seen of the wave that it replaces.
  <AnswerDialog
    asked={asked}
    action="Move the team"
    on.close={on.close()}
    on.submit={await answer(form)}
  >
    <label>
      "Move to"
      <select name="wave_id" value={@proposal}>
        <option value="">"Choose a wave"</option>
        <WaveOptions waves={waves}/>
      </select>
    </label>
  </AnswerDialog>
}
