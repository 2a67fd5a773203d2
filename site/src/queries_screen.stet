// A captain's own queries, or for a director, all of them.
import calls
import widgets/dialog
import widgets/relative_time { RelativeTime }
import ../../share/form_start
import ../../src/queries { Message }
import ../../src/races
import ../../src/shown_query { QueriedStart, QueriedTime, ShownQuery }
import ../../src/time_queries { TimeVerdict }
import ../../src/waves { Wave }
import ./race_clock
import ./race_layout { RaceLayout }
import ./time_fields { Second, TimeFields, typed_mark }
import ./wave_setup { WaveOptions }
import ./wording

view QueriesScreen(race_id: Text) at "/races/{race_id}/queries" in RaceLayout {
  live race = await Server.races.get(race_id)
  live listed = await Server.queries.list(race_id)

  <h2>"Queries"</h2>
  if @listed.is_empty() {
    <p class="empty">"There are no queries. A captain can raise one from their team's screen."</p>
  }
  <ul class="queries">
    for asked in @listed key asked.id.id { <QueryCard asked={asked} waves={@race.waves}/> }
  </ul>
}

view QueryCard(asked: ShownQuery, waves: List<Wave>) {
  var is_answering = false

  fn withdraw() {
    if await dialog.confirm("Withdraw this query?", accept: "Withdraw", is_destructive: true) {
      await Server.queries.withdraw(asked.id)
    }
  }

  <li class="card stack">
    <div>
      <div class="row">
        <h3>{asked.title}</h3>
        match asked.answer?.verdict {
          none => <span class="badge warning end">"Open"</span>
          some(:stands) => <span class="badge end">
            if asked.topic is :start(_) { "Start stands" } else { "Time stands" }
          </span>
          some(:corrected(_)) => <span class="badge success end">"Corrected"</span>
          some(:moved(wave)) => <span class="badge success end">
            "Moved to {wave.details.name}"
          </span>
        }
      </div>
      <small class="muted">
        "{asked.captain}, for "
        <a href="/races/{asked.id.race_id}/team/{asked.id.team_id}">{asked.team}</a>
        ", "
        <RelativeTime at={asked.asked} is_past={true}/>
      </small>
    </div>
    <p class="message">{asked.message}</p>
    match asked.topic {
      :time(topic) => <Times asked={topic}/>
      :start(topic) => <Waves asked={topic}/>
    }
    if asked.answer is some(answer) {
      <p class="message reply"><strong>"{answer.director}: "</strong>{answer.reply}</p>
    }
    if asked.may_answer or asked.may_withdraw {
      <div class="row">
        if asked.may_answer {
          <button
            class="primary"
            aria-label="Answer {asked.team} on {asked.title}"
            on.click={@is_answering = true}
          >
            "Answer"
          </button>
        }
        if asked.may_withdraw {
          <button aria-label="Withdraw {asked.title}" on.click={await withdraw()}>
            "Withdraw"
          </button>
        }
      </div>
    }
    if @is_answering {
      match asked.topic {
        :time(topic) => <AnswerForm asked={asked} topic={topic} on.close={@is_answering = false}/>
        :start(topic) => <StartAnswerForm
          asked={asked}
          topic={topic}
          waves={waves}
          on.close={@is_answering = false}
        />
      }
    }
  </li>
}

view Times(asked: QueriedTime) {
  <dl class="query-times">
    <div><dt>"When queried"</dt><dd>{wording.time_or_none(asked.time_then)}</dd></div>
    if asked.suggested is not none {
      <div><dt>"Captain says"</dt><dd>{wording.time_or_none(asked.suggested)}</dd></div>
    }
    if asked.time_now != asked.time_then {
      <div><dt>"On record now"</dt><dd>{wording.time_or_none(asked.time_now)}</dd></div>
    }
  </dl>
}

view AnswerForm(asked: ShownQuery, topic: QueriedTime, on.close) {
  live decision = calls.deciding_on(topic.time_now)
  var proposal = form_start.for_director(topic.clues, race_clock.now())

  fn answer(corrects: Bool, time: Moment?, second: Second?, nobody: Bool?, reply: Message) {
    meant = typed_mark(time, second, nobody, @proposal)
    verdict: TimeVerdict = if corrects { :corrected(meant) } else { :stands }
    await Server.queries.answer(asked.id, @decision.seen, verdict, reply)
    await on.close()
  }

  <dialog.Dialog aria-label="Answer the query" on.close={on.close()}>
    <h2>{asked.title}</h2>
    // allow(unchecked-edit): The call takes a Seen of the time that it replaces.
    <form on.submit={await answer(form)}>
      <Times asked={topic}/>
      <TimeFields
        label="Corrected time"
        slot={topic.slot}
        initial={@proposal}
        is_nobody={topic.suggested == :nobody_sent_off}
      />
      <label>"Reply to the captain" <textarea name="reply" required></textarea></label>
      <footer>
        <button type="button" class="ghost" on.click={on.close()}>"Cancel"</button>
        // Enter presses the first of these, and someone who has typed a time means to use it.
        <button class="primary" name="corrects" value="true">"Correct the time"</button>
        <button name="corrects" value="false">"Let it stand"</button>
      </footer>
    </form>
  </dialog.Dialog>
}

view Waves(asked: QueriedStart) {
  <dl class="query-times">
    <div><dt>"When queried"</dt><dd>{wording.wave(asked.wave_then.details)}</dd></div>
    if asked.suggested is some(wave) {
      <div><dt>"Captain says"</dt><dd>{wording.wave(wave.details)}</dd></div>
    }
    if asked.wave_now != asked.wave_then {
      <div><dt>"On record now"</dt><dd>{wording.wave(asked.wave_now.details)}</dd></div>
    }
  </dl>
}

view StartAnswerForm(asked: ShownQuery, topic: QueriedStart, waves: List<Wave>, on.close) {
  live decision = calls.deciding_on(topic.wave_now)

  // The wave that the captain suggested may have been removed since.
  var proposal = waves.first_where(it => it.id == topic.suggested?.id)?.id else ""

  fn answer(moves: Bool, wave_id: Text?, reply: Message) {
    if moves and wave_id is none { fail calls.invalid("Choose a wave.", field: "wave_id") }
    await Server.queries.answer_start(
      asked.id,
      @decision.seen,
      if moves { wave_id } else { none },
      reply,
    )
    await on.close()
  }

  <dialog.Dialog aria-label="Answer the query" on.close={on.close()}>
    <h2>{asked.title}</h2>
    // allow(unchecked-edit): The call takes a Seen of the wave that it replaces.
    <form on.submit={await answer(form)}>
      <Waves asked={topic}/>
      <label>
        "Move to"
        <select name="wave_id" value={@proposal}>
          <option value="">"Choose a wave"</option>
          <WaveOptions waves={waves}/>
        </select>
      </label>
      <label>"Reply to the captain" <textarea name="reply" required></textarea></label>
      <footer>
        <button type="button" class="ghost" on.click={on.close()}>"Cancel"</button>
        <button class="primary" name="moves" value="true">"Move the team"</button>
        <button name="moves" value="false">"Let it stand"</button>
      </footer>
    </form>
  </dialog.Dialog>
}
