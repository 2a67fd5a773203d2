// Where a director checks the times, and signs off the results.
import icons { Icon }
import extra/data_table
import ../../src/race_log { EntryKind, LoggedEntry }
import ../../src/review { Problem, ProblemKind }
import ./closing_panel { ClosingPanel }
import ./race_layout { RaceLayout }
import ./time_editor { ChangeButtons }
import ./wording
import ../../src/races
import ../../src/closing
import ../../src/times { Mark }

view ReviewScreen(race_id: Text) at "/races/{race_id}/review" in RaceLayout {
  live race = await Server.races.get(race_id)
  live ready = await Server.closing.readiness(race_id)
  live problems = await Server.review.problems(race_id)
  live entries = await Server.review.log(race_id)

  <ClosingPanel race={@race} ready={@ready}/>
  <h2>"Times to look at"</h2>
  if @problems.is_empty() {
    <p class="status success">"Nothing looks wrong."</p>
  } else {
    <ul class="list problems">
      for problem in @problems key (problem.time.slot, problem.kind) {
        <ProblemRow race_id={race_id} problem={problem}/>
      }
    </ul>
  }
  <section>
    <h2>"Log"</h2>
    <EntryLog entries={@entries}/>
  </section>
}

view ProblemRow(race_id: Text, problem: Problem) {
  <li>
    <Icon name={icons.triangle_alert} class="warning"/>
    <div>
      <strong>{problem.time.title}</strong>
      if problem.time.mark is not none { " · {wording.time_or_none(problem.time.mark)}" }
      <small>{explanation(problem.kind)}</small>
    </div>
    <ChangeButtons race_id={race_id} shown={problem.time} is_for_marshals={false}/>
  </li>
}

table explanation(kind: ProblemKind) -> Str {
  :missed_arrival    => "There's no time, though a later runner has arrived. This one was missed, or is still out."
  :before_own_start  => "This isn't after the team's own start. It may have left with another wave. Check its wave, and this time."
  :ends_before_start => "This leg ends before it starts. Check this time, and the arrival and send-off at the point before."
  :no_send_off       => "A team arrived after the cutoff, and no send-off is recorded. Say when runners were sent off, or that nobody was."
  :put_back          => "A marshal filled this in after a director took it away or let it stand empty. It counts. Confirm it or correct it."
}

view EntryLog(entries: List<LoggedEntry>) {
  live columns = [
    data_table.column("title", "Time of", also_shows: ["correction"]),
    data_table.column("time", "Set to", cell_class: "wrap"),
    data_table.column("author", "By", filter: true),
    data_table.column("entered", "Entered"),
  ]
  live table = data_table.table(entries, entry => entry.id, @columns)

  <data_table.DataTable table={@table} label="Log" empty="No times have been recorded yet.">
    view cell(entry, field) {
      match field {
        "time" => <div class="change">
          <span class="time-of-day">
            if entry.kind is :wave(_, name) { "{name} · " }
            {logged_value(entry.kind, entry.mark)}
          </span>
          if entry.kind is :confirmation {
            <small>{wording.confirmed}</small>
          } else if entry.kind is :wave(name, _) {
            <small>"Was {name} · {wording.time_or_none(entry.was)}"</small>
          } else if entry.was is not none or entry.kind is :move {
            <small>"Was {logged_value(entry.kind, entry.was)}"</small>
          }
          if entry.correction is some(reason) {
            <small class="correction">"Corrected: {reason}"</small>
          }
        </div>
        "entered" => "{wording.exact_time(entry.entered)}"
        else => "{@table.cell_text(entry, field)}"
      }
    }
  </data_table.DataTable>
}

fn logged_value(kind: EntryKind, mark: Mark?) -> Text {
  if kind is not :move { return wording.time_or_none(mark) }

  // This may have moved by a whole week, so it has its date.
  some(:time(time)) = mark else return "No cutoff"
  wording.dated_time(time)
}
