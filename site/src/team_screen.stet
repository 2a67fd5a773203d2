// One team's race: its place, how its time adds up, and each runner's leg.
import extra/data_table
import ../../share/stopwatch
import ../../src/races { RaceView }
import ../../src/splits { Split, Start }
import ../../src/standings { Standing }
import ./layout { Bib }
import ./lineup_editor { LineupButton }
import ./query_form { QueryButton }
import ./race_clock { start_clock }
import ./race_layout { RaceLayout }
import ./time_editor { ChangeButtons, TimeOfDay }
import ./time_history { HistoryButton }
import ./timeline { Timeline }
import ./wording

view TeamScreen(race_id: Text, team_id: Text) at "/races/{race_id}/team/{team_id}" in RaceLayout {
  live race = await Server.races.get(race_id)
  live team = await Server.splits.get(race_id, team_id)
  live wave = @team.standing.wave.details

  <title>{@team.standing.name}</title>
  <header>
    <hgroup>
      <h2 class="screen-title team"><Bib number={@team.standing.bib}/>{@team.standing.name}</h2>
      if wording.names_waves(@race) {
        <p class="wave">"Wave: {@wave.name} · {wording.exact_time(@wave.starts)}"</p>
      }
    </hgroup>
    <div class="row">
      if @team.may_line_up { <LineupButton race_id={race_id} team={@team}/> }
      if @team.may_query { <QueryButton race={@race} team={@team}/> }
    </div>
  </header>
  <Summary race={@race} standing={@team.standing} legs={@team.splits.size}/>
  if @team.splits.any(split => split.time is not none) { <Timeline legs={@team.splits}/> }
  <SplitsTable race={@race} starts={@wave.starts} legs={@team.splits}/>
}

view Summary(race: RaceView, standing: Standing, legs: Size) {
  live clock = start_clock(race, [standing])

  <dl class="stats">
    <div>
      <dt>"True place"</dt>
      if standing.status is :complete {
        <dd>{wording.ordinal(standing.place else 0)}</dd>
        if standing.behind is some(gap) and gap > 0 { <dd>"{stopwatch.short(gap)} behind"</dd> }
      } else {
        <dd>"Incomplete"</dd>
        <dd>{wording.what_is_missing(standing, @clock.shown)}</dd>
      }
    </div>
    <div>
      <dt>"True time"</dt>
      <dd>
        if standing.legs_timed > 0 { {stopwatch.full(standing.total)} } else { "–" }
      </dd>
      <dd>"{standing.legs_timed} of {legs.with_noun("leg", "legs")}"</dd>
    </div>
    <div>
      <dt>"On the road"</dt>
      if standing.road is some(road) {
        <dd>{wording.road_time(race, road)}</dd>
        <dd>"{wording.ordinal(road.place)}, at {road.point}"</dd>
      } else {
        <dd>"–"</dd>
      }
    </div>
    <div>
      <dt>"Hidden deficit"</dt>
      <dd class.owes={standing.deficit > 0}>"+{stopwatch.short(standing.deficit)}"</dd>
      if standing.is_deficit_growing { <dd>"Not all known yet"</dd> }
    </div>
  </dl>
}

view SplitsTable(race: RaceView, starts: Moment, legs: List<Split>) {
  live columns = [
    data_table.column("runner", "Leg", sortable: false),
    data_table.column("started", "Started", cell_class: "wrap", has_data: false),
    data_table.column("arrived", "Arrived", cell_class: "wrap", has_data: false),
    data_table.column("time", "Own time", sortable: false, width: 130),
    data_table.column("deficit", "Hidden deficit", sortable: false, width: 140),
  ]
  live table = data_table.table(legs, split => "{split.leg}", @columns, is_paged: false)

  <data_table.Table table={@table} label="Legs" class="splits" empty="The course has no legs yet.">
    view cell(split, field) {
      match field {
        "runner" => <div class="team">
          <span class="leg-number">"{split.leg}"</span>
          <div class="runner">
            <strong>{wording.runner(split.runner, split.leg)}</strong><small>"to {split.to}"</small>
          </div>
        </div>
        "started" => <StartCell
          starts={starts}
          has_waves={wording.names_waves(race)}
          from={legs.get(split.leg - 2)?.to}
          split={split}
        />
        "arrived" => <div class="timed">
          <div class="arrived"><TimeOfDay shown={split.arrival}/></div>
          <HistoryButton title={split.arrival.title} lines={split.arrival_history}>
            "History"
          </HistoryButton>
          <ChangeButtons race_id={race.id} shown={split.arrival} is_for_marshals={false}/>
        </div>
        "time" => <OwnTime split={split}/>
        else => if split.deficit > 0 {
          <span class="deficit">"+{stopwatch.short(split.deficit)}"</span>
        }
      }
    }
  </data_table.Table>
}

// `from` is the handoff where the leg began, which the first leg doesn't have.
view StartCell(starts: Moment, has_waves: Bool, from: Text?, split: Split) {
  <div class="timed">
    <div class="started">
      if split.began is some(seconds) {
        <span class="time-of-day">{wording.exact_time(starts + seconds * 1s)}</span>
      }
      <small class.owes={split.start is :send_off | :presumed_send_off}>
        if has_waves and split.start is :race_start {
          "Wave start"
        } else {
          {start_reason(split.start)}
        }
      </small>
    </div>
    if from is some(handoff) {
      <HistoryButton title="Send-off at {handoff}" lines={split.send_off_history}>
        "Send-off history"
      </HistoryButton>
    }
  </div>
}

table start_reason(start: Start) -> Str {
  :race_start        => "Race start"
  :teammate          => "Teammate's arrival"
  :send_off          => "Group send-off"
  :presumed_send_off => "Group send-off, presumably"
  :no_send_off       => "No send-off recorded"
  :not_known         => "No time yet"
}

view OwnTime(split: Split) {
  <strong class="own-time">
    match (split.time, split.began, split.ended) {
      (some(time), _, _) => "{stopwatch.full(time)}"
      (none, some(_), some(_)) => <span class="danger">"Times conflict"</span>
      else => "–"
    }
  </strong>
}
