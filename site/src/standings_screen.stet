// A race's first screen: the true order, and each team's hidden deficit.
import icons { Icon }
import extra/data_table
import ../../share/stopwatch
import ../../src/races { RaceView }
import ../../src/standings { Standing }
import ../../src/waves { Wave }
import ./course_strip { CourseStrip }
import ./layout { Bib }
import ./order_chart { OrderChart }
import ./race_clock { start_clock }
import ./race_layout { RaceLayout }
import ./wording

view StandingsScreen(
  race_id: Text,
  edit through: Int? = none,
  edit wave: Text? = none,
) at "/races/{race_id}" in RaceLayout {
  live race = await Server.races.get(race_id)
  live results = await Server.standings.get(race_id, @through)

  // A link may name a wave that has since been removed.
  live is_narrowed = @race.waves.any(it => it.id == @wave)
  live teams = @results.teams.filter(team => not @is_narrowed or team.wave.id == @wave)

  if wording.names_waves(@race) { <WaveList waves={@race.waves}/> }
  if @race.points.is_empty() {
    <p class="empty">"The director hasn't laid out the course yet."</p>
  } else {
    <CourseStrip race={@race} progress={@results.progress} team_count={@results.teams.size}/>
    <div class="standings">
      <section class="stack">
        <StandingsTable
          race={@race}
          teams={@teams}
          legs={@results.legs}
          through={edit @through}
          wave={edit @wave}
        />
      </section>
      if @teams.any(team => team.place is not none) { <OrderChart teams={@teams}/> }
    </div>
  }
}

view WaveList(waves: List<Wave>) {
  <ul class="row waves" aria-label="Waves">
    <li aria-hidden="true">"Waves:"</li>
    for wave in waves {
      <li><strong>{wave.details.name}</strong>" {wording.exact_time(wave.details.starts)}"</li>
    }
  </ul>
}

view StandingsTable(
  race: RaceView,
  teams: List<Standing>,
  legs: Size,
  edit through: Int?,
  edit wave: Text?,
) {
  live has_waves = wording.names_waves(race)
  live clock = start_clock(race, teams)

  // The columns can't be sorted, so an incomplete team is never drawn above a complete one.
  live columns = [
    data_table.column("name", "Team", sortable: false, cell_class: "wrap", also_shows: ["bib"]),
    data_table.column("total", "True time", sortable: false, width: 146, searchable: false),
    data_table.column("deficit", "Hidden deficit", sortable: false, width: 124, searchable: false),
    data_table.column(
      "road",
      "On the road",
      width: if @has_waves { 156 } else { 132 },
      numeric: true,
      cell_class: "wrap",
      has_data: false,
    ),
  ]
  live table = data_table.table(teams, team => team.id, @columns, is_paged: false)

  <header class="row">
    <h2>"True order"</h2>
    <select class="end" aria-label="Legs counted" value={edit @through}>
      <option value="">"Whole course"</option>
      for point in race.points if not point.is_finish {
        <option value={point.leg}>"After leg {point.leg}, at {point.details.name}"</option>
      }
    </select>
    if @has_waves {
      <select aria-label="Wave" value={edit @wave}>
        <option value="">"All waves"</option>
        for it in race.waves { <option value={it.id}>{it.details.name}</option> }
      </select>
    }
    <div class="search"><data_table.Search table={@table} label="Find a team"/></div>
  </header>
  <data_table.Table
    table={@table}
    label="True order"
    empty={
      if @has_waves and @wave is not none {
        "No teams are in this wave."
      } else {
        "No teams have been entered yet."
      }
    }
  >
    view cell(team, field) {
      match field {
        "name" => <TeamCell race={race} team={team} now={@clock.shown}/>
        "total" => <TimeCell team={team} legs={legs}/>
        "deficit" => <DeficitCell team={team}/>
        else => <RoadCell race={race} team={team}/>
      }
    }
  </data_table.Table>
  <p class="muted">
    "A team's true time is its runners' own times, added up. Its hidden deficit is how long after each send-off its incoming runner arrived. Incomplete teams come last, and their places are provisional."
  </p>
  <p>
    <a class="button" href="/results/{race.id}" rel="external" download>
      <Icon name={icons.download}/>"Download the results"
    </a>
  </p>
}

view TeamCell(race: RaceView, team: Standing, now: Moment) {
  <div class="team">
    <span class="place" class.provisional={team.status is not :complete}>
      if team.place is some(place) { "{place}" } else { "–" }
    </span>
    <Bib number={team.bib}/>
    <div>
      <a class="row-link" href="/races/{race.id}/team/{team.id}">{team.name}</a>
      if wording.names_waves(race) {
        <small class="wave">{wording.wave(team.wave.details)}</small>
      }
      if team.status is not :complete {
        <small class="team-status" class.danger={team.status is :conflict(_)}>
          "Incomplete · {wording.what_is_missing(team, now)}"
        </small>
      }
    </div>
  </div>
}

view TimeCell(team: Standing, legs: Size) {
  <div class="true-time">
    if team.legs_timed == 0 {
      "–"
    } else {
      <strong>{stopwatch.full(team.total)}</strong>
      <small>
        if team.behind is some(gap) and gap > 0 { "+{stopwatch.short(gap)} " }
        if team.status is not :complete { "after {team.legs_timed} of {legs}" }
      </small>
    }
  </div>
}

view DeficitCell(team: Standing) {
  <div class="owed">
    if team.deficit > 0 {
      <span class="deficit">"+{stopwatch.short(team.deficit)}"</span>
    }
    if team.is_deficit_growing {
      <small>
        if team.deficit > 0 { "and counting" } else { "Not known yet" }
      </small>
    } else if team.deficit == 0 {
      <span class="muted">"None"</span>
    }
  </div>
}

view RoadCell(race: RaceView, team: Standing) {
  <div class="road">
    if team.road is some(road) {
      <span>"{wording.ordinal(road.place)} · "<time>{wording.road_time(race, road)}</time></span>
      <small>{road.point}</small>
    } else {
      "–"
    }
  </div>
}
