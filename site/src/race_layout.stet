// The heading and the tabs that go around each of a race's screens.
import icons { Icon }
import locale
import router
import ../../src/jobs { Jobs }
import ../../src/races
import ./layout { Layout }
import ./race_status { RaceStatus }

pub view RaceLayout(race_id: Text, children: view()) at "/races/{race_id}" in Layout {
  live race = await Server.races.get(race_id)
  live mine = await Server.jobs.in_race(race_id)

  <title>{@race.details.name}</title>
  <main class="flow">
    <div class="race-heading">
      <h1>{@race.details.name}</h1>
      <p class="row">
        <RaceStatus stage={@race.stage}/>
        <span class="muted wide-only">{locale.date_time(@race.details.starts, :full)}</span>
      </p>
      <RaceTabs race_id={race_id} mine={@mine}/>
    </div>
    children()
  </main>
}

view RaceTabs(race_id: Text, mine: Jobs) {
  <nav class="race-tabs" aria-label="Race">
    <Tab to="/races/{race_id}">"Standings"</Tab>
    // Someone who marshals many points reaches them from the course on the first screen.
    for point in mine.points if mine.points.size <= 3 {
      <Tab to="/races/{race_id}/points/{point.id}"><Icon name={icons.flag}/>{point.name}</Tab>
    }
    for team in mine.teams {
      <Tab to="/races/{race_id}/team/{team.id}"><Icon name={icons.users}/>{team.name}</Tab>
    }
    if mine.is_director or not mine.teams.is_empty() {
      <Tab to="/races/{race_id}/queries">
        "Queries"
        if mine.open_queries > 0 {
          <span class="badge warning">"{mine.open_queries} open"</span>
        }
      </Tab>
    }
    if mine.is_director {
      <Tab to="/races/{race_id}/review">"Review"</Tab>
      <Tab to="/races/{race_id}/course">"Course"</Tab>
      <Tab to="/races/{race_id}/teams">"Teams"</Tab>
    }
  </nav>
}

view Tab(to: Href, children: view()) {
  live is_current = "/{router.segments().join("/")}" == "{to}"

  <a href={to} aria-current={if @is_current { "page" }}>
    children()
  </a>
}
