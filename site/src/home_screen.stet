// The first screen lists the races, and lets a visitor sign in.
import icons { Icon }
import locale
import router
import widgets/menus
import ../../src/account
import ../../src/races { ListedRace }
import ../../src/sample
import ./layout { Layout }
import ./race_form { NewRaceDialog }
import ./race_status { RaceStatus }
import ./welcome { Welcome }

view HomeScreen() at "/" in Layout {
  live me = await Server.account.me()
  live listed = await Server.races.list()
  live has_a_job = @listed.any(race => race.mine.points.size + race.mine.teams.size > 0)
  var is_adding = false

  <main class="flow">
    if @me is none { <Welcome/> }
    <header>
      <h2 id="races" class="screen-title">"Races"</h2>
      if @me?.is_director == true {
        <div class="row">
          <SampleMenu/>
          <button class="primary" on.click={@is_adding = true}>
            <Icon name={icons.plus}/>
            "New race"
          </button>
        </div>
      }
    </header>
    if @me?.is_director == false and not @has_a_job {
      <p class="alert">
        "You have no job in a race yet. Ask its director to make you a marshal or a captain."
      </p>
    }
    if @listed.is_empty() { <p class="empty">"There are no races yet."</p> }
    <ul class="races">
      for race in @listed { <RaceCard race={race}/> }
    </ul>
  </main>
  if @is_adding { <NewRaceDialog on.close={@is_adding = false}/> }
}

view SampleMenu() {
  action load(stage: sample.Stage) {
    skip if running

    race_id = await Server.sample.load(stage)
    router.push("/races/{race_id}")
  }

  <menus.Menu>
    view label() { "Load a sample" }
    <menus.MenuItem on.click={load(:under_way)}>"A race that's under way"</menus.MenuItem>
    <menus.MenuItem on.click={load(:finished)}>"A race that has finished"</menus.MenuItem>
  </menus.Menu>
}

view RaceCard(race: ListedRace) {
  <li class="card stack">
    <div>
      <h3><a href="/races/{race.id}">{race.details.name}</a></h3>
      <p class="muted">{locale.date_time(race.details.starts, :full)}</p>
    </div>
    <RaceStatus stage={race.stage}/>
    <div class="row">
      for point in race.mine.points {
        <a class="button small" href="/races/{race.id}/points/{point.id}">
          <Icon name={icons.flag}/>"Marshal at {point.name}"
        </a>
      }
      for team in race.mine.teams {
        <a class="button small" href="/races/{race.id}/team/{team.id}">
          <Icon name={icons.users}/>"Captain of {team.name}"
        </a>
      }
      if race.mine.open_queries > 0 {
        <a class="badge warning" href="/races/{race.id}/queries">
          {race.mine.open_queries.with_noun("open query", "open queries")}
        </a>
      }
    </div>
  </li>
}
