// The heading and the tabs that go around each of a race's screens.
import locale
import router
import ../../src/account
import ../../src/races
import ./layout { Layout }

pub view RaceLayout(race_id: Text, children: view()) at "/races/{race_id}" in Layout {
  live race = await Server.races.get(race_id)
  live me = await Server.account.me()

  <title>{@race.details.name}</title>
  <main class="flow">
    <div class="race-heading">
      <h1>{@race.details.name}</h1>
      <p class="muted">{locale.date_time(@race.details.starts, :full)}</p>
      <nav class="race-tabs" aria-label="Race">
        <Tab section="" href="/races/{race_id}">"Standings"</Tab>
        if @me?.is_director == true {
          <Tab section="course" href="/races/{race_id}/course">"Course"</Tab>
          <Tab section="teams" href="/races/{race_id}/teams">"Teams"</Tab>
        }
      </nav>
    </div>
    children()
  </main>
}

// `section` is the part of the address that follows the race's id.
view Tab(section: Str, children: view(), ...a) {
  live is_current = (router.segments().get(2) else "") == section

  <a aria-current={if @is_current { "page" }} ...>
    children()
  </a>
}
