// The first screen lists the races, and lets a visitor sign in.
import icons { Icon }
import locale
import ../../src/account
import ../../src/races { ListedRace }
import ./layout { Layout }
import ./race_form { NewRaceDialog }
import ./sign_in { SignInForm }

view HomeScreen() at "/" in Layout {
  live me = await Server.account.me()
  live listed = await Server.races.list()
  var is_adding = false

  <main class="flow">
    if @me is none { <Welcome/> }
    <header>
      <h2>"Races"</h2>
      if @me?.is_director == true {
        <button class="primary" on.click={@is_adding = true}>
          <Icon name={icons.plus}/>
          "New race"
        </button>
      }
    </header>
    if @listed.is_empty() { <p class="empty">"There are no races yet."</p> }
    <ul class="races">
      for race in @listed { <RaceCard race={race}/> }
    </ul>
  </main>
  if @is_adding { <NewRaceDialog on.close={@is_adding = false}/> }
}

view Welcome() {
  <div class="welcome">
    <div class="stack">
      <h1>"First across the line isn't always first."</h1>
      <p>
        "At each cutoff, the waiting runners are sent off together, before their teammates arrive. We add up every runner's own time, so you can see the true order, and what each team still owes."
      </p>
      <p class="muted">"Following a race needs no account. Pick one below."</p>
    </div>
    <SignInForm/>
  </div>
}

view RaceCard(race: ListedRace) {
  <li class="card stack">
    <h3><a href="/races/{race.id}">{race.details.name}</a></h3>
    <p class="muted">{locale.date_time(race.details.starts, :full)}</p>
  </li>
}
