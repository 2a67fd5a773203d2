// Where a director makes the results final, reopens them, or deletes the race.
import calls
import router
import widgets/dialog
import ../../src/closing { Readiness }
import ../../src/races { RaceView }
import ./layout { Field }

pub view ClosingPanel(race: RaceView, ready: Readiness) {
  live decision = calls.deciding_on(ready)

  fn make_final() {
    detail = "Nobody can record, correct or query a time until a director reopens the race."
    if await dialog.confirm("Make the results final?", detail: detail, accept: "Make final") {
      await Server.closing.make_final(race.id, @decision.seen)
    }
  }

  <div class="card row closing">
    <div>
      <h2>
        if race.stage is :final { "The results are final" } else { "The results are provisional" }
      </h2>
      <p class="muted">
        "{ready.teams - ready.incomplete} of {ready.teams} teams complete · "
        {ready.open_queries.with_noun("open query", "open queries")}
      </p>
    </div>
    if race.stage is :final {
      <button class="end" on.click={await Server.closing.reopen(race.id)}>"Reopen the race"</button>
    } else if ready.open_queries > 0 {
      <a class="button end" href="/races/{race.id}/queries">"Answer the queries first"</a>
    } else {
      <button class="primary end" on.click={await make_final()}>"Make the results final"</button>
    }
  </div>
}

pub view DeleteRaceButton(race: RaceView) {
  var is_open = false

  <button class="ghost danger" on.click={@is_open = true}>"Delete race"</button>
  if @is_open {
    <dialog.Dialog aria-label="Delete race" on.close={@is_open = false}>
      <h2>"Delete {race.details.name}?"</h2>
      <form
        on.submit={
          await Server.closing.delete(race.id, form)
          router.push("/")
        }
      >
        <p>"Its course, teams, times and queries will be gone for good."</p>
        <Field label="Type the race's name" name="name" autocomplete="off" required/>
        <footer>
          <button type="button" on.click={@is_open = false}>"Cancel"</button>
          <button class="danger">"Delete for good"</button>
        </footer>
      </form>
    </dialog.Dialog>
  }
}
